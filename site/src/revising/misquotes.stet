// Finds the marks between which Correct the quotation may change her words.
import ../rules/review { Review }
import ../rules/warnings { Warning }
import ../text/quote_marks { is_block, paired_spans, quoted_spans }
import ../text/span { Span }

// The inexact quotation that has most of the warning's words comes first. Any other is mostly made
// of them, and so isn't some phrase of her own that shares a word by chance.
pub fn misquoted_spans(review: Review, warning: Warning) -> List<Span> {
  inexact = review.quotations.filter(quotation => quotation.standing is :not_found)
  spans = quoted_spans(review.draft)
    .filter(span => {
      inexact.any(part => span.covers(part.span) and words_in(part.span, warning) > 0)
    })
    .flat_map(span => innermost(span, review, warning))
    .sorted_by(span => -words_in(span, warning))
  spans[..1] + spans[1..].filter(span => words_in(span, warning) * 2 > span.size())
}

// A block's line may be a sentence of her own, with the quotation in marks.
fn innermost(quoted: Span, review: Review, warning: Warning) -> List<Span> {
  if not is_block(review.draft, quoted) { return [quoted] }
  paired = paired_spans(review.draft, quoted)
  inner = paired.filter(span => not paired.any(other => other != span and other.covers(span)))
  has_most = inner.sum(span => words_in(span, warning)) * 2 > words_in(quoted, warning)
  if has_most { inner } else { [quoted] }
}

fn words_in(span: Span, warning: Warning) -> Int {
  warning.links.count(link => span.has(link.draft))
}
