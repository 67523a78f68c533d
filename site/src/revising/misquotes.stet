// Finds the marks between which Correct the quotation may change her words.
import ../rules/framing { framed_misquotations }
import ../rules/review { Review }
import ../rules/warnings { Warning }
import ../text/quote_marks { quoted_spans }
import ../text/span { Span }

// The inexact quotation that has most of the warning's words comes first. Any other is mostly made
// of them, and so isn't some phrase of her own that shares a word by chance.
pub fn misquoted_spans(review: Review, warning: Warning) -> List<Span> {
  inexact = review.quotations.filter(quotation => quotation.standing is :not_found)
  spans = quoted_spans(review.draft)
    .filter(span => {
      inexact.any(part => span.covers(part.span) and warning.words_in(part.span) > 0)
    })
    .flat_map(span => {
      framed = framed_misquotations(span, warning, review.draft)
      if framed.is_empty() { [span] } else { framed }
    })
    .sorted_by(span => -warning.words_in(span))
  spans[..1] + spans[1..].filter(span => warning.words_in(span) * 2 > span.size())
}
