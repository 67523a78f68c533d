// Tells when a `>` line is a sentence of her own that frames a quotation in marks, as in:
// > “It sorts them,” Lee warns. The sign of that depends on whether the quotation is exact.
import ../text/prose { Prose }
import ../text/quote_marks { is_block, is_quote_mark, paired_spans }
import ../text/span { Span }
import ./proposals { least_quotation_size }
import ./quotations { Quotation }
import ./sources { Source, has_wrong_signs }
import ./warnings { Warning }

// An exact one is known by its marks, which the reading doesn't have. The `parts` are the block's.
pub fn framed_quotations(
  block: Span,
  parts: [Quotation],
  draft: Prose,
  sources: [Source],
) -> List<Span> {
  marks_in_block(draft, block).filter(inner => {
    inner.size() >= least_quotation_size
      and parts.any(part => {
        part.span.start == inner.start
          and part.standing is :credited(passage)
          and not sources[passage.source].prose.gap_before(passage.span.start)
            .char_list()
            .any(is_quote_mark)
      })
      and not has_wrong_signs(draft.words, block, sources)
  })
}

// An inexact one has no passage whose marks could be compared with hers. So it's known by her marks
// having most of the block's words that are warned of.
pub fn framed_misquotations(block: Span, warning: Warning, draft: Prose) -> List<Span> {
  paired = marks_in_block(draft, block)
  inner = paired.filter(span => not paired.any(other => other != span and other.covers(span)))
  if inner.sum(span => warning.words_in(span)) * 2 > warning.words_in(block) { inner } else { [] }
}

// There are none if the words are between marks themselves, and so aren't a block.
fn marks_in_block(draft: Prose, block: Span) -> List<Span> {
  if is_block(draft, block) { paired_spans(draft, block) } else { [] }
}
