// Finds what's the student's own in a sentence that she's about to quote in.
import ../rules/library { Library }
import ../text/span { Span }
import ./sentence_citations { citations_around }
import ./target { Target }

// With this many words of the student's own, a sentence is more than a paraphrase.
pub const least_own_words = 5

// Whether the sentence has a credited quotation, or enough unmatched words that aren't citations,
// before its first matched word or after its last.
pub fn has_own_writing(target: Target, library: Library) -> Bool {
  (sentence, ours) = (target.sentence(), target.matched())
  sides = [Span { ..sentence, end: ours.start }, Span { ..sentence, start: ours.end }]
  sides.any(side => target.review.categories[side.start..side.end].has(:quoted))
    or sides.flat_map(side => own_words(target, side, library)).sum(span => span.size())
      >= least_own_words
}

// The stretches of unmatched words that aren't citations, in some part of the sentence.
pub fn own_words(target: Target, within: Span, library: Library) -> List<Span> {
  cited = citations_around(target, target.borrowed(), library.sources)
  var stretches = List<Span>()
  for at in within.start..within.end {
    if target.review.categories[at] != :unmatched or cited.any(found => found.span.has(at)) {
      continue
    }

    if target.is_readings_attribution(at) { continue }
    if stretches.last()?.end != at { stretches.push(Span { start: at, end: at }) }
    stretches[stretches.size - 1].end = at + 1
  }

  stretches
}
