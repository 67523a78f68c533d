// Checks each quotation in a draft: are the words exact, and is their author credited?
import ../text/prose { Prose, Word }
import ../text/quote_marks { paired_spans }
import ../text/span { Span }
import ./credit { credited_sources }
import ./sources { Passage, Source, find_phrase, is_repeated_at }

pub type Standing =
  | credited(Passage)
  | uncredited(Passage)  // The words are exact, but their author isn't named.
  | not_found

pub data Quotation { span: Span, standing: Standing }

pub fn Quotation.is_credited(self) -> Bool { @standing is :credited(_) }

spec fn has_phrase(source: Source, phrase: [Word]) -> Bool {
  any start in 0..=source.prose.words.size { is_repeated_at(phrase, source.prose.words, start) }
}

spec fn is_original(passage: Passage, phrase: [Word], sources: [Source]) -> Bool {
  0 <= passage.source < sources.size
    and passage.span.end == passage.span.start + phrase.size
    and is_repeated_at(phrase, sources[passage.source].prose.words, passage.span.start)
}

// `credited` has the positions of the sources that the draft names for this phrase.
fn standing_of(phrase: [Word], credited: [Int], sources: [Source]) -> Standing {
  claim (result is :credited(_)) == any position in 0..sources.size {
    credited.has(position) and has_phrase(sources[position], phrase)
  }

  claim match result {
    :credited(passage) => is_original(passage, phrase, sources) and credited.has(passage.source)
    :uncredited(passage) => is_original(passage, phrase, sources)
    :not_found => every source in sources { not has_phrase(source, phrase) }
  }

  var standing = Standing.not_found
  for position, source in sources {
    start = find_phrase(phrase, source.prose.words) else continue
    passage = Passage { source: position, span: Span { start, end: start + phrase.size } }
    if credited.has(position) { return :credited(passage) }
    if standing is :not_found { standing = :uncredited(passage) }
  }

  standing
}

// Whether these words would be an exact quotation from the sources, whole or in its parts.
pub fn is_exact(draft: Prose, words: Span, sources: [Source]) -> Bool {
  if check_part(draft, words, [], sources).standing is not :not_found { return true }
  parts = parts_of(draft, words)
  not parts.is_empty()
    and parts.all(part => check_part(draft, part, [], sources).standing is not :not_found)
}

// Checks the words between one pair of quotation marks, which stand in `sentence`. A quotation
// that has been cut with an ellipsis, or added to in square brackets, is checked a part at a time,
// and so are the lines of a block.
pub fn check_quotation(
  draft: Prose,
  quoted: Span,
  sentence: Span,
  sources: [Source],
) -> List<Quotation> {
  credited = credited_sources(draft, quoted, sentence, sources)
  whole = check_part(draft, quoted, credited, sources)
  if whole.standing is not :not_found { return [whole] }

  var parts = List<Quotation>()
  for span in parts_of(draft, quoted) {
    part = check_part(draft, span, credited, sources)
    parts.push(part)
    if part.standing is :not_found { parts += credited_within(draft, span, sentence, sources) }
  }

  parts
}

// Two stray apostrophes can look like a quotation, and mustn't spoil a good one between them.
fn credited_within(
  draft: Prose,
  outer: Span,
  sentence: Span,
  sources: [Source],
) -> List<Quotation> {
  paired_spans(draft, outer)
    .map(span => check_part(draft, span, credited_sources(draft, span, sentence, sources), sources))
    .filter(quotation => quotation.span.size() > 0 and quotation.is_credited())
}

fn check_part(draft: Prose, span: Span, credited: [Int], sources: [Source]) -> Quotation {
  Quotation { span, standing: standing_of(draft.words[span.start..span.end], credited, sources) }
}

fn parts_of(draft: Prose, quoted: Span) -> List<Span> {
  var parts = List<Span>(), start = quoted.start
  for end in quoted.start + 1..=quoted.end {
    if end < quoted.end and not is_cut(draft.gap_before(end)) { continue }
    is_addition = draft.gap_before(start).has('[') and draft.gap_before(end).starts_with("]")
    if not is_addition { parts.push(Span { start, end }) }
    start = end
  }

  parts
}

fn is_cut(gap: Str) -> Bool {
  ["…", "...", ". . .", "[", "]", "\n>"].any(sign => gap.contains(sign))
}
