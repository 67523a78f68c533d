// Finds the parentheses that look like a block's citation, but came with the reading's words.
import ../text/prose { Prose }
import ../text/quote_marks { block_spans, citation_after, is_block_line }
import ../text/span { Span }
import ./clues { named_sources }
import ./credit { miscited_by }
import ./quotations { is_exact }
import ./sources { Source }

// Those that count as part of their block, by the word at which each begins.
pub fn quoted_asides(draft: Prose, sources: [Source]) -> Set<Int> {
  Set.of(block_spans(draft).filter_map(block => {
    aside = try citation_after(draft, block)
    if is_readings(draft, block, aside, sources) { aside.start } else { none }
  }))
}

// One that gives the block its credit is hers, whichever reading has it too.
fn is_readings(draft: Prose, block: Span, aside: Span, sources: [Source]) -> Bool {
  if not is_exact(draft, Span { ..aside, start: block.end - 1 }, sources) { return false }
  cited = named_sources(draft, aside, sources)
    .filter(position => miscited_by(draft, aside, block, sources[position], sources) is none)
  if not is_exact(draft, block, sources) { return cited.is_empty() }
  has_both(draft, block, aside, sources)
    and not cited.any(position => is_exact(draft, block, sources[position..position + 1]))
}

// Changing style asks less, since it would write over the words. It leaves any parenthesis that a
// reading has after a `>` line's quotation, even one that counts as hers for giving the credit.
// `marked` has all of the draft's quotations.
pub fn may_be_readings_aside(draft: Prose, aside: Span, marked: [Span], sources: [Source]) -> Bool {
  block = marked.first_where(span => span.size() > 0 and span.end == aside.start) else return false
  is_block_line(draft.line_before(aside.start)) and has_both(draft, block, aside, sources)
}

// Whether a reading has the block's words, and then the parenthesis.
fn has_both(draft: Prose, block: Span, aside: Span, sources: [Source]) -> Bool {
  is_exact(draft, block.joined(aside), sources)
}
