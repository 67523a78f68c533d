// Finds the parentheses that look like a block's citation, but came with the reading's words.
import ../text/prose { Prose }
import ../text/quote_marks { block_spans, citation_after }
import ../text/span { Span }
import ./clues { named_sources }
import ./credit { miscited_by }
import ./quotations { is_exact }
import ./sources { Source }

// The word at which each begins.
pub fn quoted_asides(draft: Prose, sources: [Source]) -> Set<Int> {
  Set.of(block_spans(draft).filter_map(block => {
    aside = try citation_after(draft, block)
    if is_readings(draft, block, aside, sources) { aside.start } else { none }
  }))
}

// One that gives the block its credit is hers, whichever reading has it too.
fn is_readings(draft: Prose, block: Span, aside: Span, sources: [Source]) -> Bool {
  if not is_exact(draft, Span { ..aside, start: block.end - 1 }, sources) { return false }
  cited = named_sources(draft, aside, sources)
    .filter(position => miscited_by(draft, aside, block, sources[position], sources) is none)
  if not is_exact(draft, block, sources) { return cited.is_empty() }
  is_exact(draft, block.joined(aside), sources)
    and not cited.any(position => is_exact(draft, block, sources[position..position + 1]))
}
