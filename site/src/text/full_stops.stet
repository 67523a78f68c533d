// Tells whether a full stop ends a sentence, along with any citation that comes after it.
import unicode
import ./abbreviations { is_abbreviation }
import ./line_breaks { Layout, carries_on }
import ./prose { Prose }
import ./quote_marks { is_quote_mark }
import ./span { Span }

// In words, for one that comes after its sentence's full stop.
const longest_citation = 10

// Whether these words end with a full stop, or with the citation that follows one.
pub fn ends_with_full_stop(prose: Prose, sentence: Span, layout: Layout) -> Bool {
  next = sentence.end
  if follows_full_stop(prose, next, layout) { return citation_end(prose, next) is none }

  for at in max(sentence.start + 1, next - citation_reach(prose, next))..next {
    if citation_end(prose, at) == next and follows_full_stop(prose, at, layout) { return true }
  }

  ends_line_with_citation(prose, sentence)
}

// Whether a sentence that isn't the text's last is finished, and has a line break after it. A
// heading isn't finished, and nor is a short line that was only wrapped.
pub fn finishes_line(prose: Prose, sentence: Span) -> Bool {
  next = sentence.end
  gap = prose.punctuation_before(next)
  (ending, some(_)) = gap.cut('\n') else return false
  may_go_on = ending.contains("..")
    or ["?", "!"].any(stop => ending.contains(stop) and not ending.trim().ends_with(stop))
    or prose.words[next - 1].key == "etc"
  if may_go_on and not prose.is_capitalized(next) { return false }
  follows_full_stop(prose, next, :typed) or ends_line_with_citation(prose, sentence)
}

fn follows_full_stop(prose: Prose, next: Int, layout: Layout) -> Bool {
  punctuation = prose.punctuation_before(next)
  gap = punctuation.trim_prefix(citation_tail(prose, next)).trim_suffix(prose.sign_before(next))
  stop = gap.bytes.find_where(is_stop) else return false
  if not gap[stop..].bytes.any(byte => byte.is_space()) and not gap.contains("\u{a0}") {
    return false
  }

  if gap.starts_with(".") and is_abbreviation(prose, next - 1) { return false }

  // Someone who types without capitals still ends her sentences with a plain full stop.
  prose.is_capitalized(next)
    or unicode.trim(gap) == "." and stop == 0
    or gap.contains("\n") and (layout == :typed or not carries_on(prose, next))
}

fn is_stop(byte: u8) -> Bool { byte is '.' | '!' | '?' }

// The line has something like "(p. 4)" or "[3]" after its full stop.
fn ends_line_with_citation(prose: Prose, sentence: Span) -> Bool {
  (ending, some(_)) = gap_after_citation(prose, sentence.end).cut('\n') else return false
  if ending.trim() is not (")" | "]") { return false }
  reach = citation_reach(prose, sentence.end)
  for at in reverse max(sentence.start + 1, sentence.end - reach)..sentence.end {
    gap = prose.gap_before(at)
    if not (gap.ends_with("(") or gap.ends_with("[")) { continue }
    if gap.bytes.any(is_stop) {
      return not (gap.starts_with(".") and is_abbreviation(prose, at - 1))
    }

    if not (gap.has(')') or gap.has(']')) { break }
  }

  false
}

// A short parenthesis that has no full stop of its own belongs to the sentence before it.
fn citation_end(prose: Prose, start: Int) -> Int? {
  if not prose.gap_before(start).ends_with("(") { return none }
  for at in start + 1..=min(start + citation_reach(prose, start), prose.words.size) {
    if prose.labels.any(label => label.start < at < label.end) { continue }
    gap = gap_after_citation(prose, at)
    if gap.starts_with(")") { return at }
    if gap.contains(")") or at < prose.words.size and prose.is_list_heading(at) { break }
  }

  none
}

// How far a citation may go from this word, since a title doesn't count toward its length.
fn citation_reach(prose: Prose, at: Int) -> Int {
  near = Span { start: at - longest_citation, end: at + longest_citation }
  longest_citation + prose.labels.sum(label => if label.overlaps(near) { label.size() } else { 0 })
}

// What's left of a citation's name after its last word, as in "(Lee et al.)", "(Lee, n.d.)" or
// "(Lee, “Why?” 4)".
pub fn citation_tail(prose: Prose, end: Int) -> Str {
  gap = prose.gap_before(end)
  if prose.labels.first_where(label => label.end == end) is some(label) {
    // A title may end with a bracket of its own.
    unclosed = prose.excerpt(label).count("(") > prose.excerpt(label).count(")")
    own = if unclosed { gap.cut(')').0.size + 1 } else { 0 }
    rest = gap.slice(own, gap.size) else return ""
    touching = gap[..own + rest.cut_in(ascii_set(" \r\n)")).0.size]
    return unicode.split_suffix_where(touching, char => not is_quote_mark(char) and char != '*').0
  }

  if not gap.starts_with(".)") and not gap.starts_with(".;") or end == 0 { return "" }
  key = prose.words[end - 1].key
  if key == "al" or key == "d" and prose.gap_before(end - 1) == "." { "." } else { "" }
}

pub fn gap_after_citation(prose: Prose, end: Int) -> Str {
  prose.gap_before(end).trim_prefix(citation_tail(prose, end))
}
