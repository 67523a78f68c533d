// Divides a text's words into sentences.
import unicode
import ../matching/vocabulary { is_grammar }
import ./abbreviations { is_abbreviation }
import ./layout { carries_on, ends_on_purpose }
import ./prose { Prose }
import ./quote_marks { is_quote_mark, split_at_closing }
import ./span { Span }

// In a draft, a line that's shorter than this ended on purpose, and wasn't just wrapped.
pub const short_line_bytes = 45

// In words, for one that comes after its sentence's full stop.
const longest_citation = 10

// A draft's line breaks were typed, and a reading's may be those of any column that it was set in.
pub type Layout = typed | pasted

// A sentence never ends inside one of the `unbroken` spans.
pub fn sentences_of(prose: Prose, unbroken: [Span] = [], layout: Layout = :typed) -> List<Span> {
  // Each word is in just one sentence.
  claim every at in 0..prose.words.size { result.count(sentence => sentence.has(at)) == 1 }
  claim every sentence in result { 0 <= sentence.start < sentence.end <= prose.words.size }

  var sentences = List<Span>(), start = 0
  for end in 1..=prose.words.size {
    invariant 0 <= start < end and (end <= prose.words.size or start == prose.words.size)
    invariant every at in 0..prose.words.size {
      sentences.count(sentence => sentence.has(at)) == if at < start { 1 } else { 0 }
    }

    if end == prose.words.size
        or can_end(prose, Span { start, end }, sentences.last(), unbroken, layout) {
      sentences.push(Span { start, end })
      start = end
    }
  }

  sentences
}

pub fn sentence_with(word: Int, sentences: [Span]) -> Span {
  sentences.first_where(sentence => sentence.has(word)) else panic("every word is in a sentence")
}

fn can_end(
  prose: Prose,
  sentence: Span,
  previous: Span?,
  unbroken: [Span],
  layout: Layout,
) -> Bool {
  next = sentence.end
  if prose.gap_before(next) == " " { return false }
  if unbroken.any(span => span.start < next < span.end) { return false }
  is_set_apart = match layout {
    :typed => prose.follows_blank_line(next) or is_own_line(prose, sentence)
    :pasted => ends_on_purpose(prose, sentence, previous)
  }

  if is_set_apart { return true }
  if follows_full_stop(prose, next, layout) { return citation_end(prose, next) is none }

  for at in max(sentence.start + 1, next - citation_reach(prose, next))..next {
    if citation_end(prose, at) == next and follows_full_stop(prose, at, layout) { return true }
  }

  ends_line_with_citation(prose, sentence)
}

// The line has something like "(p. 4)" or "[3]" after its full stop.
fn ends_line_with_citation(prose: Prose, sentence: Span) -> Bool {
  (ending, some(_)) = gap_after_citation(prose, sentence.end).cut('\n') else return false
  if ending.trim() is not (")" | "]") { return false }
  reach = citation_reach(prose, sentence.end)
  for at in reverse max(sentence.start + 1, sentence.end - reach)..sentence.end {
    gap = prose.gap_before(at)
    if not (gap.ends_with("(") or gap.ends_with("[")) { continue }
    if gap.bytes.any(is_stop) {
      return not (gap.starts_with(".") and is_abbreviation(prose, at - 1))
    }

    if not (gap.has(')') or gap.has(']')) { break }
  }

  false
}

fn is_stop(byte: u8) -> Bool { byte is '.' | '!' | '?' }

// Whether a sentence that isn't the text's last is finished, and has a line break after it. A
// heading isn't finished, and nor is a short line that was only wrapped.
pub fn finishes_line(prose: Prose, sentence: Span) -> Bool {
  next = sentence.end
  gap = prose.punctuation_before(next)
  (ending, some(_)) = gap.cut('\n') else return false
  may_go_on = ending.contains("..")
    or ["?", "!"].any(stop => ending.contains(stop) and not ending.trim().ends_with(stop))
    or prose.words[next - 1].key == "etc"
  if may_go_on and not prose.is_capitalized(next) { return false }
  follows_full_stop(prose, next, :typed) or ends_line_with_citation(prose, sentence)
}

fn follows_full_stop(prose: Prose, next: Int, layout: Layout) -> Bool {
  punctuation = prose.punctuation_before(next)
  gap = punctuation.trim_prefix(citation_tail(prose, next)).trim_suffix(prose.sign_before(next))
  stop = gap.bytes.find_where(is_stop) else return false
  if not gap[stop..].bytes.any(byte => byte.is_space()) and not gap.contains("\u{a0}") {
    return false
  }

  if gap.starts_with(".") and is_abbreviation(prose, next - 1) { return false }

  // Someone who types without capitals still ends her sentences with a plain full stop.
  prose.is_capitalized(next)
    or unicode.trim(gap) == "." and stop == 0
    or gap.contains("\n") and (layout == :typed or not carries_on(prose, next))
}

// A short parenthesis that has no full stop of its own belongs to the sentence before it.
fn citation_end(prose: Prose, start: Int) -> Int? {
  if not prose.gap_before(start).ends_with("(") { return none }
  for at in start + 1..=min(start + citation_reach(prose, start), prose.words.size) {
    if prose.labels.any(label => label.start < at < label.end) { continue }
    gap = gap_after_citation(prose, at)
    if gap.starts_with(")") { return at }
    if gap.contains(")") or at < prose.words.size and prose.is_list_heading(at) { break }
  }

  none
}

// How far a citation may go from this word, since a title doesn't count toward its length.
fn citation_reach(prose: Prose, at: Int) -> Int {
  near = Span { start: at - longest_citation, end: at + longest_citation }
  longest_citation + prose.labels.sum(label => if label.overlaps(near) { label.size() } else { 0 })
}

// What's left of a citation's name after its last word, as in "(Lee et al.)", "(Lee, n.d.)" or
// "(Lee, “Why?” 4)".
pub fn citation_tail(prose: Prose, end: Int) -> Str {
  gap = prose.gap_before(end)
  if prose.labels.first_where(label => label.end == end) is some(label) {
    // A title may end with a bracket of its own.
    unclosed = prose.excerpt(label).count("(") > prose.excerpt(label).count(")")
    own = if unclosed { gap.cut(')').0.size + 1 } else { 0 }
    rest = gap.slice(own, gap.size) else return ""
    touching = gap[..own + rest.cut_in(ascii_set(" \r\n)")).0.size]
    return unicode.split_suffix_where(touching, char => not is_quote_mark(char) and char != '*').0
  }

  if not gap.starts_with(".)") and not gap.starts_with(".;") or end == 0 { return "" }
  key = prose.words[end - 1].key
  if key == "al" or key == "d" and prose.gap_before(end - 1) == "." { "." } else { "" }
}

pub fn gap_after_citation(prose: Prose, end: Int) -> Str {
  prose.gap_before(end).trim_prefix(citation_tail(prose, end))
}

// Headings and the items of a list have no full stop.
fn is_own_line(prose: Prose, sentence: Span) -> Bool {
  (_, some(indent)) = prose.gap_before(sentence.end).cut_last('\n') else return false
  if indent.trim() is "-" | "*" | "•" or is_item_number(prose, sentence.end) { return true }
  if not prose.is_capitalized(sentence.end) { return false }
  before = prose.text[..prose.words[sentence.end - 1].end]
  line = before.cut_last('\n').1 else before
  line.size < short_line_bytes or is_title(prose, sentence)
}

// As in "2." or "10)".
pub fn is_item_number(prose: Prose, at: Int) -> Bool {
  key = prose.words[at].key
  key.size <= 2
    and key[0].is_digit()
    and [". ", ") "].any(sign => prose.gap_before(at + 1).starts_with(sign))
}

// It fills one line, and doesn't end as if there were more to come.
fn is_title(prose: Prose, sentence: Span) -> Bool {
  (sentence.start == 0 or prose.gap_before(sentence.start).has('\n'))
    and prose.punctuation_before(sentence.end).is_blank()
    and not is_grammar(prose.words[sentence.end - 1].key)
    and not prose.excerpt(sentence).has('\n')
}

// Where some words begin and end in the text, along with the punctuation that belongs to them.
pub fn bounds_of(prose: Prose, sentence: Span) -> (Int, Int) {
  start = prose.words[sentence.start].start - opening_punctuation(prose, sentence.start).size
  (closing, rest) = split_at_closing(prose, sentence.end)
  trailing = rest.trim_suffix(opening_punctuation(prose, sentence.end)).cut('\n').0.trim_end()
  (start, prose.words[sentence.end - 1].end + closing.size + trailing.size)
}

// The end of the gap before a word, from the space before its first quotation mark or bracket.
fn opening_punctuation(prose: Prose, at: Int) -> Str {
  if at == prose.words.size { return "" }
  (first_line, last_line) = split_at_closing(prose, at).1.cut_last('\n')
  gap = last_line else first_line
  var after_space: Int? = if at == 0 or last_line is not none { 0 } else { none }
  for (offset, char) in unicode.char_indices(gap) {
    if char is ' ' | '\t' | '\u{a0}' { after_space = offset + char.utf8_size() }
    start = after_space else continue

    // A footnote goes with the words before it.
    is_footnote = prose.debris.has(prose.words[at].start - gap.size + offset)
    if is_footnote and at > 0 and last_line is none { continue }
    if is_quote_mark(char) or char is '(' | '[' | '>' { return gap[start..] }

    // In the middle of a line, a dash isn't a list's.
    if at > 0 and last_line is none and prose.follows_dash(at) { return gap[start..] }
  }

  prose.sign_before(at)
}
