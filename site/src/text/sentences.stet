// Divides a text's words into sentences. One ends at a line break that its author meant
// (layout.stet), or else at a full stop (full_stops.stet).
import unicode
import ./full_stops { ends_with_full_stop }
import ./layout { ends_at_line_break }
import ./line_breaks { Layout }
import ./plain_text { last_line }
import ./prose { Prose }
import ./quote_marks { is_quote_mark, split_at_closing }
import ./span { Span }

// A sentence never ends inside one of the `unbroken` spans.
pub fn sentences_of(prose: Prose, unbroken: [Span] = [], layout: Layout = :typed) -> List<Span> {
  // Each word is in just one sentence.
  claim every at in 0..prose.words.size { result.count(sentence => sentence.has(at)) == 1 }
  claim every sentence in result { 0 <= sentence.start < sentence.end <= prose.words.size }

  var sentences = List<Span>(), start = 0
  for end in 1..=prose.words.size {
    invariant 0 <= start < end and (end <= prose.words.size or start == prose.words.size)
    invariant every at in 0..prose.words.size {
      sentences.count(sentence => sentence.has(at)) == if at < start { 1 } else { 0 }
    }

    if end == prose.words.size
        or can_end(prose, Span { start, end }, sentences.last(), unbroken, layout) {
      sentences.push(Span { start, end })
      start = end
    }
  }

  sentences
}

pub fn sentence_with(word: Int, sentences: [Span]) -> Span {
  sentences.first_where(sentence => sentence.has(word)) else panic("every word is in a sentence")
}

fn can_end(
  prose: Prose,
  sentence: Span,
  previous: Span?,
  unbroken: [Span],
  layout: Layout,
) -> Bool {
  next = sentence.end
  if prose.gap_before(next) == " " { return false }
  if unbroken.any(span => span.start < next < span.end) { return false }
  ends_at_line_break(prose, sentence, previous, layout)
    or ends_with_full_stop(prose, sentence, layout)
}

// Where some words begin and end in the text, along with the punctuation that belongs to them.
pub fn bounds_of(prose: Prose, sentence: Span) -> (Int, Int) {
  start = prose.words[sentence.start].start - opening_punctuation(prose, sentence.start).size
  (closing, rest) = split_at_closing(prose, sentence.end)
  trailing = rest.trim_suffix(opening_punctuation(prose, sentence.end)).cut('\n').0.trim_end()
  (start, prose.words[sentence.end - 1].end + closing.size + trailing.size)
}

// The end of the gap before a word, from the space before its first quotation mark or bracket.
fn opening_punctuation(prose: Prose, at: Int) -> Str {
  if at == prose.words.size { return "" }
  rest = split_at_closing(prose, at).1
  (gap, starts_line) = (last_line(rest), at == 0 or rest.has('\n'))
  var after_space: Int? = if starts_line { 0 } else { none }
  for (offset, char) in unicode.char_indices(gap) {
    if char is ' ' | '\t' | '\u{a0}' { after_space = offset + char.utf8_size() }
    start = after_space else continue

    // A footnote goes with the words before it.
    is_footnote = prose.debris.has(prose.words[at].start - gap.size + offset)
    if is_footnote and not starts_line { continue }
    if is_quote_mark(char) or char is '(' | '[' | '>' { return gap[start..] }

    // In the middle of a line, a dash isn't a list's.
    if not starts_line and prose.follows_dash(at) { return gap[start..] }
  }

  prose.sign_before(at)
}
