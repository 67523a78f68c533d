// Tells the line breaks that end a sentence, as a heading's does, from those that only wrap it. A
// draft's are mostly meant, and a reading's mostly come of its column, so each has its own rules.
import ../matching/vocabulary { is_grammar }
import ./abbreviations { precedes_name }
import ./full_stops { finishes_line }
import ./line_breaks { Layout, begins_line, begins_small, ending_before, is_item_number }
import ./links { split_at_link }
import ./prose { Prose }
import ./span { Span }

// Those that a reading may have.
const bullets: List<Text> = ["-", "*", "•", "◦", "▪", "■", "●", "○", "‣", "·"]

// A draft's line that's shorter than this ended on purpose, and wasn't just wrapped. A reading's
// may be a heading even if it ends with punctuation, as "Results:" does.
const short_line_bytes = 45

// Whether a line break ends these words, though they may have no full stop. `previous` is the
// sentence before them.
pub fn ends_at_line_break(prose: Prose, sentence: Span, previous: Span?, layout: Layout) -> Bool {
  match layout {
    :typed => ends_drafts_line(prose, sentence)
    :pasted => ends_readings_line(prose, sentence, previous)
  }
}

// Headings and the items of a list have no full stop.
fn ends_drafts_line(prose: Prose, sentence: Span) -> Bool {
  next = sentence.end
  if prose.follows_blank_line(next) { return true }
  (_, some(margin)) = prose.gap_before(next).cut_last('\n') else return false
  if margin.trim() is "-" | "*" | "•" or is_item_number(prose, next) { return true }
  prose.is_capitalized(next)
    and (prose.line_before(next).size < short_line_bytes or is_drafts_heading(prose, sentence))
}

// It fills one line, and doesn't end as if there were more to come.
fn is_drafts_heading(prose: Prose, sentence: Span) -> Bool {
  begins_line(prose, sentence.start)
    and prose.punctuation_before(sentence.end).is_blank()
    and not is_grammar(prose.words[sentence.end - 1].key)
    and not prose.excerpt(sentence).has('\n')
}

fn ends_readings_line(prose: Prose, sentence: Span, previous: Span?) -> Bool {
  next = sentence.end
  (_, some(margin)) = prose.gap_before(next).cut_last('\n') else return false
  if bullets.has(margin.trim_suffix(prose.sign_before(next)).trim()) { return true }
  is_item = is_item_number(prose, next)
  if is_item and is_in_list(prose, next) { return true }
  if prose.is_capitalized(next) and follows_link(prose, next) { return true }
  if prose.follows_blank_line(next) { return not is_double_spaced(prose, sentence) }
  (is_item or prose.is_capitalized(next)) and is_readings_heading(prose, sentence, previous)
}

// Whether a blank line after these words is in the middle of a sentence.
fn is_double_spaced(prose: Prose, sentence: Span) -> Bool {
  (next, ending) = (sentence.end, ending_before(prose, sentence.end))
  if prose.is_list_heading(next) and prose.is_capitalized(next) { return false }
  ending.ends_with(",")
    or ending.is_empty() and ends_with_small_word(prose, sentence)
    or ending == "." and precedes_name(prose, next - 1)
    or begins_small(prose, next) and not finishes_line(prose, sentence)
}

// Like a draft's, it has a line to itself and doesn't end as if there were more to come. But it may
// have a number before it, and if it's short, punctuation after it.
fn is_readings_heading(prose: Prose, sentence: Span, previous: Span?) -> Bool {
  is_numbered = previous is some(number) and is_numbering(prose, number)
  if not begins_line(prose, sentence.start) and not is_numbered { return false }
  words = prose.excerpt(sentence)
  if words.has('\n') or words.count("(") > (words + prose.gap_before(sentence.end)).count(")") {
    return false
  }

  ending = ending_before(prose, sentence.end)
  if ending.is_empty() { return not ends_with_small_word(prose, sentence) }
  words.size < short_line_bytes
    and not ending.char_list().any(char => char is '.' | ',' | ';' | '&' | '-' | '–' | '—')
}

// As in "2.", "IV." or "Table 1.", whose full stop makes it a sentence of its own.
fn is_numbering(prose: Prose, sentence: Span) -> Bool {
  last = prose.words[sentence.end - 1].key
  sentence.size() <= 2
    and begins_line(prose, sentence.start)
    and (last[0].is_digit() or last.trim_chars(ascii_set("ivx")).is_empty())
}

// One that has a capital ends "Appendix A" or "Who We Are", unless it begins its sentence.
fn ends_with_small_word(prose: Prose, sentence: Span) -> Bool {
  last = sentence.end - 1
  is_grammar(prose.words[last].key) and (last == sentence.start or not prose.is_capitalized(last))
}

// The "12." of "rose to 12." may begin a line too, so an item needs a neighbor in its list.
fn is_in_list(prose: Prose, item: Int) -> Bool {
  number = prose.words[item].key.to_int() else return false
  nearest_item(prose, item, -1) == number - 1 or nearest_item(prose, item, 1) == number + 1
}

fn nearest_item(prose: Prose, from: Int, step: Int) -> Int? {
  var at = from + step
  while 0 <= at < prose.words.size {
    if is_item_number(prose, at) and begins_line(prose, at) { return prose.words[at].key.to_int() }
    at += step
  }

  none
}

fn follows_link(prose: Prose, at: Int) -> Bool {
  split_at_link(prose.line_before(at)) is not none and not ending_before(prose, at).ends_with(",")
}
