// Tells the line breaks that a reading's author meant from those that only come of its column.
import unicode
import ../matching/vocabulary { is_grammar }
import ./abbreviations { precedes_name }
import ./links { split_at_link }
import ./prose { Prose }
import ./sentences { finishes_line, is_item_number, short_line_bytes }
import ./span { Span }

const bullets: List<Text> = ["-", "*", "•", "◦", "▪", "■", "●", "○", "‣", "·"]

// Whether a line break ends these words, though they may have no full stop. `previous` is the
// sentence before them.
pub fn ends_on_purpose(prose: Prose, sentence: Span, previous: Span?) -> Bool {
  next = sentence.end
  (_, some(margin)) = prose.gap_before(next).cut_last('\n') else return false
  if bullets.has(margin.trim_suffix(prose.sign_before(next)).trim()) { return true }
  is_item = is_item_number(prose, next)
  if is_item and is_in_list(prose, next) { return true }
  if prose.is_capitalized(next) and follows_link(prose, next) { return true }
  if prose.follows_blank_line(next) { return not is_double_spaced(prose, sentence) }
  (is_item or prose.is_capitalized(next)) and is_heading(prose, sentence, previous)
}

// Whether a blank line after these words is in the middle of a sentence.
fn is_double_spaced(prose: Prose, sentence: Span) -> Bool {
  (next, ending) = (sentence.end, ending_before(prose, sentence.end))
  if prose.is_list_heading(next) and prose.is_capitalized(next) { return false }
  ending.ends_with(",")
    or ending.is_empty() and ends_with_small_word(prose, sentence)
    or ending == "." and precedes_name(prose, next - 1)
    or begins_small(prose, next) and not finishes_line(prose, sentence)
}

// Whether the line that begins with this word carries on from the one above, by the look of either.
pub fn carries_on(prose: Prose, at: Int) -> Bool {
  begins_small(prose, at) or ending_before(prose, at).ends_with(",")
}

// A list's bullet or letter isn't the start of its line's words.
fn begins_small(prose: Prose, at: Int) -> Bool {
  margin = prose.gap_before(at).cut_last('\n').1 else return false
  key = prose.words[at].key
  is_item_letter = (key.size == 1 and key != "p" or key is "ii" | "iii" | "iv")
    and [". ", ") "].any(sign => prose.gap_before(at + 1).starts_with(sign))
  prose.spelling(at).first_chars(1).char_list().any(unicode.is_lower)
    and not margin.trim_start().has(' ')
    and not is_item_letter
}

// The punctuation at the end of the line before this word.
fn ending_before(prose: Prose, at: Int) -> Text { prose.punctuation_before(at).cut('\n').0.trim() }

// It has a line to itself, and doesn't end as if there were more to come.
fn is_heading(prose: Prose, sentence: Span, previous: Span?) -> Bool {
  is_numbered = previous is some(number) and is_numbering(prose, number)
  if not begins_line(prose, sentence.start) and not is_numbered { return false }
  words = prose.excerpt(sentence)
  if words.has('\n') or words.count("(") > (words + prose.gap_before(sentence.end)).count(")") {
    return false
  }

  ending = ending_before(prose, sentence.end)
  if ending.is_empty() { return not ends_with_small_word(prose, sentence) }
  words.size < short_line_bytes
    and not ending.char_list().any(char => char is '.' | ',' | ';' | '&' | '-' | '–' | '—')
}

fn begins_line(prose: Prose, at: Int) -> Bool { at == 0 or prose.gap_before(at).has('\n') }

// As in "2.", "IV." or "Table 1.", whose full stop makes it a sentence of its own.
fn is_numbering(prose: Prose, sentence: Span) -> Bool {
  last = prose.words[sentence.end - 1].key
  sentence.size() <= 2
    and begins_line(prose, sentence.start)
    and (last[0].is_digit() or last.trim_chars(ascii_set("ivx")).is_empty())
}

// One that has a capital ends "Appendix A" or "Who We Are", unless it begins its sentence.
fn ends_with_small_word(prose: Prose, sentence: Span) -> Bool {
  last = sentence.end - 1
  is_grammar(prose.words[last].key) and (last == sentence.start or not prose.is_capitalized(last))
}

// The "12." of "rose to 12." may begin a line too, so an item needs a neighbor in its list.
fn is_in_list(prose: Prose, item: Int) -> Bool {
  number = prose.words[item].key.to_int() else return false
  nearest_item(prose, item, -1) == number - 1 or nearest_item(prose, item, 1) == number + 1
}

fn nearest_item(prose: Prose, from: Int, step: Int) -> Int? {
  var at = from + step
  while 0 <= at < prose.words.size {
    if is_item_number(prose, at) and begins_line(prose, at) { return prose.words[at].key.to_int() }
    at += step
  }

  none
}

fn follows_link(prose: Prose, at: Int) -> Bool {
  above = prose.text[..prose.gap_start(at)]
  split_at_link(above.cut_last('\n').1 else above) is not none
    and not ending_before(prose, at).ends_with(",")
}
