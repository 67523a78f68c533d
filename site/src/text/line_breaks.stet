// Reads what's on either side of a line break. layout.stet decides whether one ends a sentence.
import unicode
import ./prose { Prose }

// A draft's line breaks were typed, and a reading's may be those of any column that it was set in.
pub type Layout = typed | pasted

pub fn begins_line(prose: Prose, at: Int) -> Bool { at == 0 or prose.gap_before(at).has('\n') }

// The punctuation at the end of the line before this word.
pub fn ending_before(prose: Prose, at: Int) -> Text {
  prose.punctuation_before(at).cut('\n').0.trim()
}

// Whether the line that begins with this word carries on from the one above, by the look of either.
pub fn carries_on(prose: Prose, at: Int) -> Bool {
  begins_small(prose, at) or ending_before(prose, at).ends_with(",")
}

// A list's bullet or letter isn't the start of its line's words.
pub fn begins_small(prose: Prose, at: Int) -> Bool {
  margin = prose.gap_before(at).cut_last('\n').1 else return false
  key = prose.words[at].key
  is_item_letter =
    (key.size == 1 and key != "p" or key is "ii" | "iii" | "iv") and has_items_sign(prose, at)
  prose.spelling(at).first_chars(1).char_list().any(unicode.is_lower)
    and not margin.trim_start().has(' ')
    and not is_item_letter
}

// As in "2." or "10)".
pub fn is_item_number(prose: Prose, at: Int) -> Bool {
  key = prose.words[at].key
  key.size <= 2 and key[0].is_digit() and has_items_sign(prose, at)
}

fn has_items_sign(prose: Prose, at: Int) -> Bool {
  [". ", ") "].any(sign => prose.gap_before(at + 1).starts_with(sign))
}
