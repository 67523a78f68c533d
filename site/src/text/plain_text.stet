// What the other files need to know of a text before it has been divided into words.

// All that follows the last line break, which is all of a text that has none.
pub fn last_line(text: Str) -> Str { text.cut_last('\n').1 else text }

// A space that leaves two things on one line. `Char.is_space` takes line breaks too.
pub fn is_inline_space(char: Char) -> Bool {
  char is ' ' | '\t' | '\u{a0}' | '\u{2009}' | '\u{202f}'
}

// The keyboard's hyphen, and the typesetter's that looks just like it.
pub fn is_plain_hyphen(char: Char) -> Bool { char is '-' | '‐' }

// Those, or the one that a line can't be wrapped at.
pub fn is_hyphen(char: Char) -> Bool { is_plain_hyphen(char) or char == '‑' }

// A hyphen, or the soft one that only shows at a line's end.
pub fn may_break_word(char: Char) -> Bool { is_hyphen(char) or char == '\u{ad}' }

// A hyphen, or the en dash of "blood–brain".
pub fn may_join_words(char: Char) -> Bool { is_hyphen(char) or char == '–' }

// Any of those may be typed for a minus.
pub fn is_minus(char: Char) -> Bool { may_join_words(char) or char == '−' }
