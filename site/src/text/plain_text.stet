// What the other files need to know of a text before it has been divided into words.

// All that follows the last line break, which is all of a text that has none.
pub fn last_line(text: Str) -> Str { text.cut_last('\n').1 else text }
