// Spells a name as it might be typed on any keyboard.
import unicode

// Without case or accents.
pub fn folded(text: Str) -> Text {
  if text.bytes.all(byte => byte < 128) { return text.lower_ascii() }

  var plain = ""
  for char in unicode.nfd(unicode.fold_full(text)).chars {
    if unicode.mark_category(char) is none { plain.push_char(without_stroke(char)) }
  }

  plain
}

// Unicode doesn't take these for letters with accents.
fn without_stroke(char: Char) -> Char {
  match char {
    'ø' => 'o'
    'ł' => 'l'
    'đ' => 'd'
    'ı' => 'i'
    else => char
  }
}
