// Reads the fractions and the raised or lowered digits in words such as "1½", "10⁻³" and "CO₂".
import unicode
import ./plain_text { is_minus }

// How some digits that stand together in a word are written.
pub type Setting =
  | plain
  | hyphened  // As in "L-1" or "COVID-19"
  | lowered
  | raised
  | negative  // As in "L⁻¹"

table can_stand_for(typed: Setting, set: Setting) -> Bool {
  :plain    | :hyphened or :lowered or :raised => true
  :hyphened | :negative                        => true
  _         | _                                => typed == set
}

// Whether two words that have the same key have their digits in ways that mean the same.
pub fn are_set_alike(ours: [Setting], theirs: [Setting]) -> Bool {
  claim if ours == theirs { result }

  // A minus is never lost or gained, and raised digits are never taken for lowered ones.
  claim if result {
    ours.size == theirs.size and every at, setting in ours {
      match (setting, theirs[at]) {
        (:negative, other) | (other, :negative) => other is :negative | :hyphened
        (:raised, :lowered) | (:lowered, :raised) => false
        else => true
      }
    }
  }

  ours.size == theirs.size and every at, setting in ours {
    can_stand_for(setting, theirs[at]) or can_stand_for(theirs[at], setting)
  }
}

pub fn is_raised(char: Char) -> Bool { char is '⁰' | '¹' | '²' | '³' | '⁴'..='⁹' }

fn is_lowered(char: Char) -> Bool { char is '₀'..='₉' }

// A digit of any height, or a fraction.
pub fn is_numeral(char: Char) -> Bool {
  char is '0'..='9' | '¼'..='¾' | '⅐'..='⅞' or is_raised(char) or is_lowered(char)
}

// A numeral that can't be typed as it is, or a sign or a bracket that's set like one.
pub fn is_typeset(char: Char) -> Bool {
  Int(char) >= 128 and (is_numeral(char) or char is '⁺' | '⁻' | '⁽' | '⁾' | '₊' | '₋' | '₍' | '₎')
}

pub fn starts_with_numeral(text: Str) -> Bool { text.first_chars(1).char_list().any(is_numeral) }

pub fn ends_with_numeral(text: Str) -> Bool {
  not unicode.split_suffix_where(text, is_numeral).1.is_empty()
}

pub fn without_raised_end(word: Str) -> Str {
  bare = unicode.split_suffix_where(word, is_raised).0
  if bare.is_empty() { word } else { bare }
}

// What goes into a word's key, and what's set after a plain digit: "10" and "⁻³" for "10⁻³".
pub fn split_at_exponent(spelling: Str) -> (Text, Text) {
  var base = "", exponent = "", follows_digit = false
  for char in with_raised_minus(spelling) {
    if not is_typeset(char) {
      base.push_char(char)
      follows_digit = char.is_digit()
    } else if follows_digit {
      if char != '⁺' { exponent.push_char(char) }
    } else if is_numeral(char) {
      base.push_char(char)
    }
  }

  (base, exponent)
}

// There's one for each group of digits between the word's letters.
pub fn settings_of(spelling: Str) -> List<Setting> {
  var settings = List<Setting>()
  for part in unicode.split_where(spelling, unicode.is_letter) {
    chars = with_raised_minus(part)
    first = chars.first_where(is_numeral) else continue
    settings.push(
      if chars.has('⁻') or chars.has('₋') {
        :negative
      } else if is_raised(first) {
        :raised
      } else if is_lowered(first) {
        :lowered
      } else if is_minus(chars[0]) {
        :hyphened
      } else {
        :plain
      }
    )
  }

  settings
}

// Many a page has only the digit raised, as in "10-³".
fn with_raised_minus(text: Str) -> List<Char> {
  var chars = text.char_list().filter(char => char is not ('\r' | '\n'))
  for at in 1..chars.size {
    if is_minus(chars[at - 1]) and is_raised(chars[at]) { chars[at - 1] = '⁻' }
  }

  chars
}
