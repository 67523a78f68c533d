// Cleans a reading's pasted text, so that it can be quoted.
import unicode
import ../text/debris { replace_breaks }
import ../text/numerals { is_numeral, is_typeset }
import ../text/prose { Prose }
import ../text/quote_marks { is_double_mark }
import ../text/wording { Wording }

// Makes a source's words fit to go between double quotation marks, on one line and without debris.
pub fn tidy(wording: Wording, context: Str) -> Text {
  stretches = wording.stretches.map(text => replace_breaks(text, hyphen => "{hyphen}\n"))
  plain = Wording { stretches }.closed_up()
  one_line = join_broken_words(plain, context).words().list().join(" ")

  // What looks like a break only now, as "so-  far" does, is a dash.
  unwrapped = replace_breaks(one_line, hyphen => " {hyphen} ")
  tidied = without_double_marks(unwrapped, "")

  // A mark may be all that keeps two words apart.
  if Prose(tidied).words.size == Prose(unwrapped).words.size {
    tidied
  } else {
    without_double_marks(unwrapped, " ").words().list().join(" ")
  }
}

fn without_double_marks(words: Str, spacer: Str) -> Text {
  // An excerpt may have caught just one mark of a pair.
  has_pairs = words.char_list().count(is_double_mark) > 1
  var changed = ""
  for char in words.chars {
    if is_double_mark(char) {
      changed += if has_pairs { single_mark(char) + spacer } else { spacer }
    } else {
      changed.push_char(char)
    }
  }

  changed
}

table single_mark(double: Char) -> Str {
  '“' or '„' or '«' => "‘"
  '”' or '»'        => "’"
  else              => "'"
}

// A word that was broken over two lines keeps its hyphen only if `context` spells it with one.
fn join_broken_words(words: Str, context: Str) -> Text {
  parts = keep_loose_dashes_apart(words.replace("\r\n", "\n"))
    .replace("\u{ad}\n", "")
    .replace("‐\n", "-\n")
    .replace("‑\n", "-\n")
    .replace("–\n", "–")
    .split_text("-\n")
  var joined: Text = parts[0]
  for part in parts[1..] {
    head = unicode.split_suffix_where(joined, unicode.is_letter).1
    tail = unicode.split_prefix_where(part, unicode.is_letter).0
    keeps_hyphen = head.is_empty() or tail.is_empty() or context.contains("{head}-{tail}")
    joined += if keeps_hyphen { "-{part}" } else { "{part}" }
  }

  joined
}

// A dash at a line's end is only closed up between two words. Anywhere else, it could turn into
// the minus of the next line's number.
fn keep_loose_dashes_apart(words: Str) -> Text {
  lines = words.split('\n').list()
  var changed: Text = lines[0]
  for at in 1..lines.size {
    (word, ending) = unicode.split_suffix_where(lines[at - 1], char => not may_be_in_word(char))
    is_between_words = ending.char_count() == 1
      and is_word(unicode.split_suffix_where(word, may_be_in_word).1)
      and is_word(unicode.split_prefix_where(lines[at], may_be_in_word).0)
    changed += if is_between_words { "\n{lines[at]}" } else { " {lines[at]}" }
  }

  changed
}

fn may_be_in_word(char: Char) -> Bool { unicode.is_word_char(char) or is_typeset(char) }

// A raised sign alone isn't one.
fn is_word(text: Str) -> Bool {
  text.char_list().any(char => unicode.is_word_char(char) or is_numeral(char))
}
