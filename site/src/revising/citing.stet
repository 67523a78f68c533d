// Fits quotations and their citations into a sentence.
import unicode
import ../rules/sources { Source }
import ../text/debris { replace_breaks, without_footnotes }
import ../text/numerals { is_numeral, is_typeset }
import ../text/prose { Prose }
import ../text/quote_marks { is_double_mark, is_quote_mark }
import ../text/sentences { has_own_stop }
import ../text/span { Span }

const stops = ascii_set(".!?")

// As in " (Lee, 2020, p. 4)", or nothing if there's nothing to put `inside`.
pub fn bracketed(inside: Str) -> Text {
  if inside.is_empty() { "" } else { " ({inside})" }
}

pub fn mentions(text: Str, source: Source) -> Bool {
  prose = Prose(text)
  source.byline.is_named(prose, Span { start: 0, end: prose.words.size })
}

// Ends a sentence with a citation, which may be empty, and a full stop if it needs one.
pub fn finish_sentence(sentence: Str, cited: Str) -> Text {
  body = sentence.trim_end_chars(stops)
  if body != sentence { return body + cited + sentence[body.size..] }
  if has_stop(sentence) { sentence + cited } else { "{sentence}{cited}." }
}

// Whether some text ends with a full stop or its like, perhaps inside a closing mark.
pub fn has_stop(text: Str) -> Bool {
  bare = unicode.trim_where(text, char => is_quote_mark(char) or char == ')')
  bare != bare.trim_end_chars(stops)
}

// `quotation` ends with its closing mark and any punctuation, or else it's a block quotation. An
// abbreviation's stop stays inside the marks, and is repeated if it `ends_sentence` too.
pub fn cite_quotation(quotation: Str, cited: Str, ends_sentence: Bool) -> Text {
  if cited.is_empty() { return quotation }
  (words, punctuation) =
    unicode.split_suffix_where(quotation, char => not unicode.is_word_char(char))
  (closing, after) = unicode.split_suffix_where(punctuation, char => not is_quote_mark(char))
  if closing.is_empty() { return finish_sentence(quotation, "") + cited }
  prose = Prose(quotation)
  if not prose.words.is_empty() and has_own_stop(prose, prose.words.size - 1) {
    return words + closing + cited + (if ends_sentence { "." } else { "" }) + after
  }

  if closing is ".”" | ".“" | ".\"" | ".’" | ".'" { return "{words}{closing[1..]}{cited}.{after}" }
  words + closing + cited + after
}

// Makes a source's words fit to go between double quotation marks, on one line and without debris.
pub fn tidy(words: Str, context: Str) -> Text {
  plain = without_footnotes(replace_breaks(words, hyphen => "{hyphen}\n"))
  one_line = join_broken_words(plain, context).words().list().join(" ")

  // What looks like a break only now, as "so-  far" does, is a dash.
  unwrapped = replace_breaks(one_line, hyphen => " {hyphen} ")
  tidied = without_double_marks(unwrapped, "")

  // A mark may be all that keeps two words apart.
  if Prose(tidied).words.size == Prose(unwrapped).words.size {
    tidied
  } else {
    without_double_marks(unwrapped, " ").words().list().join(" ")
  }
}

fn without_double_marks(words: Str, spacer: Str) -> Text {
  // An excerpt may have caught just one mark of a pair.
  has_pairs = words.char_list().count(is_double_mark) > 1
  var changed = ""
  for char in words.chars {
    if is_double_mark(char) {
      changed += if has_pairs { single_mark(char) + spacer } else { spacer }
    } else {
      changed.push_char(char)
    }
  }

  changed
}

table single_mark(double: Char) -> Str {
  '“' or '„' or '«' => "‘"
  '”' or '»'        => "’"
  else              => "'"
}

// A word that was broken over two lines keeps its hyphen only if `context` spells it with one.
fn join_broken_words(words: Str, context: Str) -> Text {
  parts = keep_loose_dashes_apart(words.replace("\r\n", "\n"))
    .replace("\u{ad}\n", "")
    .replace("‐\n", "-\n")
    .replace("‑\n", "-\n")
    .replace("–\n", "–")
    .split_text("-\n")
  var joined: Text = parts[0]
  for part in parts[1..] {
    head = unicode.split_suffix_where(joined, unicode.is_letter).1
    tail = unicode.split_prefix_where(part, unicode.is_letter).0
    keeps_hyphen = head.is_empty() or tail.is_empty() or context.contains("{head}-{tail}")
    joined += if keeps_hyphen { "-{part}" } else { "{part}" }
  }

  joined
}

// A dash at a line's end is only closed up between two words. Anywhere else, it could turn into
// the minus of the next line's number.
fn keep_loose_dashes_apart(words: Str) -> Text {
  lines = words.split('\n').list()
  var changed: Text = lines[0]
  for at in 1..lines.size {
    (word, ending) = unicode.split_suffix_where(lines[at - 1], char => not is_in_word(char))
    is_between_words = ending.char_count() == 1
      and is_word(unicode.split_suffix_where(word, is_in_word).1)
      and is_word(unicode.split_prefix_where(lines[at], is_in_word).0)
    changed += if is_between_words { "\n{lines[at]}" } else { " {lines[at]}" }
  }

  changed
}

fn is_in_word(char: Char) -> Bool { unicode.is_word_char(char) or is_typeset(char) }

// A raised sign alone isn't one.
fn is_word(text: Str) -> Bool {
  text.char_list().any(char => unicode.is_word_char(char) or is_numeral(char))
}
