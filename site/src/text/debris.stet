// Finds what pasting leaves in a reading that's no part of its wording: the footnote numbers in
// "tissues.[3]", and the break in "al- gae".
import unicode
import ../matching/vocabulary { is_grammar }

pub type Kind = footnote | word_break

// `start` and `end` count bytes.
pub data Scrap { kind: Kind, start: Int, end: Int }

const spaces = ascii_set(" ")

// If the text is a copy, its lines `may_be_wrapped` anew, even where a word was broken.
pub fn debris_in(text: Str, may_be_wrapped: Bool = false) -> List<Scrap> {
  footnotes_in(text) + breaks_in(text, may_be_wrapped)
}

pub fn bytes_of(debris: [Scrap]) -> Set<Int> {
  var bytes = Set<Int>()
  for scrap in debris {
    for at in scrap.start..scrap.end { bytes.add(at) }
  }

  bytes
}

// As in "[3]", "[4, 5]" or "[4–6]".
fn footnotes_in(text: Str) -> List<Scrap> {
  var found = List<Scrap>()
  for start, byte in text.bytes {
    if byte != '[' { continue }
    (inside, rest) = unicode.split_prefix_where(text[start + 1..], may_be_in_footnote)
    numbers = unicode.trim(inside)
    if not rest.starts_with("]") or numbers.is_empty() { continue }
    if numbers[0].is_digit() and numbers[numbers.size - 1].is_digit() {
      found.push(Scrap { kind: :footnote, start, end: start + inside.size + 2 })
    }
  }

  found
}

fn may_be_in_footnote(char: Char) -> Bool {
  char is '0'..='9' | ',' | '-' | '–' | ' ' | '\u{a0}' | '\r' | '\n'
}

// A hyphen and one space between letters, unless a small word follows, as in "pre- and post-war".
fn breaks_in(text: Str, may_be_wrapped: Bool) -> List<Scrap> {
  var found = List<Scrap>()
  for (start, hyphen) in unicode.char_indices(text) {
    if hyphen is not ('-' | '‐' | '‑' | '\u{ad}') { continue }
    (space, rest) = unicode.split_prefix_where(
      text[start + hyphen.utf8_size()..],
      char => char is ' ' | '\r' | '\n' | '>',
    )
    if not (space == " " or may_be_wrapped and space.count("\n") == 1) { continue }

    head = unicode.split_suffix_where(text[..start], unicode.is_letter).1
    tail = unicode.split_prefix_where(rest, char => unicode.is_letter(char) or char == '-').0
    if head.is_empty() or tail.is_empty() or tail[0] == '-' { continue }
    if not is_grammar(unicode.lower(tail)) {
      found.push(Scrap { kind: :word_break, start, end: text.size - rest.size })
    }
  }

  found
}

// The text as it would have been without its footnotes. One that a word may follow leaves a space.
pub fn without_footnotes(text: Str) -> Text {
  var kept = "", done = 0
  for footnote in footnotes_in(text) {
    before = text[done..footnote.start]
    is_in_list = done > 0 and before.trim() is "," | "-" | "–"
    if not is_in_list { kept += before.trim_end_chars(spaces) }
    done = footnote.end

    next = unicode.split_prefix_where(text[done..], char => char is '\'' | '’' | '-' | '(' | '“').1
    if done == text.size or next.first_chars(1).char_list().any(unicode.is_word_char) {
      kept += " "
    }
  }

  kept + text[done..]
}

// Ends the line at each break, as the page that the text was copied from did.
pub fn with_lines_broken(text: Str) -> Text {
  var changed = "", done = 0
  for scrap in breaks_in(text, false) {
    changed += "{text[done..scrap.end - 1]}\n"
    done = scrap.end
  }

  changed + text[done..]
}
