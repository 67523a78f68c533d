// Finds what pasting leaves in a reading that's no part of its wording: the footnote numbers in
// "tissues.[3]", and the break in "al- gae".
import unicode
import ../matching/vocabulary { is_grammar }

// A footnote or a break. `start` and `end` count bytes.
pub data Scrap { start: Int, end: Int }

const spaces = ascii_set(" ")

pub fn debris_in(text: Str) -> List<Scrap> { footnotes_in(text) + breaks_in(text) }

pub fn bytes_of(debris: [Scrap]) -> Set<Int> {
  var bytes = Set<Int>()
  for scrap in debris {
    for at in scrap.start..scrap.end { bytes.add(at) }
  }

  bytes
}

// As in "[3]", "[4, 5]" or "[4–6]".
fn footnotes_in(text: Str) -> List<Scrap> {
  var found = List<Scrap>()
  for start, byte in text.bytes {
    if byte != '[' { continue }
    (inside, rest) = unicode.split_prefix_where(text[start + 1..], may_be_in_footnote)
    numbers = unicode.trim(inside)
    if not rest.starts_with("]") or numbers.is_empty() { continue }
    if numbers[0].is_digit() and numbers[numbers.size - 1].is_digit() {
      found.push(Scrap { start, end: start + inside.size + 2 })
    }
  }

  found
}

fn may_be_in_footnote(char: Char) -> Bool {
  char is '0'..='9' | ',' | '-' | '–' | ' ' | '\u{a0}' | '\r' | '\n'
}

// A hyphen and one space between letters, unless a small word follows, as in "pre- and post-war".
// The line may have been wrapped at that space, in a block or not, and may be double-spaced.
fn breaks_in(text: Str) -> List<Scrap> {
  var found = List<Scrap>()
  for (start, hyphen) in unicode.char_indices(text) {
    if hyphen is not ('-' | '‐' | '‑' | '\u{ad}') { continue }
    (space, rest) = unicode.split_prefix_where(
      text[start + hyphen.utf8_size()..],
      char => char is ' ' | '\r' | '\n' | '>',
    )
    is_wrapped = if space.count("\n") > 1 {
      rest.first_chars(1).char_list().any(unicode.is_lower)
    } else {
      space.has('\n') and space is not ("\n" | "\r\n")
    }

    if space != " " and not is_wrapped { continue }

    head = unicode.split_suffix_where(text[..start], unicode.is_letter).1
    tail = unicode.split_prefix_where(rest, char => unicode.is_letter(char) or char == '-').0
    if head.is_empty() or tail.is_empty() or tail[0] == '-' { continue }
    if not is_grammar(unicode.lower(tail)) {
      found.push(Scrap { start, end: text.size - rest.size })
    }
  }

  found
}

// The text as it would have been without its footnotes.
pub fn without_footnotes(text: Str) -> Text {
  var kept = "", done = 0, spacer = "", is_after_dash = false
  for footnote in footnotes_in(text) {
    before = text[done..footnote.start].trim_end_chars(spaces)
    is_in_list = done > 0 and before.trim_start_chars(spaces) is "" | "," | "-" | "–"
    if not is_in_list {
      kept += spacer + before
      is_after_dash = before.ends_with("-") or before.ends_with("–")
    }

    done = footnote.end
    spacer = if is_after_dash or needs_space(text[done..]) { " " } else { "" }
  }

  kept + spacer + text[done..]
}

// Whether what follows a footnote would run into the word before it, as a word or a sign could.
fn needs_space(rest: Str) -> Bool {
  (closing, after) = unicode.split_prefix_where(
    rest,
    char => char is '.' | ',' | ';' | ':' | '!' | '?' | ')' | '"' | '”' | '\'' | '’',
  )
  if after.is_empty() {
    closing.is_empty()
  } else {
    not (after[0].is_space() or after.starts_with("—"))
  }
}

// Puts something else in the place of each break, given its hyphen.
pub fn replace_breaks(text: Str, replacement: fn(Str) -> Text) -> Text {
  var changed = "", done = 0
  for scrap in breaks_in(text) {
    changed += text[done..scrap.start] + replacement(text[scrap.start..].first_chars(1))
    done = scrap.end
  }

  changed + text[done..]
}
