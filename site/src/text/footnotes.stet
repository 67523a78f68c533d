// Finds footnote numbers, which come in three shapes: bracketed as in "tissues.[3]", bare as in
// "tissues.3", and raised as in "tissues.³".
import unicode
import ./abbreviations { is_shortened_before_number }
import ./numerals { is_raised, is_typeset }
import ./plain_text { is_minus, may_break_word }
import ./quote_marks { is_quote_mark }
import ./scraps { Scrap, bytes_of }

const digits = ascii_set("0123456789")

// Those of every shape. In a draft, a quotation may end just after a footnote that came with it.
pub fn footnotes_in(text: Str, is_draft: Bool) -> List<Scrap> {
  bracketed_footnotes_in(text) + bare_footnotes_in(text, is_draft) + raised_footnotes_in(text)
}

// The same for a gap between two words, in order. Any digits there are a footnote's, or they'd be
// a word.
pub fn footnotes_in_gap(gap: Str) -> List<Scrap> {
  var found = bracketed_footnotes_in(gap) + raised_numbers_in(gap)
  known = bytes_of(found)
  for at, byte in gap.bytes {
    if byte.is_digit() and not known.has(at) { found.push(Scrap { start: at, end: at + 1 }) }
  }

  found.sorted_by(footnote => footnote.start)
}

// The 12 of "tissues.12", if a word ends at the byte `word_end`, and that's among the `debris`.
pub fn bare_footnote_after(word_end: Int, text: Str, debris: Set<Int>) -> Scrap? {
  start = word_end + 1
  if not debris.has(start) or debris.has(word_end) or not text[start].is_digit() { return none }
  var end = start
  while debris.has(end) { end += 1 }
  Scrap { start, end }
}

// As in "[3]", "[4, 5]" or "[4–6]".
pub fn bracketed_footnotes_in(text: Str) -> List<Scrap> {
  var found = List<Scrap>()
  for start, byte in text.bytes {
    if byte != '[' { continue }
    (inside, rest) = unicode.split_prefix_where(text[start + 1..], may_be_in_brackets)
    numbers = unicode.trim(inside)
    if not rest.starts_with("]") or numbers.is_empty() { continue }
    if numbers[0].is_digit() and numbers[numbers.size - 1].is_digit() {
      found.push(Scrap { start, end: start + inside.size + 2 })
    }
  }

  found
}

fn may_be_in_brackets(char: Char) -> Bool {
  char is '0'..='9' | ',' | '-' | '–' | ' ' | '\u{a0}' | '\r' | '\n'
}

// As in "tissues.12 " or "fish,4–6 ", but not "p.12" or "40.12".
fn bare_footnotes_in(text: Str, is_draft: Bool) -> List<Scrap> {
  var found = List<Scrap>()
  bracketed = Set.of(bracketed_footnotes_in(text).map(footnote => footnote.start))
  for stop, byte in text.bytes {
    if byte is not ('.' | ',') or text.bytes.skip(stop + 1, digits) == stop + 1 { continue }
    word = last_word(text[..stop])
    if word.is_empty() or word.char_list().any(unicode.is_digit) { continue }
    end = end_of_numbers(text, stop + 1) else continue
    rest = text[end..]
    is_set_off = rest.first_chars(1).char_list().all(Char.is_space)
      or bracketed.has(end)
      or is_draft and ends_quotation(rest)
    if not is_set_off { continue }
    if byte == ',' or not is_shortened_before_number(word, rest) {
      found.push(Scrap { start: stop + 1, end })
    }
  }

  found
}

// Where a number of up to three digits ends, or a list or a range of them.
fn end_of_numbers(text: Str, start: Int) -> Int? {
  var end: Int? = none, from = start
  while 1 <= text.bytes.skip(from, digits) - from <= 3 {
    end = text.bytes.skip(from, digits)
    rest = text[text.bytes.skip(from, digits)..]
    next = rest.strip_prefix(",") else rest.strip_prefix("-") else rest.strip_prefix("–") else break
    from = text.size - next.trim_start().size
  }

  end
}

fn ends_quotation(rest: Str) -> Bool {
  bare = rest.trim_start_chars(ascii_set(".,;"))
  rest.starts_with("...")
    or bare.first_chars(1).char_list().any(char => is_quote_mark(char) or char == '…')
}

// The letters and digits of the word that a text ends with, from before any hyphen or apostrophe.
fn last_word(text: Str) -> Text {
  (rest, tail) = unicode.split_suffix_where(text, unicode.is_word_char)
  if tail.is_empty() { return "" }
  var head = rest.trim_end()
  if not may_break_word(head.next_back() else ' ') {
    head = rest.strip_suffix("'") else rest.strip_suffix("’") else ""
  }

  unicode.split_suffix_where(head, unicode.is_letter).1 + tail
}

// As in "algae¹²" or "tissues.³,⁴", but not "m²", "10⁶" or "mol⁻¹".
pub fn raised_footnotes_in(text: Str) -> List<Scrap> {
  numbers = raised_numbers_in(text)
  if numbers.is_empty() { return [] }
  var found = List<Scrap>()
  var ends = Set.of(bare_footnotes_in(text, false).map(footnote => footnote.end))
  for number in numbers {
    (before, after) = (text[..number.start], text[number.end..])
    follows_footnote = ends.has(unicode.split_suffix_where(before, Char.is_space).0.size)
    if is_footnotes_place(before, after, follows_footnote) {
      found.push(number)
      ends.add(number.end)
    }
  }

  found
}

fn raised_numbers_in(text: Str) -> List<Scrap> {
  var found = List<Scrap>()
  for start, byte in text.bytes {
    // Each begins with one of these bytes, and the whole draft is read at each keystroke.
    if byte != 0xc2 and byte != 0xe2 or start < (found.last()?.end else 0) { continue }
    if end_of_raised(text, start) is some(end) { found.push(Scrap { start, end }) }
  }

  found
}

// Where a raised number ends, or a list or a range of them.
fn end_of_raised(text: Str, start: Int) -> Int? {
  var end: Int? = none, rest = text[start..].trim_prefix("⁽")
  loop {
    (number, after) = unicode.split_prefix_where(rest, is_raised)
    if number.is_empty() { return end }
    end = text.size - after.trim_prefix("⁾").size
    rest = unicode.split_prefix_where(after, char => char is ',' | '⁻' or is_minus(char)).1
  }
}

fn is_footnotes_place(before: Str, after: Str, follows_footnote: Bool) -> Bool {
  next = after.first_chars(1).char_list()
  if next.any(is_typeset) { return false }

  // The digits of "¹⁴C" and "¹/₂" go with what follows them.
  leads = next.any(char => unicode.is_word_char(char) or char is '/' | '\u{2044}')
  if follows_footnote and not leads { return true }
  var lead_up = if leads { before } else { unicode.split_suffix_where(before, Char.is_space).0 }
  word = last_word(lead_up)
  if not word.is_empty() {
    return unicode.split_suffix_where(word, char => not unicode.is_digit(char)).1.char_count() >= 3
  }

  last = lead_up.next_back() else return not leads
  if leads {
    return last is '.' | ',' | ';' | ':' | '!' | '?' | ')' | '”' | '’'
  }

  opens_quotation =
    is_quote_mark(last) and (lead_up.next_back() else ' ').is_space() or last is '“' | '‘'
  not is_typeset(last) and not is_minus(last) and not opens_quotation
}
