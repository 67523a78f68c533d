// Splits a text into words, and remembers where each one came from.
import unicode
import ../matching/vocabulary { is_grammar }
import ./accents { folded }
import ./footnotes { raised_footnotes_in }
import ./numerals {
  ends_with_numeral, is_numeral, is_raised, is_typeset, split_at_exponent, starts_with_numeral,
  without_raised_end,
}
import ./plain_text { is_minus, last_line, may_break_word, may_join_words }
import ./scraps { Scrap, bytes_of }
import ./signs { Signs, sign_at, unit_starting, without_margins }
import ./span { Span }
import ./stems { Stem, stem_of }
import ./wording { Wording, without_footnotes }

// `start` and `end` count bytes. Two words are the same word if they have the same `key`, which
// leaves out case, hyphens and differences of typography. The ⁶ of "10⁶" is among its signs.
pub data Word { start: Int, end: Int, key: Text, unaccented: Text?, stem: Stem, signs: Signs }

// What a name is compared by. It has no accents, nor the raised number of a byline's "Li¹".
pub fn Word.name_key(self) -> Str {
  if @unaccented is some(plain) { plain } else { @key }
}

// Two quotation marks around a reading's exact words. `from` and `to` count bytes, and have both
// marks between them.
pub data ExactPair { words: Span, from: Int, to: Int }

// The `text` keeps its footnotes, and so do an `excerpt` and a `gap_before`. They're left out of
// `punctuation_before` and `wording`.
pub type Prose {
  pub readonly text: Text,
  pub readonly words: List<Word>,
  // The bytes of a reading's footnotes, and of the breaks inside its words. A draft's are those
  // that it has kept from a reading, which a button may drop.
  pub readonly debris: Set<Int>,
  // The bytes at which a quotation mark faces the other way than it seems to.
  pub turned_marks: Set<Int> = Set(),
  // Marks that are known to be partners, whatever is between them.
  pub exact_pairs: List<ExactPair> = [],
  // The first word of each parenthesis that ends a block's line, and is the reading's own.
  pub quoted_asides: Set<Int> = Set(),
  // The names and titles that only say which reading is meant.
  pub labels: List<Span> = [],
}
  claim are_in_order(@words, @text.size)
  // Every letter and digit is in a word, and so in exactly one, since no two overlap. Only a
  // footnote's digits aren't.
  claim every at in 0..@text.size {
    if letter_size(@text, at) is some(size) {
      is_in_word(@words, at, at + size) or @text[at].is_digit() and @debris.has(at)
    }
  }
  // Words that have a space between them are never taken for one, unless that's a break.
  claim every word in @words { has_no_space(@text.bytes, word.start, word.end, @debris) }
  // Whatever a word is made of, there's something to compare it by.
  claim every word in @words { word.key.size > 0 }

// No word is empty, none overlaps another, and all end by the byte at `limit`.
spec fn are_in_order(words: [Word], limit: Int) -> Bool {
  every later, word in words {
    0 <= word.start < word.end <= limit
      and every earlier in 0..later { words[earlier].end <= word.start }
  }
}

// For the claims: the number of bytes in the letter or digit that begins at this byte, if one does.
fn letter_size(text: Str, at: Int) -> Int? {
  var rest = try text.slice(at, text.size)
  char = try rest.next_char()
  if unicode.is_letter(char) or unicode.is_digit(char) { char.utf8_size() } else { none }
}

spec fn is_in_word(words: [Word], start: Int, end: Int) -> Bool {
  any word in words { word.start <= start and end <= word.end }
}

spec fn has_no_space(text: [u8], start: Int, end: Int, except: Set<Int>) -> Bool {
  every at, byte in text { not (start <= at < end and byte == ' ') or except.has(at) }
}

pub fn Prose.new(text: Str, debris: Set<Int> = Set()) -> Prose {
  claim result.text == text and result.debris == debris

  // A raised footnote is known by its looks, so it's no word even if it's the student's own. Hers
  // isn't in `debris`, since it has to stay when a button mends the words beside it.
  raised = bytes_of(raised_footnotes_in(text))
  var words = List<Word>(), start = 0, end = 0, done = 0
  for char in text.chars {
    invariant 0 <= start <= end <= done <= text.size and (start < end or end == 0)
    invariant _rest.bytes == text.bytes[done..]
    invariant are_in_order(words, start)
    invariant every byte in 0..done {
      if letter_size(text, byte) is some(size) {
        is_in_word(words, byte, byte + size)
          or start <= byte and byte + size <= end
          or text[byte].is_digit() and debris.has(byte)
      }
    }

    invariant every word in words { has_no_space(text.bytes, word.start, word.end, debris) }
    invariant every word in words { word.key.size > 0 }
    invariant has_no_space(text.bytes, start, end, debris)

    at = done
    done += char.utf8_size()
    prove every byte in at + 1..done { letter_size(text, byte) is none }
    is_in_word = 0 < end == at
    is_part = is_word_part(char, is_in_word: is_in_word)
      or is_typeset(char) and not raised.has(at) and (is_in_word or begins_number(text[at..]))
    if not is_part { continue }
    if text[at].is_digit() and debris.has(at) { continue }
    if end == 0 {
      start = at
    } else if at > end and not joins(text, end, at, debris) {
      words.push(word_at(text, words.last()?.end else 0, start, end, at))
      start = at
    }

    end = at + char.utf8_size()
  }

  if end > 0 {
    words.push(word_at(text, words.last()?.end else 0, start, end, text.size))
  }

  Prose { text, words, debris }
}

// An accent that's typed as a mark of its own can continue a word, but can't begin one.
fn is_word_part(char: Char, is_in_word: Bool = false) -> Bool {
  claim if unicode.is_letter(char) or unicode.is_digit(char) { result }

  if Int(char) < 128 { return char is 'a'..='z' | 'A'..='Z' | '0'..='9' }
  if unicode.is_letter(char) or unicode.is_digit(char) { return true }
  is_in_word and unicode.mark_category(char) is not none
}

// A raised sign can't begin a word unless it has a digit.
fn begins_number(text: Str) -> Bool {
  text.first_chars(2).char_list().any(char => is_typeset(char) and is_numeral(char))
}

// Whether what's between two letters or digits leaves them in one word. A hyphen at the end of a
// line does, since text from a PDF is full of those, and so does the bracket in "[t]he". But "7-9"
// is two numbers.
fn joins(text: Str, start: Int, end: Int, debris: Set<Int>) -> Bool {
  claim if result { has_no_space(text.bytes, start, end, debris) }

  between = text[start..end]
  if between == " " { return false }
  is_dashed = between.first_chars(1).char_list().any(char => is_minus(char) or may_break_word(char))
  if is_dashed and not between.has('[') and every at in start..end { debris.has(at) } {
    return true
  }

  if between.has(' ') { return false }
  is_exponent = text[end..].first_chars(1).char_list().any(is_raised)
  is_in_figures =
    not is_exponent and ends_with_numeral(text[..start]) and starts_with_numeral(text[end..])
  if between == "−" { return is_exponent }
  match between.trim_suffix("\n").trim_suffix("\r").char_list() {
    [char] if may_break_word(char) and not is_in_figures => true
    // This is a hyphen in "blood–brain", and a dash in "sleep–and dream".
    ['–'] => not is_in_figures
      and not is_grammar(unicode.split_prefix_where(text[end..], unicode.is_letter).0)
    else => match between {
      "'" | "’" | "´" | "`" | "]" => true
      "." | "," => text[start - 1].is_digit() and text[end].is_digit()
      else => between.char_list().all(unicode.is_default_ignorable)
    }
  }
}

// The word before it ends at `from`, and the next begins at `to`.
fn word_at(text: Str, from: Int, start: Int, end: Int, to: Int) -> Word {
  spelling = text[start..end]
  key = key_of(spelling)
  is_ascii = spelling.bytes.all(byte => byte < 128)
  unaccented = if is_ascii { none } else { some(folded(key_of(without_raised_end(spelling)))) }
  Word { start, end, unaccented, stem: stem_of(key), key, signs: Signs(text, from, start, end, to) }
}

fn key_of(spelling: Str) -> Text {
  claim if spelling.size > 0 { result.size > 0 }

  if spelling.bytes.all(byte => byte is 'a'..='z' | 'A'..='Z') { return spelling.lower_ascii() }

  var key = ""
  for char in unicode.nfkc(unicode.lower(split_at_exponent(spelling).0).replace("´", "'")).chars {
    if may_join_words(char)
        or char is ']' | '\r' | '\n' | ' ' | '>'
        or unicode.is_default_ignorable(char) {
      continue
    }

    key.push_char(if char is '’' | 'ʼ' | '`' { '\'' } else { char })
  }

  // A few letters are invisible, and a word may have nothing else.
  if key.is_empty() { spelling } else { key }
}

// A word just as it was written.
pub fn Prose.spelling(self, at: Int) -> Str { @text[@words[at].start..@words[at].end] }

// The text from the first of these words to the last, just as it was written.
pub fn Prose.excerpt(self, span: Span) -> Str {
  @text[@words[span.start].start..@words[span.end - 1].end]
}

// The spaces and punctuation before a word. Past the last word, it's the rest of the text.
pub fn Prose.gap_before(self, at: Int) -> Str {
  end = if at == @words.size { @text.size } else { @words[at].start }
  @text[@gap_start(at)..end]
}

// The same, without any footnotes.
pub fn Prose.punctuation_before(self, at: Int) -> Text {
  gap = @gap_before(at)
  if gap.bytes.all(byte => byte < 128 and not byte.is_digit()) { return gap }
  without_footnotes(gap)
}

// The text between two bytes, without a block's margins or any footnotes.
pub fn Prose.wording(self, start: Int, end: Int) -> Wording {
  var wording = Wording {}, done = start
  for word in @words[@words.partition_point(word => word.start < start)..] {
    if word.end > end { break }
    wording.add_gap(without_margins(@text, done, word.start))
    wording.add_word(without_margins(@text, word.start, word.end))
    done = word.end
  }

  wording.add_gap(without_margins(@text, done, end))

  // A list such as "[4, 5]" that's wrapped in a block only shows once its margin has gone.
  wording.without_bracketed()
}

// Part of a gap, without its footnotes if any of them is a reading's. Her own alone are kept.
pub fn Prose.without_debris(self, start: Int, end: Int) -> Text {
  has_debris = any at in start..end { @debris.has(at) }
  if has_debris { without_footnotes(@text[start..end]) } else { @text[start..end] }
}

// What a scrap of this text's debris has in common with a copy of it: the word that it breaks, or
// the word that it follows and its numbers.
pub fn Prose.key_of_scrap(self, scrap: Scrap) -> Text {
  last = @words[..@words.partition_point(word => word.start < scrap.start)].last()?.key else ""
  written = unicode.nfkc(@text[scrap.start..scrap.end])
  numbers = unicode.split_where(written, char => not char.is_digit())
  ([last] + numbers.filter(number => not number.is_empty())).join(" ")
}

// The line that the word before this one is on, as far as that word's end.
pub fn Prose.line_before(self, at: Int) -> Str { last_line(@text[..@gap_start(at)]) }

pub fn Prose.gap_start(self, at: Int) -> Int {
  if at == 0 { 0 } else { @words[at - 1].end }
}

pub fn Prose.is_capitalized(self, at: Int) -> Bool {
  @spelling(at).first_chars(1).char_list().any(unicode.is_upper)
}

// A list's heading is as good as a blank line, so that the list changes nothing above it.
pub fn Prose.follows_blank_line(self, at: Int) -> Bool {
  breaks = @gap_before(at).count("\n")
  breaks > 1 or breaks == 1 and at < @words.size and @is_list_heading(at)
}

// Whether this word begins a line that says just References, Works Cited or Bibliography.
pub fn Prose.is_list_heading(self, at: Int) -> Bool {
  if @words[at].key is not ("references" | "works" | "bibliography") { return false }
  if at > 0 and not @gap_before(at).has('\n') { return false }
  line = last_line(@gap_before(at)) + @text[@words[at].start..].cut('\n').0
  bare =
    unicode.trim_where(line, char => char is ' ' | '\t' | '\r' | '\u{a0}' | '#' | '*' | '_' | ':')
  unicode.words(bare).join(" ").lower_ascii() is "references" | "works cited" | "bibliography"
}

pub fn Prose.is_label(self, at: Int) -> Bool { @labels.any(label => label.has(at)) }

pub fn Prose.follows_dash(self, at: Int) -> Bool {
  ["—", "–", "--"].any(dash => @gap_before(at).trim_end().ends_with(dash))
}

// As in "-5" or "£5". The hyphen of "7-9" touches the word before it, and isn't a sign.
pub fn Prose.sign_before(self, at: Int) -> Str { sign_at(@text, @gap_start(at), @words[at].start) }

// As in "40%".
pub fn Prose.unit_after(self, at: Int) -> Str { unit_starting(@gap_before(at + 1)) }
