// Splits a text into words, and remembers where each one came from.
import unicode
import ./span { Span }
import ./stems { Stem, stem_of }

// `start` and `end` count bytes. Two words are the same word if they have the same `key`, which
// leaves out case, hyphens and differences of typography.
pub data Word { start: Int, end: Int, key: Text, stem: Stem }

pub type Prose {
  pub readonly text: Text,
  pub readonly words: List<Word>,
  // The bytes at which a quotation mark faces the other way than it seems to.
  pub turned_marks: Set<Int> = Set(),
}

pub fn Prose.new(text: Str) -> Prose {
  var words = List<Word>(), start = 0, end = 0
  for (at, char) in unicode.char_indices(text) {
    if not is_word_part(char, is_in_word: 0 < end == at) { continue }
    if end == 0 {
      start = at
    } else if at > end and not joins(text, end, at) {
      words.push(word_at(text, start, end))
      start = at
    }

    end = at + char.utf8_size()
  }

  if end > 0 { words.push(word_at(text, start, end)) }
  Prose { text, words }
}

// An accent that's typed as a mark of its own can continue a word, but can't begin one.
fn is_word_part(char: Char, is_in_word: Bool = false) -> Bool {
  if Int(char) < 128 { return char is 'a'..='z' | 'A'..='Z' | '0'..='9' }
  if unicode.is_letter(char) or unicode.is_digit(char) { return true }
  is_in_word and unicode.mark_category(char) is not none
}

// Whether what's between two letters or digits leaves them in one word. A hyphen at the end of a
// line does, since text from a PDF is full of those, and so does the bracket in "[t]he".
fn joins(text: Str, start: Int, end: Int) -> Bool {
  match text[start..end] {
    " " => false
    "'" | "’" | "-" | "‐" | "‑" | "-\n" | "-\r\n" | "]" => true
    "." | "," => text[start - 1].is_digit() and text[end].is_digit()
    else => text[start..end].char_list().all(unicode.is_default_ignorable)
  }
}

fn word_at(text: Str, start: Int, end: Int) -> Word {
  key = key_of(text[start..end])
  Word { start, end, stem: stem_of(key), key }
}

fn key_of(spelling: Str) -> Text {
  if spelling.bytes.all(byte => byte is 'a'..='z' | 'A'..='Z') { return spelling.lower_ascii() }

  var key = ""
  for char in unicode.nfkc(unicode.lower(spelling)).chars {
    if char is '-' | '‐' | ']' | '\r' | '\n' or unicode.is_default_ignorable(char) { continue }
    key.push_char(if char == '’' { '\'' } else { char })
  }

  key
}

// A word just as it was written.
pub fn Prose.spelling(self, at: Int) -> Str { @text[@words[at].start..@words[at].end] }

// The text from the first of these words to the last, just as it was written.
pub fn Prose.excerpt(self, span: Span) -> Str {
  @text[@words[span.start].start..@words[span.end - 1].end]
}

// The spaces and punctuation before a word. Past the last word, it's the rest of the text.
pub fn Prose.gap_before(self, at: Int) -> Str {
  end = if at == @words.size { @text.size } else { @words[at].start }
  @text[@gap_start(at)..end]
}

pub fn Prose.gap_start(self, at: Int) -> Int {
  if at == 0 { 0 } else { @words[at - 1].end }
}

pub fn Prose.is_capitalized(self, at: Int) -> Bool {
  @spelling(at).first_chars(1).char_list().any(unicode.is_upper)
}

pub fn Prose.follows_blank_line(self, at: Int) -> Bool { @gap_before(at).count("\n") > 1 }
