// Finds where a draft gives a reading's title.
import ../text/citations { is_in_parentheses, is_page_label, is_page_number, is_signal }
import ../text/debris { debris_in }
import ../text/prose { Prose }
import ../text/quote_marks { is_quote_mark }
import ../text/scraps { bytes_of }
import ../text/span { Span }
import ./sources { Source }

// A title or a publisher. A draft's copy of one may have had its debris passed over.
pub type Phrase { spellings: List<Prose> }

pub fn Phrase.new(text: Str) -> Phrase {
  var spellings: List<Prose> = [Prose(text)]
  debris = debris_in(text)
  if not debris.is_empty() { spellings.push(Prose(text, debris: bytes_of(debris))) }
  Phrase { spellings: spellings.filter(spelling => not spelling.words.is_empty()) }
}

// Two phrases are the same if their keys are. It's empty if there are no words.
pub fn Phrase.key(self) -> Text {
  spelling = @spellings.first() else return ""
  spelling.words.map(word => word.key).join(" ")
}

// The whole phrase, if it begins at this word.
pub fn Phrase.whole_at(self, draft: Prose, start: Int) -> Span? {
  found = try @spellings.first_where(spelling => {
    start + spelling.words.size <= draft.words.size
      and every at, word in spelling.words { draft.words[start + at].key == word.key }
  })

  Span { start, end: start + found.words.size }
}

// Each place at which the whole phrase begins among these words.
pub fn Phrase.places(self, draft: Prose, within: Span) -> List<Span> {
  var found = List<Span>()
  for start in within.start..within.end {
    if @whole_at(draft, start) is some(words) { found.push(words) }
  }

  found
}

// A citation may cut a title short, or drop its article.
pub type Length = shortened | without_article | whole

// In a citation, the `lead` is what comes between the bracket and the title, such as a name.
pub data Title { words: Span, length: Length, lead: Span }

// How well the words from `start` on fit the phrase as a title, where 0 is not at all.
pub fn Phrase.fit(self, draft: Prose, start: Int) -> Int {
  @title_at(draft, start).map(title => title.fit()) else 0
}

fn Title.fit(self) -> Int { @words.size() * Length.all.size + Int(@length) }

pub fn Phrase.title_at(self, draft: Prose, start: Int) -> Title? {
  var found = List<Title>()
  for spelling in @spellings {
    has_article = spelling.words[0].key is "a" | "an" | "the"
    for skipped in 0..=if has_article { 1 } else { 0 } {
      size = shared_size(spelling, skipped, draft, start)
      is_short = skipped + size < spelling.words.size
      if size == 0 or is_short and not can_end_title(draft, start + size) { continue }
      found.push(Title {
        words: Span { start, end: start + size },
        length: if is_short { :shortened } else if skipped > 0 { :without_article } else { :whole },
        lead: Span { start, end: start },
      })
    }
  }

  found.max_by(title => title.fit())
}

// The "4" of “Reefs” 4 isn't part of the title, even if that's "Reefs 4 Ever".
fn shared_size(title: Prose, skipped: Int, draft: Prose, start: Int) -> Int {
  var size = 0
  while skipped + size < title.words.size
      and draft.words.get(start + size)?.key == title.words[skipped + size].key {
    is_closed = size > 0 and has_closer(draft.gap_before(start + size))
    if is_closed and not has_closer(title.gap_before(skipped + size)) { break }
    size += 1
  }

  size
}

fn has_closer(gap: Str) -> Bool { has_mark(gap) or gap.has(')') }

pub fn has_mark(gap: Str) -> Bool { gap.char_list().any(is_title_mark) }

pub fn is_title_mark(char: Char) -> Bool { is_quote_mark(char) or char is '*' | '_' }

fn is_marked(draft: Prose, words: Span) -> Bool {
  has_mark(draft.gap_before(words.start)) and has_mark(draft.gap_before(words.end))
}

fn can_end_title(draft: Prose, end: Int) -> Bool {
  not draft.gap_before(end).is_blank() or is_figure(draft, end)
}

// A year, a page, or what begins one.
fn is_figure(draft: Prose, at: Int) -> Bool {
  key = draft.words.get(at)?.key else return false
  is_page_number(key) or is_page_label(key) or key is "n" | "d" | "para"
}

// The words among these that begin a parenthesis, or one of its parts.
pub fn citation_starts(draft: Prose, within: Span) -> List<Int> {
  var starts = List<Int>()
  for at in within.start..within.end {
    gap = draft.gap_before(at)
    if gap.has('(') or gap.has(';') and is_in_parentheses(draft, at) { starts.push(at) }
  }

  starts
}

// The reading's title, as in (Lee, “Reefs” 4) or (“Reefs” 4), in the citation that begins here.
pub fn cited_title(draft: Prose, start: Int, source: Source) -> Title? {
  var depth = 1
  for at in start..draft.words.size {
    gap = draft.gap_before(at)
    if at > start { depth += gap.count("(") - gap.count(")") }
    if depth <= 0 { break }
    if source.title.title_at(draft, at) is some(found) {
      title = Title { ..found, lead: Span { start, end: at } }
      if is_cited(draft, title, source) { return title }
    }

    if not may_lead(draft, at, source) { break }
  }

  none
}

fn may_lead(draft: Prose, at: Int, source: Source) -> Bool {
  source.byline.has_part(draft, at) or is_signal(draft.words[at].key) or is_figure(draft, at)
}

// Without its marks, a title has to be more than a name or a number. Without a name, it has to
// fill its brackets or have a page.
fn is_cited(draft: Prose, title: Title, source: Source) -> Bool {
  words = title.words
  is_marked_off = is_marked(draft, words)
  if not can_end_title(draft, words.end)
      or not is_in_parentheses(draft, words.end - 1)
      or not is_marked_off and every at in words.start..words.end { may_lead(draft, at, source) } {
    return false
  }

  after = draft.gap_before(words.end)
  is_last = after.has(')') or after.has(';')
  source.byline.is_named(draft, title.lead)
    or if is_last { is_marked_off } else { is_figure(draft, words.end) }
}

// The reading's title in a sentence, as in: In “Reefs”, Lee says. It may lack its subtitle. If it
// `may_be_bare`, a capital in the middle of a sentence will do in place of the marks.
pub fn titles_in_prose(
  draft: Prose,
  within: Span,
  source: Source,
  may_be_bare: Bool = false,
) -> List<Title> {
  typed = source.title.spellings.first() else return []
  main = Phrase(typed.text.cut(':').0)
  var found = List<Title>()
  for start in within.start..within.end {
    if draft.words[start].key != typed.words[0].key { continue }
    if not draft.is_capitalized(start) and typed.is_capitalized(0) { continue }
    words = source.title.whole_at(draft, start) else main.whole_at(draft, start) else continue
    is_bare = may_be_bare and start > 0 and draft.gap_before(start) is " " | ", "
    if (is_bare or is_marked(draft, words)) and not is_in_parentheses(draft, words.end - 1) {
      found.push(Title { words, length: :whole, lead: Span { start, end: start } })
    }
  }

  found
}
