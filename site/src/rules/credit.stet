// Decides which readings a draft gives the credit for a quotation.
import ../matching/vocabulary { is_grammar }
import ../text/citations { Citation, citations_in, is_year, no_date, years_cited, years_from }
import ../text/prose { Prose }
import ../text/quote_marks { is_block_line }
import ../text/sentences { finishes_line, is_abbreviation, sentence_with }
import ../text/span { Span }
import ./sources { Reading, Source }

// The sources whose authors the quotation's own sentence names. If it names none, the credit goes
// to those named earlier in the paragraph, as in: Lee disagrees. She writes, "…" (p. 4).
// But a sentence that cites someone else by name and year has put the words down to them, and a
// name that's cited with the year of its author's other reading has put them down to that.
pub fn credited_sources(
  draft: Prose,
  quoted: Span,
  sentences: [Span],
  sources: [Source],
) -> List<Int> {
  sentence = sentence_with(quoted.start, sentences)
  named = named_sources(draft, sentence, quoted, sources)
  if not named.is_empty() {
    return named.filter(position => {
      not cites_other_reading(draft, sentence, quoted, sources[position].reading, sources)
    })
  }

  around = Span {
    start: lead_up_start(draft, sentence, sentences),
    end: signature_end(draft, quoted, sentence),
  }

  cited = citations_in(draft, sentence).filter(citation => {
    citation.has_name_and_year(draft) and not citation.name.overlaps(quoted)
  })

  named_sources(draft, around, quoted, sources).filter(position => {
    reading = sources[position].reading
    cited.all(citation => cites_title(draft, citation, reading))
      and not cites_other_reading(draft, around, quoted, reading, sources)
  })
}

// Whether the words `within` cite the author with the year of another of her readings, and not
// with this one's.
pub fn cites_other_reading(
  draft: Prose,
  within: Span,
  quoted: Span,
  reading: Reading,
  sources: [Source],
) -> Bool {
  var cites_other = false
  for (name, year) in author_years(draft, within, quoted, reading.author) {
    own = year_fit(year, reading)
    has_better = sources.any(source => {
      year_fit(year, source.reading) > own
        and names_author(draft, Span { start: name, end: name + 1 }, quoted, source.reading.author)
    })

    if own > 0 and not has_better { return false }
    cites_other = cites_other or has_better
  }

  // Quote it writes the author and the year as they were entered, which may be "in press".
  as_entered = "({reading.author}, {if reading.year.is_empty() { no_date } else { reading.year }}"
  text = draft.excerpt(within) + draft.gap_before(within.end)
  cites_other and not text.contains("{as_entered})") and not text.contains("{as_entered},")
}

// Each year that the author is cited with, and where her name is. A year that has no name is hers
// if it comes straight after the quotation.
pub fn author_years(draft: Prose, within: Span, quoted: Span, author: Str) -> List<(Int, Text)> {
  is_cited = draft.gap_before(quoted.end).ends_with("(")
  name_places(draft, within, quoted, author).flat_map(name => {
    var years = years_cited(draft, name)
    if is_cited { years += years_from(draft, quoted.end) }
    years.map(year => (name, year))
  })
}

// "2020b" fits a reading of 2020b best, one of 2020 less well, and one of 2019 not at all.
fn year_fit(cited: Str, reading: Reading) -> Int {
  if cited == no_date {
    return if reading.year.is_empty() or reading.year.starts_with("n.d") { 2 } else { 0 }
  }

  years = Prose(reading.year).words.map(word => word.key)
  if years.has(cited) { return 2 }
  if years.any(year => year.starts_with(cited[..4])) { 1 } else { 0 }
}

// Where a sentence's paragraph begins. If it begins with this sentence, the end of the paragraph
// before may introduce it, and then that one counts too.
fn lead_up_start(draft: Prose, sentence: Span, sentences: [Span]) -> Int {
  gap = draft.punctuation_before(sentence.start)
  ending = gap.cut('\n').0
  is_introduced = ending.has(':') or ending.has(',')
  limit = if is_introduced { sentence.start - 1 } else { sentence.start }
  sentences.last_where(earlier => earlier.end <= limit and ends_paragraph(draft, earlier))?.end
    else 0
}

// A block belongs to the paragraph directly above it.
fn ends_paragraph(draft: Prose, sentence: Span) -> Bool {
  (_, some(margin)) = draft.gap_before(sentence.end).cut_last('\n') else return false
  draft.follows_blank_line(sentence.end)
    or finishes_line(draft, sentence) and not is_block_line(margin)
}

// The name may come straight after the quotation's own full stop, as in: "Why?" Dr. Lee asks.
fn signature_end(draft: Prose, quoted: Span, sentence: Span) -> Int {
  start = quoted.end
  if start == draft.words.size { return start }
  gap = draft.gap_before(start)
  is_set_off = draft.follows_dash(start) or gap.ends_with("(")
  if draft.follows_blank_line(start) and not is_set_off { return start }

  // After a plain full stop, a second word is too likely to be in something like "Unlike Lee".
  if not is_set_off and not gap.has('?') and not gap.has('!') {
    is_next_paragraph = sentence.end == start and finishes_line(draft, sentence)
    return if is_next_paragraph and not is_signature_line(draft, start) { start } else { start + 1 }
  }

  var end = start + 1
  while end < draft.words.size and continues_name(draft, end) { end += 1 }
  end
}

// The line has a name, and perhaps a title, a year or a page, but isn't a sentence.
fn is_signature_line(draft: Prose, start: Int) -> Bool {
  line = Prose(draft.text[draft.words[start].start..].cut('\n').0)
  every at, word in line.words {
    line.is_capitalized(at)
      or is_grammar(word.key)
      or word.key[0].is_digit()
      or word.key is "et" | "al" | "p" | "pp"
  }
}

fn continues_name(draft: Prose, at: Int) -> Bool {
  gap = draft.gap_before(at)
  (gap is " " | " & " or gap is "." | ". " and is_abbreviation(draft, at - 1))
    and (draft.is_capitalized(at) or draft.words[at].key == "and")
}

// A title may be cut short, and lose its article, as in "(Night Shift, 2021)".
pub fn cites_title(draft: Prose, citation: Citation, reading: Reading) -> Bool {
  var title = Prose(reading.title).words.map(word => word.key)
  if title.first() is some("a" | "an" | "the") { title.remove(0) }
  before = draft.words[..citation.name.end].last_items(title.size).map(word => word.key)
  any size in 1..=title.size { before.ends_with(title[..size]) }
}

fn named_sources(draft: Prose, within: Span, except: Span, sources: [Source]) -> List<Int> {
  var named = List<Int>()
  for position, source in sources {
    if names_author(draft, within, except, source.reading.author) { named.push(position) }
  }

  named
}

pub fn names_author(draft: Prose, within: Span, except: Span, author: Str) -> Bool {
  not name_places(draft, within, except, author).is_empty()
}

fn name_places(draft: Prose, within: Span, except: Span, author: Str) -> List<Int> {
  names = Prose(author)
  var places = List<Int>()
  for surname in surnames(names) {
    for at in within.start..within.end {
      if not except.has(at) and is_name(draft, at, names, surname) { places.push(at) }
    }
  }

  places
}

// "young people" doesn't credit someone called Young, but "(young, 2020)" does.
fn is_name(draft: Prose, at: Int, names: Prose, surname: Int) -> Bool {
  if draft.words[at].key.trim_suffix("'s") != names.words[surname].key.trim_suffix("'s") {
    return false
  }

  draft.is_capitalized(at)
    or not names.is_capitalized(surname)
    or draft.gap_before(at).ends_with("(")
}

// The last word of each name in "Dr. Amara N. Okafor Jr. & Lee, J. et al.", leaving out initials.
fn surnames(names: Prose) -> List<Int> {
  var found = List<Int>(), is_in_name = false
  for at, word in names.words {
    follows_initial = at > 0 and names.words[at - 1].key.size == 1
    gap = names.gap_before(at)
    if word.key == "and" or not (gap.is_blank() or follows_initial and gap.trim() == ".") {
      is_in_name = false
    }

    if word.key.size == 1 or is_beside_name(word.key) { continue }

    // Either word may be the surname in "Lee JK" and "Wei LI".
    is_unclear = word.key.size <= 3 and names.spelling(at) == word.key.upper_ascii()
    if is_in_name and not is_unclear { _ = found.pop() }
    found.push(at)
    is_in_name = true
  }

  // An author such as "X" has nothing but an initial to go by.
  if found.is_empty() and not names.words.is_empty() { found.push(names.words.size - 1) }
  found
}

fn is_beside_name(key: Str) -> Bool {
  is_year(key)
    or key is "and" | "et" | "al" | "colleagues" | "others" | "ed" | "eds"
    or key is "dr" | "prof" | "mr" | "mrs" | "ms" | "jr" | "sr" | "ii" | "iii" | "iv" | "phd" | "md"
}
