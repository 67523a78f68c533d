// Decides which readings a draft gives the credit for a quotation.
import ../matching/vocabulary { is_grammar }
import ../text/citations { Citation, citations_in, no_date, years_cited, years_from }
import ../text/prose { Prose }
import ../text/quote_marks { is_block_line }
import ../text/sentences { finishes_line, is_abbreviation, sentence_with }
import ../text/span { Span }
import ./sources { Reading, Source }
import ./styles { Form }

// The sources whose authors the quotation's own sentence names. If it names none, the credit goes
// to those named earlier in the paragraph, as in: Lee disagrees. She writes, "…" (p. 4).
// But a sentence that cites someone else by name and year has put the words down to them, and a
// name that's cited with the year of its author's other reading has put them down to that.
pub fn credited_sources(
  draft: Prose,
  quoted: Span,
  sentences: [Span],
  sources: [Source],
) -> List<Int> {
  sentence = sentence_with(quoted.start, sentences)
  named = named_sources(draft, sentence, quoted, sources)
  if not named.is_empty() {
    return named.filter(position => {
      not cites_other_reading(draft, sentence, quoted, sources[position], sources)
    })
  }

  around = Span {
    start: lead_up_start(draft, sentence, sentences),
    end: signature_end(draft, quoted, sentence),
  }

  cited = citations_in(draft, sentence).filter(citation => {
    citation.has_name_and_year(draft) and not citation.name.overlaps(quoted)
  })

  named_sources(draft, around, quoted, sources).filter(position => {
    source = sources[position]
    cited.all(citation => cites_title(draft, citation, source.reading))
      and not cites_other_reading(draft, around, quoted, source, sources)
  })
}

// Whether the words `within` cite the author with the year of another of her readings, and not
// with this one's.
pub fn cites_other_reading(
  draft: Prose,
  within: Span,
  quoted: Span,
  source: Source,
  sources: [Source],
) -> Bool {
  reading = source.reading
  var cites_other = false
  for (name, year) in author_years(draft, within, quoted, source) {
    own = year_fit(year, reading)
    has_better = sources.any(other => {
      year_fit(year, other.reading) > own and other.byline.is_named(draft, name)
    })

    if own > 0 and not has_better { return false }
    cites_other = cites_other or has_better
  }

  cites_other and not has_year_as_entered(draft, within, source)
}

// Quote it writes the year as it was entered, which may be "in press". It used to write the author
// that way too.
pub fn has_year_as_entered(draft: Prose, within: Span, source: Source) -> Bool {
  form = Form(source, :apa)
  text = draft.excerpt(within) + draft.gap_before(within.end)
  openings = [
    "({form.names}, ",
    "; {form.names}, ",
    "{form.subject} (",
    "({source.reading.author}, ",
  ]
  openings.any(opening => {
    text.contains("{opening}{form.year})") or text.contains("{opening}{form.year},")
  })
}

// Each year that the author is cited with, and where her name is. A year that has no name is hers
// if it comes straight after the quotation.
pub fn author_years(
  draft: Prose,
  within: Span,
  quoted: Span,
  source: Source,
) -> List<(Span, Text)> {
  is_cited = draft.gap_before(quoted.end).ends_with("(")
  source.byline.places(draft, within, except: quoted).flat_map(name => {
    var years = years_cited(draft, name.end - 1)
    if is_cited { years += years_from(draft, quoted.end) }
    years.map(year => (name, year))
  })
}

// "2020b" fits a reading of 2020b best, one of 2020 less well, and one of 2019 not at all.
pub fn year_fit(cited: Str, reading: Reading) -> Int {
  if cited == no_date {
    return if reading.year.is_empty() or reading.year.starts_with("n.d") { 2 } else { 0 }
  }

  years = Prose(reading.year).words.map(word => word.key)
  if years.has(cited) { return 2 }
  if years.any(year => year.starts_with(cited[..4])) { 1 } else { 0 }
}

// Where a sentence's paragraph begins. If it begins with this sentence, the end of the paragraph
// before may introduce it, and then that one counts too.
fn lead_up_start(draft: Prose, sentence: Span, sentences: [Span]) -> Int {
  gap = draft.punctuation_before(sentence.start)
  ending = gap.cut('\n').0
  is_introduced = ending.has(':') or ending.has(',')
  limit = if is_introduced { sentence.start - 1 } else { sentence.start }
  sentences.last_where(earlier => earlier.end <= limit and ends_paragraph(draft, earlier))?.end
    else 0
}

// A block belongs to the paragraph directly above it.
fn ends_paragraph(draft: Prose, sentence: Span) -> Bool {
  (_, some(margin)) = draft.gap_before(sentence.end).cut_last('\n') else return false
  draft.follows_blank_line(sentence.end)
    or finishes_line(draft, sentence) and not is_block_line(margin)
}

// The name may come straight after the quotation's own full stop, as in: "Why?" Dr. Lee asks.
fn signature_end(draft: Prose, quoted: Span, sentence: Span) -> Int {
  start = quoted.end
  if start == draft.words.size { return start }
  gap = draft.gap_before(start)
  is_set_off = draft.follows_dash(start) or gap.ends_with("(")
  if draft.follows_blank_line(start) and not is_set_off { return start }

  // After a plain full stop, a second word is too likely to be in something like "Unlike Lee".
  if not is_set_off and not gap.has('?') and not gap.has('!') {
    is_next_paragraph = sentence.end == start and finishes_line(draft, sentence)
    return if is_next_paragraph and not is_signature_line(draft, start) { start } else { start + 1 }
  }

  var end = start + 1
  while end < draft.words.size and continues_name(draft, end) { end += 1 }
  end
}

// The line has a name, and perhaps a title, a year or a page, but isn't a sentence.
fn is_signature_line(draft: Prose, start: Int) -> Bool {
  line = Prose(draft.text[draft.words[start].start..].cut('\n').0)
  every at, word in line.words {
    line.is_capitalized(at)
      or is_grammar(word.key)
      or word.key[0].is_digit()
      or word.key is "et" | "al" | "p" | "pp"
  }
}

fn continues_name(draft: Prose, at: Int) -> Bool {
  gap = draft.gap_before(at)
  (gap is " " | " & " or gap is "." | ". " and is_abbreviation(draft, at - 1))
    and (draft.is_capitalized(at) or draft.words[at].key == "and")
}

// A title may be cut short, and lose its article, as in "(Night Shift, 2021)".
pub fn cites_title(draft: Prose, citation: Citation, reading: Reading) -> Bool {
  var title = Prose(reading.title).words.map(word => word.key)
  if title.first() is some("a" | "an" | "the") { title.remove(0) }
  before = draft.words[..citation.name.end].last_items(title.size).map(word => word.key)
  any size in 1..=title.size { before.ends_with(title[..size]) }
}

fn named_sources(draft: Prose, within: Span, except: Span, sources: [Source]) -> List<Int> {
  var named = List<Int>()
  for position, source in sources {
    if source.byline.is_named(draft, within, except: except) { named.push(position) }
  }

  named
}
