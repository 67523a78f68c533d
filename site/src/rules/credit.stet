// Decides which readings a draft gives the credit for a quotation.
import ../matching/vocabulary { is_grammar }
import ../text/abbreviations { is_abbreviation }
import ../text/citations { Citation, citations_in }
import ../text/full_stops { finishes_line }
import ../text/prose { Prose }
import ../text/quote_marks { is_block_line }
import ../text/sentences { sentence_with }
import ../text/span { Span }
import ./clues { Clue, Fit, cited_titles, clues_for, named_sources }
import ./sources { Reading, Source }
import ./styles { Form }
import ./titles { Title, titles_in_prose }

// The sources whose authors the quotation's own sentence names. If it names none, the credit goes
// to those named earlier in the paragraph, as in: Lee disagrees. She writes, "…" (p. 4).
// But a sentence that cites someone else by name and year has put the words down to them, and a
// name that's cited with the year or title of its author's other reading has put them down to that.
pub fn credited_sources(
  draft: Prose,
  quoted: Span,
  sentences: [Span],
  sources: [Source],
) -> List<Int> {
  sentence = sentence_with(quoted.start, sentences)
  named = named_sources(draft, sentence, sources, except: quoted)
  if not named.is_empty() {
    return rightly_cited(draft, sentence, quoted, named, sources)
  }

  around = Span {
    start: lead_up_start(draft, sentence, sentences),
    end: signature_end(draft, quoted, sentence),
  }

  cited = citations_in(draft, sentence).filter(citation => {
    citation.has_name_and_year(draft) and not citation.name.overlaps(quoted)
  })

  named_around = named_sources(draft, around, sources, except: quoted).filter(position => {
    cited.all(citation => cites_title(draft, citation, sources[position].reading))
  })

  rightly_cited(draft, around, quoted, named_around, sources)
}

// Two readings may both have the words, so the one that's likeliest to be meant comes first.
fn rightly_cited(
  draft: Prose,
  within: Span,
  quoted: Span,
  named: [Int],
  sources: [Source],
) -> List<Int> {
  credited = named.filter(position => {
    miscited_by(draft, within, quoted, sources[position], sources) is none
  })

  if credited.size < 2 { return credited }
  titles = cited_titles(draft, within, credited, sources)
  ranks = Map.of(credited, position => {
    byline = sources[position].byline
    meant = byline.places(draft, within, except: quoted).filter(name => {
      rivals = named_sources(draft, name, sources)
      clues_for(draft, name, titles, quoted)
        .any(clue => clue.best(draft, name, rivals, sources).has(position))
    })

    is_next = meant.any(name => byline.naming(draft, name).words.start == quoted.end)
    (position, if is_next { 0 } else if not meant.is_empty() { 1 } else { 2 })
  })

  credited.sorted_by(position => ranks.get(position) else panic("each has a rank"))
}

pub type Detail = year | title

// What the words `within` cite the author with that's another of her readings', if they don't cite
// this one too.
pub fn miscited_by(
  draft: Prose,
  within: Span,
  quoted: Span,
  source: Source,
  sources: [Source],
) -> Detail? {
  var wrong: Detail? = none
  for name in source.byline.places(draft, within, except: quoted) {
    rivals = named_sources(draft, name, sources)
    titles = titles_around(draft, within, quoted, rivals, sources)
    retitled = rivals.filter(rival => {
      titles.any(title => {
        start = title.words.start
        sources[rival].title.fit(draft, start) > source.title.fit(draft, start)
      })
    })

    // A title needs no name beside it, since it says by itself which reading it is.
    nameless = titles.filter(title => title.lead.size() == 0)
    for clue in clues_for(draft, name, titles, quoted)
        + nameless.map(title => Clue { title: title.words.start }) {
      own = clue.fit(draft, source)
      theirs = rivals.map(rival => clue.fit(draft, sources[rival]))
      if theirs.any(fit => fit.year > own.year) {
        wrong = :year
      } else if theirs.any(fit => fit.title > own.title) {
        wrong = :title
      } else if own != (Fit { year: 0, title: 0 })
          and not retitled.any(rival => clue.fit(draft, sources[rival]) == own) {
        // A year that both readings have doesn't make up for the other's title.
        return none
      }
    }
  }

  if wrong == Detail.year and has_year_as_entered(draft, within, source) { none } else { wrong }
}

fn titles_around(
  draft: Prose,
  within: Span,
  quoted: Span,
  named: [Int],
  sources: [Source],
) -> List<Title> {
  reach = Span { ..within, end: min(max(within.end, quoted.end + 1), draft.words.size) }
  titles = cited_titles(draft, reach, named, sources)
    + named.flat_map(position => titles_in_prose(draft, within, sources[position]))
  titles.filter(title => not title.words.overlaps(quoted))
}

// Quote it writes the year as it was entered, which may be "in press". It used to write the author
// that way too.
pub fn has_year_as_entered(draft: Prose, within: Span, source: Source) -> Bool {
  form = Form(source, [], :apa)
  text = draft.excerpt(within) + draft.gap_before(within.end)
  openings = [
    "({form.names}, ",
    "; {form.names}, ",
    "{form.subject} (",
    "({source.reading.author}, ",
  ]
  openings.any(opening => {
    text.contains("{opening}{form.year})") or text.contains("{opening}{form.year},")
  })
}

// Where a sentence's paragraph begins. If it begins with this sentence, the end of the paragraph
// before may introduce it, and then that one counts too.
fn lead_up_start(draft: Prose, sentence: Span, sentences: [Span]) -> Int {
  limit = if is_introduced(draft, sentence) { sentence.start - 1 } else { sentence.start }
  sentences.last_where(earlier => earlier.end <= limit and ends_paragraph(draft, earlier))?.end
    else 0
}

pub fn is_introduced(draft: Prose, sentence: Span) -> Bool {
  gap = draft.punctuation_before(sentence.start)
  ending = gap.cut('\n').0
  ending.has(':') or ending.has(',')
}

// A block belongs to the paragraph directly above it.
fn ends_paragraph(draft: Prose, sentence: Span) -> Bool {
  (_, some(margin)) = draft.gap_before(sentence.end).cut_last('\n') else return false
  draft.follows_blank_line(sentence.end)
    or finishes_line(draft, sentence) and not is_block_line(margin)
}

// The name may come straight after the quotation's own full stop, as in: "Why?" Dr. Lee asks.
fn signature_end(draft: Prose, quoted: Span, sentence: Span) -> Int {
  start = quoted.end
  if start == draft.words.size { return start }
  gap = draft.gap_before(start)
  is_set_off = draft.follows_dash(start) or gap.ends_with("(")
  if draft.follows_blank_line(start) and not is_set_off { return start }

  // After a plain full stop, a second word is too likely to be in something like "Unlike Lee".
  if not is_set_off and not gap.has('?') and not gap.has('!') {
    is_next_paragraph = sentence.end == start and finishes_line(draft, sentence)
    return if is_next_paragraph and not is_signature_line(draft, start) { start } else { start + 1 }
  }

  var end = start + 1
  while end < draft.words.size and continues_name(draft, end) { end += 1 }
  end
}

// The line has a name, and perhaps a title, a year or a page, but isn't a sentence.
fn is_signature_line(draft: Prose, start: Int) -> Bool {
  line = Prose(draft.text[draft.words[start].start..].cut('\n').0)
  every at, word in line.words {
    line.is_capitalized(at)
      or is_grammar(word.key)
      or word.key[0].is_digit()
      or word.key is "et" | "al" | "p" | "pp"
  }
}

fn continues_name(draft: Prose, at: Int) -> Bool {
  gap = draft.gap_before(at)
  (gap is " " | " & " or gap is "." | ". " and is_abbreviation(draft, at - 1))
    and (draft.is_capitalized(at) or draft.words[at].key == "and")
}

// A title may be cut short, and lose its article, as in "(Night Shift, 2021)".
pub fn cites_title(draft: Prose, citation: Citation, reading: Reading) -> Bool {
  var title = Prose(reading.title).words.map(word => word.key)
  if title.first() is some("a" | "an" | "the") { title.remove(0) }
  before = draft.words[..citation.name.end].last_items(title.size).map(word => word.key)
  any size in 1..=title.size { before.ends_with(title[..size]) }
}
