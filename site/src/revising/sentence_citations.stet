// Finds what a sentence already cites for the reading that it borrows from.
import ../rules/clues { Clue, cited_titles, named_sources, years_for }
import ../rules/credit { cites_title, has_year_as_entered }
import ../rules/sources { Source }
import ../rules/styles { Form }
import ../rules/titles { citation_starts, cited_title, titles_in_prose }
import ../rules/years { contradicts_year, has_year_to_keep, year_fit }
import ../text/citations { Citation, citations_in, years_from }
import ../text/span { Span }
import ./target { Target }

// A sentence's citations, whatever the readings' names and titles look like.
pub fn citations_of(
  target: Target,
  sentence: Span,
  sources: [Source],
  has_plain_pages: Bool = false,
) -> List<Citation> {
  draft = target.review.draft
  names = sources.flat_map(source => {
    source.byline.places(draft, sentence).map(place => source.byline.naming(draft, place).words)
  })

  titles = citation_starts(draft, sentence).flat_map(start => {
    sources.filter_map(source => cited_title(draft, start, source)?.words)
  })

  citations_in(draft, sentence, names: names + titles, has_plain_pages: has_plain_pages)
    .map(cited => if has_long_page(cited, target, sources) {
      Citation {
        ..cited,
        year: Span { ..cited.year, end: cited.year.start },
        page: cited.year.joined(cited.page),
      }
    } else {
      cited
    })
}

// The number in MLA's "(Lee 1234)" is a page, unless it's a reading's year.
fn has_long_page(cited: Citation, target: Target, sources: [Source]) -> Bool {
  (draft, at) = (target.review.draft, cited.year.start)
  cited.year.size() == 1
    and (target.style == :mla or draft.is_label(at - 1))
    and (cited.name.size() == 0 or cited.has_name_inside(draft))
    and not draft.text[draft.gap_start(at)..draft.words[cited.span.end - 1].end].has(',')
    and sources.all(source => year_fit(draft.words[at].key, source.reading) == :other_year)
}

// Those in the sentence that has the `borrowed` words. In MLA a number alone is a page, if it comes
// straight after them or ends the sentence.
pub fn citations_around(target: Target, borrowed: Span, sources: [Source]) -> List<Citation> {
  sentence = target.review.sentence_at(borrowed.start)
  usual = citations_of(target, sentence, sources)
  citations_of(target, sentence, sources, has_plain_pages: target.style == :mla).filter(cited => {
    usual.has(cited) or cited.span.start == borrowed.end or cited.span.end == sentence.end
  })
}

// The sentence's citation of the reading. Of several that have a page, it's the first from
// `borrowed` on, or else the last one before. Failing those, it's one straight after the words.
pub fn citation_to_reuse(target: Target, borrowed: Span, sources: [Source]) -> Citation? {
  own = citations_around(target, borrowed, sources)
    .filter(cited => is_for_reading(cited, target, borrowed, sources))
  paged = own.filter(cited => cited.page.size() > 0)
  paged.first_where(cited => cited.page.start >= borrowed.start)
    else paged.last()
    else own.first_where(cited => {
      cited.span.start == borrowed.end and is_only_ours(cited, target)
    })
}

// Whether the citation has a name, a title or just a year between its brackets, and nothing that
// isn't the reading's.
pub fn is_only_ours(cited: Citation, target: Target) -> Bool {
  (draft, source) = (target.review.draft, target.source)
  if cited.span == cited.year { return not has_year_to_keep(cited, draft, source.reading) }
  title = cited_title(draft, cited.span.start, source)
  name = source.byline.places(draft, cited.name).first()
  cited.has_name_inside(draft)
    and not has_year_to_keep(cited, draft, source.reading)
    and (title?.words.end == cited.name.end
      or name is some(place) and source.byline.naming(draft, place).words.covers(cited.name))
}

// Whether the sentence has all that the form's citation would, apart from the page.
pub fn gives_the_rest(target: Target, form: Form, quoted: Span, sources: [Source]) -> Bool {
  (draft, source) = (target.review.draft, target.source)
  sentence = target.review.sentence_at(quoted.start)
  names = source.byline.places(draft, sentence, except: quoted).filter(name => {
    source.byline.naming(draft, name).has_all
      and not source.byline.is_outdone(draft, name, sources)
      and not draft.is_label(name.start)
  })

  if names.is_empty() { return false }
  if form.style == :apa {
    years = names.flat_map(name => years_for(draft, name, quoted))
    return years.any(year => year_fit(year, source.reading) == :exact)
      or has_year_as_entered(draft, sentence, source)
  }

  titles = citation_starts(draft, sentence).filter_map(start => cited_title(draft, start, source))
    + titles_in_prose(draft, sentence, source)
  form.title.is_empty() or titles.any(title => not title.words.overlaps(quoted))
}

// Whether the citation has the year or the title of another reading by the author.
pub fn is_for_other_reading(cited: Citation, target: Target, sources: [Source]) -> Bool {
  (draft, source) = (target.review.draft, target.source)
  sentence = target.review.sentence_at(cited.span.start)
  name = source.byline.places(draft, cited.name).first()
    else source.byline.places(draft, Span { start: 0, end: sentence.end }).last()
    else return false
  rivals = named_sources(draft, name, sources)
  title = cited_titles(draft, cited.span, rivals, sources).first()
  years = if cited.year.size() > 0 { years_from(draft, cited.year.start) } else { [] }
  is_nameless = cited.name.size() == 0 or title?.words.start == cited.name.start
  if not cited.name.overlaps(name) and not is_nameless or years.size > 1 { return false }

  clue = Clue { year: years.first() else "", title: title?.words.start }
  own = clue.fit(draft, source)
  rivals.any(rival => {
    theirs = clue.fit(draft, sources[rival])
    theirs.year > own.year or theirs.title > own.title
  })
}

fn is_for_reading(cited: Citation, target: Target, borrowed: Span, sources: [Source]) -> Bool {
  (review, reading, byline) = (target.review, target.source.reading, target.source.byline)
  draft = review.draft

  // The reading may have citations of its own among the words that were taken from it.
  last = cited.span.end - 1
  if review.categories[last] is :quoted | :copied
      or borrowed.overlaps(cited.span) and target.is_readings_attribution(last) {
    return false
  }

  if contradicts_year(cited, draft, reading) or is_for_other_reading(cited, target, sources) {
    return false
  }

  if cited.name.size() > 0 {
    return byline.places(draft, cited.name)
        .any(place => not byline.is_outdone(draft, place, sources))
      or cites_title(draft, cited, reading)
      or cited_title(draft, cited.span.start, target.source) is not none
  }

  // A page with no name goes with the quotation that it follows, or else with the last name.
  for quotation in review.quotations {
    if quotation.span.end != cited.span.start or quotation.span.overlaps(borrowed) { continue }
    return match quotation.standing {
      :credited(passage) | :uncredited(passage) => passage.source == target.warning.passage.source
      :not_found => false
    }
  }

  sentence = review.sentence_at(borrowed.start)
  dated = citations_in(draft, sentence).filter(other => other.has_name_and_year(draft))
  for at in reverse sentence.start..cited.span.start {
    if dated.first_where(other => other.name.has(at)) is some(named) {
      return byline.is_named(draft, named.name) or cites_title(draft, named, reading)
    }

    word = Span { start: at, end: at + 1 }
    if byline.is_named(draft, word) { return true }
    if sources.any(source => source.byline.is_named(draft, word)) { return false }
  }

  true
}

// Whether the page may be that of a quotation besides the `borrowed` words, and so has to stay.
pub fn serves_other_quotation(cited: Citation, target: Target, borrowed: Span) -> Bool {
  reach = if cited.page.start >= borrowed.end {
    Span { start: borrowed.end, end: cited.page.start }
  } else {
    target.review.sentence_at(borrowed.start)
  }

  any at in reach.start..reach.end {
    target.review.categories[at] == :quoted and not borrowed.has(at)
  }
}
