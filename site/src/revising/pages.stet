// Finds the page that a sentence already cites for the reading that it borrows from.
import ../rules/credit { cites_title, names_author }
import ../rules/sources { Reading, Source }
import ../text/citations { Citation, citations_in }
import ../text/prose { Prose }
import ../text/span { Span }
import ./quoting { Target }

// Of several, it's the first from `borrowed` on, or else the last one before.
pub fn page_citation(target: Target, borrowed: Span, sources: [Source]) -> Citation? {
  sentence = target.review.sentence_at(borrowed.start)
  found = citations_in(target.review.draft, sentence).filter(cited => {
    cited.page.size() > 0 and is_for_reading(cited, target, borrowed, sources)
  })

  found.first_where(cited => cited.page.start >= borrowed.start) else found.last()
}

fn is_for_reading(cited: Citation, target: Target, borrowed: Span, sources: [Source]) -> Bool {
  (review, reading) = (target.review, target.source.reading)
  draft = review.draft

  // The reading may have citations of its own among the words that were taken from it.
  if review.categories[cited.page.start] is :quoted | :copied { return false }
  if has_other_year(draft, cited, reading) { return false }
  if cited.name.size() > 0 {
    return names(draft, cited.name, reading) or cites_title(draft, cited, reading)
  }

  // A page with no name goes with the quotation that it follows, or else with the last name.
  for quotation in review.quotations {
    if quotation.span.end != cited.span.start or quotation.span.overlaps(borrowed) { continue }
    return match quotation.standing {
      :credited(passage) | :uncredited(passage) => passage.source == target.warning.passage.source
      :not_found => false
    }
  }

  sentence = review.sentence_at(borrowed.start)
  dated = citations_in(draft, sentence).filter(other => other.has_name_and_year(draft))
  for at in reverse sentence.start..cited.span.start {
    if dated.first_where(other => other.name.has(at)) is some(named) {
      return names(draft, named.name, reading) or cites_title(draft, named, reading)
    }

    word = Span { start: at, end: at + 1 }
    if names(draft, word, reading) { return true }
    if sources.any(source => names(draft, word, source.reading)) { return false }
  }

  true
}

fn has_other_year(draft: Prose, cited: Citation, reading: Reading) -> Bool {
  cited.year.size() > 0
    and not reading.year.is_empty()
    and not reading.year.contains(draft.excerpt(cited.year).first_chars(4))
}

fn names(draft: Prose, words: Span, reading: Reading) -> Bool {
  names_author(draft, words, Span { start: 0, end: 0 }, reading.author)
}

// Whether the page may be that of a quotation besides the `borrowed` words, and so has to stay.
pub fn serves_other_quotation(cited: Citation, target: Target, borrowed: Span) -> Bool {
  reach = if cited.page.start >= borrowed.end {
    Span { start: borrowed.end, end: cited.page.start }
  } else {
    target.review.sentence_at(borrowed.start)
  }

  any at in reach.start..reach.end {
    target.review.categories[at] == :quoted and not borrowed.has(at)
  }
}
