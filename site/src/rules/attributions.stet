// Finds the words with which a draft gives credit: a reading's authors, any name that's cited with
// a year, and their years and pages. A reading may well have the same ones.
import ../text/citations {
  Citation, citations_in, ends_part, figures_after, figures_end, is_in_parentheses, is_signal,
  years_cited,
}
import ../text/prose { Prose }
import ../text/sentences { sentence_with }
import ../text/span { Span }
import ./cited_names { cited_name, is_known }
import ./sources { Source }
import ./titles { Phrase, citation_starts }

// The positions of those words. The `quoted` spans and the `sentences` are all of the draft's.
pub fn attributions_in(
  draft: Prose,
  quoted: [Span],
  sentences: [Span],
  sources: [Source],
) -> Set<Int> {
  claim every at in result {
    not quoted.any(span => span.has(at)) and not draft.is_label(at)
  }

  found = sources.flat_map(source => authors_in(draft, quoted, sentences, source))
    + sentences.flat_map(sentence => cited_in(draft, quoted, sentence, sources))
    + draft.labels
      .filter(title => is_in_parentheses(draft, title.end - 1))
      .map(title => with_figures(draft, title, sentences))

  var attributed = Set<Int>()
  for words in found {
    for at in words.start..words.end {
      if not quoted.any(span => span.has(at)) and not draft.is_label(at) { attributed.add(at) }
    }
  }

  attributed
}

// The attributions, with what else a citation has between its brackets: a title, a lone surname or
// a word such as "see". None of those hides a run by being put into it.
pub fn citing_words(
  draft: Prose,
  attributed: Set<Int>,
  quoted: [Span],
  sources: [Source],
) -> Set<Int> {
  claim every at in attributed { result.has(at) }

  var citing = copy attributed
  for start in citation_starts(draft, Span { start: 0, end: draft.words.size }) {
    words = citation_at(draft, start, attributed, sources) else continue
    if quoted.any(span => span.overlaps(words)) { continue }
    for at in words.start..words.end { citing.add(at) }
  }

  citing
}

fn citation_at(draft: Prose, start: Int, attributed: Set<Int>, sources: [Source]) -> Span? {
  for at in start..draft.words.size {
    if attributed.has(at)
        or draft.is_label(at)
        or is_known(draft, Span { start: at, end: at + 1 }, sources) {
      if ends_part(draft, at + 1) { return Span { start, end: at + 1 } }
    } else if not is_signal(draft.words[at].key) {
      break
    }
  }

  none
}

// A lone surname may be an ordinary word, unless it has a year or a page, or cites a quotation.
fn authors_in(draft: Prose, quoted: [Span], sentences: [Span], source: Source) -> List<Span> {
  source.byline.places(draft, Span { start: 0, end: draft.words.size }).filter_map(place => {
    names = source.byline.names_around(draft, place)
    words = with_figures(draft, with_typed_year(draft, names, source), sentences)
    is_plain = words != names
      or source.byline.is_unmistakable(draft, names)
      or not years_cited(draft, names.end - 1).is_empty()
      or draft.gap_before(names.start).ends_with("(") and follows_quotation(names, quoted)
    if is_plain { words } else { none }
  })
}

// It may be something like "in press".
fn with_typed_year(draft: Prose, names: Span, source: Source) -> Span {
  year = Phrase(source.reading.year).whole_at(draft, names.end) else return names
  if is_in_parentheses(draft, year.start) { names.joined(year) } else { names }
}

fn with_figures(draft: Prose, name: Span, sentences: [Span]) -> Span {
  if name.end == draft.words.size { return name }
  Span { ..name, end: figures_after(draft, name, sentence_with(name.end, sentences)) }
}

fn follows_quotation(words: Span, quoted: [Span]) -> Bool {
  quoted.any(span => span.end == words.start)
}

// Each name and year in a sentence, and each year or page that goes with an earlier name.
fn cited_in(draft: Prose, quoted: [Span], sentence: Span, sources: [Source]) -> List<Span> {
  var found = List<Span>()
  for cited in citations_in(draft, sentence, has_plain_pages: true) {
    figures = Span { start: cited.year.start, end: figures_end(draft, cited.year.start, sentence) }
    if cited.has_name_and_year(draft) {
      name = cited_name(draft, cited, sentence, sources)

      // What comes before ", & Wu" is more names, and not a lead such as "In Oslo,".
      is_last_of_list = draft.gap_before(name.start).has('&')
      found.push(name.joined(figures).joined(if is_last_of_list { cited.name } else { name }))
    } else if cited.name.size() == 0 {
      before = Span { ..sentence, end: figures.start }
      is_someones = follows_quotation(figures, quoted)
        or found.last()?.end == figures.start
        or is_lone_page(cited, draft, sentence)
          and (not found.is_empty() or is_known(draft, before, sources))
      if is_someones { found.push(figures) }
    }
  }

  found
}

// In the middle of a sentence, "(2)" is likelier to number a list.
fn is_lone_page(cited: Citation, draft: Prose, sentence: Span) -> Bool {
  cited.year.size() == 0
    and cited.page.size() > 0
    and (not draft.words[cited.page.start].key[0].is_digit() or cited.span.end == sentence.end)
}
