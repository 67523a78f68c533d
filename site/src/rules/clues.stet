// Works out which of an author's readings a citation means, by its year, title and co-authors.
import ../text/citations { years_cited, years_from }
import ../text/prose { Prose }
import ../text/span { Span }
import ./sources { Source }
import ./titles { Title, citation_starts, cited_title }
import ./years { year_fit }

// What one citation gives. `title` is the word at which that begins.
pub data Clue { year: Text = "", title: Int? = none }

// Each is 0 if it doesn't fit at all, and higher the better it does.
pub data Fit { year: Int, title: Int }

pub fn Clue.fit(self, draft: Prose, source: Source) -> Fit {
  Fit {
    year: if @year.is_empty() { 0 } else { Int(year_fit(@year, source.reading)) },
    title: @title.map(start => source.title.fit(draft, start)) else 0,
  }
}

// The positions of the sources whose authors these words name.
pub fn named_sources(
  draft: Prose,
  within: Span,
  sources: [Source],
  except: Span? = none,
) -> List<Int> {
  var named = List<Int>()
  for position, source in sources {
    places = source.byline.places(draft, within)
    if places.any(place => not (except?.overlaps(place) else false)) { named.push(position) }
  }

  named
}

// The titles of the `named` sources, in the citations that begin among the words `within`.
pub fn cited_titles(draft: Prose, within: Span, named: [Int], sources: [Source]) -> List<Title> {
  citation_starts(draft, within).flat_map(start => {
    named.filter_map(position => cited_title(draft, start, sources[position]))
  })
}

// The years that go with a name. One that has no name is hers if it comes straight after the
// `quoted` words.
pub fn years_for(draft: Prose, name: Span, quoted: Span?) -> List<Text> {
  var years = years_cited(draft, name.end - 1)
  if quoted is some(words) and draft.gap_before(words.end).ends_with("(") {
    years += years_from(draft, words.end)
  }

  years
}

// There's one for each of the name's years, or just one if it has none. Like a year, one of the
// `titles` that has no name is hers if it comes straight after the `quoted` words.
pub fn clues_for(draft: Prose, name: Span, titles: [Title], quoted: Span?) -> List<Clue> {
  cited = titles.first_where(title => title.lead.overlaps(name))
    else titles.first_where(title => title.lead.size() == 0 and quoted?.end == title.words.start)
  title = cited?.words.start
  years = years_for(draft, name, quoted)
  if years.is_empty() { [Clue { title }] } else { years.map(year => Clue { year, title }) }
}

// Those of the `named` sources that fit the clue best.
pub fn Clue.fitting(self, draft: Prose, named: [Int], sources: [Source]) -> List<Int> {
  scores = Map.of(named, position => {
    fit = @fit(draft, sources[position])
    (position, fit.year + fit.title)
  })

  top = scores.values().max()
  named.filter(position => scores.get(position) == top)
}

// Of those, the ones that best fit the co-authors around the `name`.
pub fn Clue.best(self, draft: Prose, name: Span, named: [Int], sources: [Source]) -> List<Int> {
  fitting = @fitting(draft, named, sources)
  fitting.filter(ours => {
    not fitting.any(theirs => {
      theirs != ours and sources[theirs].byline.outdoes(sources[ours].byline, draft, name)
    })
  })
}
