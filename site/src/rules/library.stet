// All the sources, and the search for the original that's closest to a sentence.
import ../matching/alignment { Link }
import ../matching/closeness { Closeness, compare }
import ../matching/index { Index }
import ../matching/vocabulary { Token, tokens_of }
import ../text/span { Span }
import ./concordance { Concordance }
import ./sources { Passage, Reading, Source }

// Text with no full stops is compared in windows of this many words, which overlap by a third.
const window_size = 72

type Candidate { passage: Passage, tokens: List<Token> }

pub type Library {
  pub readonly sources: List<Source>,
  pub readonly concordance: Concordance,
  candidates: List<Candidate>,
  index: Index,
}
  claim @concordance.is_complete(@sources)

pub fn Library.new(readings: [Reading]) -> Library {
  // The sources are the readings that were given, and nothing else.
  claim result.sources.map(source => source.reading) == readings
  claim every source in result.sources { source.prose.text == source.reading.text }

  sources = readings.map(reading => Source(reading))
  var candidates = List<Candidate>(), lookup = Index()
  for position, source in sources {
    for span in source.sentences.flat_map(windows) {
      tokens = tokens_of(source.prose.words[span.start..span.end])
      lookup.add(tokens)
      candidates.push(Candidate { passage: Passage { source: position, span }, tokens })
    }
  }

  Library { concordance: Concordance(sources), sources, candidates, index: lookup }
}

// The links count words from the start of the sentence, and from the start of the source.
pub data Original { passage: Passage, closeness: Closeness }

// A sentence may be stitched together from several originals, so this takes the closest and then
// looks again with the words that are left. Only the words that are `comparable` get a link.
pub fn Library.originals(self, sentence: [Token], comparable: [Bool]) -> List<Original> {
  var found = List<Original>(), free: List<Bool> = copy comparable
  for window in windows(Span { start: 0, end: sentence.size }) {
    while @closest(sentence, window, free) is some(original) {
      for link in original.closeness.links { free[link.draft] = false }
      found.push(original)
    }
  }

  found
}

fn Library.closest(self, sentence: [Token], window: Span, free: [Bool]) -> Original? {
  tokens = sentence[window.start..window.end]
  is_free = free[window.start..window.end]
  var originals = List<Original>()
  for number in @index.shortlist(closeness.free_tokens(tokens, is_free)) {
    candidate = @candidates[number]
    found = compare(tokens, candidate.tokens, is_free) else continue
    links = found.links.map(link => {
      Link {
        ..link,
        draft: window.start + link.draft,
        source: candidate.passage.span.start + link.source,
      }
    })

    originals.push(Original {
      passage: candidate.passage,
      closeness: Closeness { kind: found.kind, links },
    })
  }

  originals.min_by(original => -original.closeness.strength())
}

fn windows(sentence: Span) -> List<Span> {
  var found = List<Span>(), start = sentence.start
  while start + window_size < sentence.end {
    found.push(Span { start, end: start + window_size })
    start += window_size * 2 / 3
  }

  found + [Span { start, end: sentence.end }]
}
