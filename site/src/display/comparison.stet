// Lays a sentence beside its original, with a thread between each pair of matching phrases.
import ../matching/alignment { Likeness, Link }
import ../matching/vocabulary { is_grammar }
import ../rules/credit { Detail, miscited_by }
import ../rules/sources { Source }
import ../rules/warnings { Concern, Warning }
import ../text/prose { Prose }
import ../text/sentences { bounds_of }
import ../text/span { Span }
import ./pieces { pieces_of }

pub type Tone = copied | kept | swapped

// A piece of either sentence. `thread` is a position in the comparison's threads.
pub data Fragment { text: Text, thread: Int? }

// Where something lies along its sentence, in thousandths.
pub data Reach { from: Int, to: Int }

pub data Side { fragments: List<Fragment>, words: List<Reach> }

pub data Thread { tone: Tone, draft: Reach, source: Reach }

pub data Swap { original: Text, replacement: Text, thread: Int }

pub data Comparison {
  concern: Concern,
  reading_name: Text,
  draft: Side,
  source: Side,
  threads: List<Thread>,
  swaps: List<Swap>,
  is_reordered: Bool,
  wrong_detail: Detail?,  // The author is cited, and yet the quotation has no credit.
}

// Words that follow one another in both sentences, and match in the same way.
type Pairing { tone: Tone, draft: Span, source: Span }

pub fn Comparison.new(
  warning: Warning,
  draft: Prose,
  sentence: Span,
  sources: [Source],
) -> Comparison {
  source = sources[warning.passage.source]
  pairings = pairings_of(warning.links)
  shown = warning.passage.span
  matched = pairings[0].draft.joined(pairings[pairings.size - 1].draft)
  Comparison {
    concern: warning.concern,
    reading_name: source.reading.name(),
    draft: side_of(draft, sentence, pairings.map(pairing => pairing.draft)),
    source: side_of(source.prose, shown, pairings.map(pairing => pairing.source)),
    threads: pairings.map(pairing => Thread {
      tone: pairing.tone,
      draft: reach_of(draft, sentence, pairing.draft),
      source: reach_of(source.prose, shown, pairing.source),
    }),
    swaps: swaps_of(pairings, draft, source.prose),
    is_reordered: pairings != pairings.sorted_by(pairing => pairing.source.start),
    wrong_detail: if warning.concern == :uncredited {
      miscited_by(draft, sentence, matched, source, sources)
    } else {
      none
    },
  }
}

table tone_of(likeness: Likeness) -> Tone {
  :copied               => :copied
  :same or :form        => :kept
  :synonym or :stand_in => :swapped
}

fn pairings_of(links: [Link]) -> List<Pairing> {
  var pairings = List<Pairing>()
  for at, link in links {
    tone = tone_of(link.likeness)
    if pairings.last()?.tone == tone and link.follows(links[at - 1]) {
      edit pairing = pairings[pairings.size - 1]
      pairing.draft.end += 1
      pairing.source.end += 1
    } else {
      pairings.push(Pairing { tone, draft: one_word(link.draft), source: one_word(link.source) })
    }
  }

  pairings
}

fn one_word(at: Int) -> Span { Span { start: at, end: at + 1 } }

// `ends` has this sentence's end of each thread.
fn side_of(prose: Prose, sentence: Span, ends: [Span]) -> Side {
  (start, end) = bounds_of(prose, sentence)
  in_order = ends.sorted_by(span => span.start)
  fragments = pieces_of(prose, start, end, in_order).map(piece => {
    thread = if piece.highlight is some(at) { ends.find(in_order[at]) } else { none }
    Fragment { text: piece.text, thread }
  })

  words =
    List.filled_by(sentence.size(), at => reach_of(prose, sentence, one_word(sentence.start + at)))
  Side { fragments, words }
}

fn reach_of(prose: Prose, sentence: Span, part: Span) -> Reach {
  (origin, length) = (prose.words[sentence.start].start, prose.excerpt(sentence).size)
  Reach {
    from: (prose.words[part.start].start - origin) * 1000 / length,
    to: (prose.words[part.end - 1].end - origin) * 1000 / length,
  }
}

// A swap such as "a" for "the" isn't worth listing.
fn swaps_of(pairings: [Pairing], draft: Prose, source: Prose) -> List<Swap> {
  var swaps = List<Swap>()
  for thread, pairing in pairings {
    words = draft.words[pairing.draft.start..pairing.draft.end]
    if pairing.tone != :swapped or words.all(word => is_grammar(word.key)) { continue }
    swaps.push(Swap {
      original: source.excerpt(pairing.source),
      replacement: draft.excerpt(pairing.draft),
      thread,
    })
  }

  swaps
}
