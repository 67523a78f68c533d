// Catches the long runs that a draft interrupts with citations of its own, by looking for runs in
// what's left without its attributions.
import ../matching/alignment { Link }
import ../text/span { Span }
import ./library { Library }
import ./runs { Run, Weighed, missed_runs }
import ./sources { Source }
import ./verdict { is_warned_of }
import ./warnings { Warning, is_backed }

// The positions of the words that are left, in order.
pub fn unattributed(size: Int, attributed: Set<Int>) -> List<Int> {
  claim every at: Int { result.has(at) == (0 <= at < size and not attributed.has(at)) }
  claim is_increasing(result)

  var left = List<Int>()
  for at in 0..size {
    if not attributed.has(at) { left.push(at) }
  }

  left
}

spec fn is_increasing(positions: [Int]) -> Bool {
  every later in 0..positions.size {
    every earlier in 0..later { positions[earlier] < positions[later] }
  }
}

// The same sentences, counted among the words that are `left`.
pub fn abridged(sentences: [Span], left: [Int]) -> List<Span> {
  claim result.size == sentences.size
  claim if is_increasing(left) {
    every number, sentence in sentences {
      every i, at in left { result[number].has(i) == sentence.has(at) }
    }
  }

  sentences.map(sentence => Span {
    start: left.partition_point(at => at < sentence.start),
    end: left.partition_point(at => at < sentence.end),
  })
}

// Each warning is for one sentence, and just for words that are still `unmatched`.
pub fn interrupted_runs(
  draft: Weighed,
  left: [Int],
  sentences: [Span],
  unmatched: [Bool],
  library: Library,
) -> List<Warning> {
  words = left.map(at => draft.words[at])
  weights = left.map(at => draft.weights[at])
  free = left.map(at => draft.free[at])
  rest = Weighed { words, weights, free }
  missed_runs(rest, abridged(sentences, left), left.map(at => unmatched[at]), library)
    .map(warning => Warning {
      ..warning,
      links: warning.links.map(link => Link { ..link, draft: left[link.draft] }),
    })
}
