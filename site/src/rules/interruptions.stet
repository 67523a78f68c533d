// Catches the long runs that a draft interrupts with citations of its own, by looking for runs in
// what's left without them.
import ../matching/alignment { Link }
import ../matching/closeness { Weight }
import ../text/prose { Word }
import ../text/span { Span }
import ./library { Library }
import ./proposals { counts_against }
import ./runs { Run, Weighed, is_long, is_verbatim, missed_runs }
import ./sources { Source }
import ./verdict { is_warned_of }
import ./warnings { Warning, is_backed }

// The positions of the words that are left, in order.
pub fn left_without(citing: Set<Int>, size: Int) -> List<Int> {
  claim every at: Int { result.has(at) == (0 <= at < size and not citing.has(at)) }

  claim is_increasing(result)

  var left = List<Int>()
  for at in 0..size {
    if not citing.has(at) { left.push(at) }
  }

  left
}

spec fn is_increasing(positions: [Int]) -> Bool {
  every later in 0..positions.size {
    every earlier in 0..later { positions[earlier] < positions[later] }
  }
}

// The same sentences, counted among the words that are `left`.
pub fn abridged(sentences: [Span], left: [Int]) -> List<Span> {
  claim result.size == sentences.size
  claim if is_increasing(left) {
    every number, sentence in sentences {
      every i, at in left { result[number].has(i) == sentence.has(at) }
    }
  }

  sentences.map(sentence => Span {
    start: left.partition_point(at => at < sentence.start),
    end: left.partition_point(at => at < sentence.end),
  })
}

// The source has these of the words that are `left` one after another.
pub spec fn is_repeated_among(run: Run, left: [Int], draft: [Word], sources: [Source]) -> Bool {
  0 <= run.source < sources.size
    and 0 <= run.words.start <= run.words.end <= left.size
    and every i in run.words.start..run.words.end {
      original = sources[run.source].prose.words
      0 <= left[i] < draft.size
        and 0 <= i + run.shift < original.size
        and draft[left[i]].key == original[i + run.shift].key
    }
}

pub spec fn is_long_among(run: Run, left: [Int], draft: Weighed, sources: [Source]) -> Bool {
  opaque
  is_repeated_among(run, left, draft.words, sources)
    and (every i in run.words.start..run.words.end { draft.free.get(left[i]) == true })
    and range_list(run.words.start, run.words.end).sum(i => draft.weights.get(left[i]) else 0) >= 8
}

// Each warning is for one sentence, and just for words that are still `unmatched`.
pub fn interrupted_runs(
  draft: Weighed,
  left: [Int],
  sentences: [Span],
  unmatched: [Bool],
  library: Library,
) -> List<Warning> {
  claim every warning in result { is_backed(warning, draft.words, library.sources) }
  claim every run: Run {
    every i, at in left {
      if unmatched[at]
          and is_long_among(run, left, draft, library.sources)
          and counts_against(run, i, abridged(sentences, left)) {
        is_warned_of(result, at)
      }
    }
  }

  words = left.map(at => draft.words[at])
  weights = left.map(at => draft.weights[at])
  free = left.map(at => draft.free[at])
  rest = Weighed { words, weights, free }
  missed = missed_runs(rest, abridged(sentences, left), left.map(at => unmatched[at]), library)
  prove every run: Run {
    if is_long_among(run, left, draft, library.sources) {
      is_verbatim(run, rest, library.sources) and is_long(run.words, weights)
    }
  } by {
    weighs_the_same(weights, draft.weights, left, run.words.start, run.words.end)
  }

  prove every run: Run {
    every i, at in left {
      if unmatched[at]
          and is_long_among(run, left, draft, library.sources)
          and counts_against(run, i, abridged(sentences, left)) {
        is_warned_of(missed, i)
      }
    }
  }

  missed.map(warning => in_whole_draft(warning, left))
}

fn in_whole_draft(warning: Warning, left: [Int]) -> Warning {
  Warning { ..warning, links: warning.links.map(link => Link { ..link, draft: left[link.draft] }) }
}

proof fn weighs_the_same(some_weights: [Weight], all: [Weight], left: [Int], start: Int, end: Int) {
  require 0 <= start <= end <= left.size and some_weights.size == left.size
  require every i in start..end { all.get(left[i]) == some_weights[i] }
  claim some_weights[start..end].sum() == range_list(start, end).sum(i => all.get(left[i]) else 0)

  if start < end { weighs_the_same(some_weights, all, left, start, end - 1) }
}
