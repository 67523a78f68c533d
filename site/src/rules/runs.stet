// Catches the long word-for-word runs that the search misses. That compares one sentence with
// another from a shortlist, where this looks at all of every source and pays no heed to full stops.
import ../matching/alignment { Link }
import ../matching/closeness { Weight, least_run_weight }
import ../text/prose { Word }
import ../text/span { Span }
import ./concordance { Place, phrase_size }
import ./library { Library }
import ./sources { Passage, Source }
import ./verdict { is_warned_of }
import ./warnings { Warning, is_backed }

// A reading may have no full stops, so at most this many words are shown on each side of a run.
const most_context = 30

// A draft's words, with what each weighs, and whether it's `free` to be part of a run.
pub data Weighed { words: [Word], weights: [Weight], free: [Bool] }

// Some of the draft's words, which a source has `shift` positions further on.
pub data Run { words: Span, source: Int, shift: Int }

spec fn is_repeated(draft: Weighed, at: Int, original: [Word], shift: Int) -> Bool {
  0 <= at < min(draft.words.size, draft.free.size)
    and 0 <= at + shift < original.size
    and draft.free[at]
    and draft.words[at].key == original[at + shift].key
}

pub spec fn is_verbatim(run: Run, draft: Weighed, sources: [Source]) -> Bool {
  0 <= run.source < sources.size and every at in run.words.start..run.words.end {
    is_repeated(draft, at, sources[run.source].prose.words, run.shift)
  }
}

pub spec fn is_long(words: Span, weights: [Weight]) -> Bool {
  0 <= words.start <= words.end <= weights.size and weights[words.start..words.end].sum() >= 8
}

// The sentence has two or more of these words, or has no others.
pub spec fn reaches_into(words: Span, sentence: Span) -> Bool {
  min(words.end, sentence.end) - max(words.start, sentence.start) >= 2 or words.covers(sentence)
}

// Whether a run calls for a warning of the word at `at`.
pub spec fn convicts(run: Run, at: Int, sentence: Span, draft: Weighed, sources: [Source]) -> Bool {
  opaque
  run.words.has(at)
    and sentence.has(at)
    and reaches_into(run.words, sentence)
    and is_verbatim(run, draft, sources)
    and is_long(run.words, draft.weights)
}

// Each warning is for one sentence, and just for words that are still `unmatched`.
pub fn missed_runs(
  draft: Weighed,
  sentences: [Span],
  unmatched: [Bool],
  library: Library,
) -> List<Warning> {
  claim every warning in result { is_backed(warning, draft.words, library.sources) }
  claim every sentence in sentences {
    misses_none(result, sentence, sentence.end, unmatched, draft, library.sources)
  }

  sentences.flat_map(sentence => missed_in(draft, sentence, unmatched, library))
}

// The warnings have every word before `end` that was unmatched, and that any run convicts.
pub spec fn misses_none(
  warnings: [Warning],
  sentence: Span,
  end: Int,
  unmatched: [Bool],
  draft: Weighed,
  sources: [Source],
) -> Bool {
  every at in 0..min(end, unmatched.size) {
    every run: Run {
      if unmatched[at] and convicts(run, at, sentence, draft, sources) {
        is_warned_of(warnings, at)
      }
    }
  }
}

fn missed_in(draft: Weighed, sentence: Span, unmatched: [Bool], library: Library) -> List<Warning> {
  claim every warning in result { is_backed(warning, draft.words, library.sources) }
  claim misses_none(result, sentence, sentence.end, unmatched, draft, library.sources)

  var warnings = List<Warning>(), done = sentence.start
  for at in sentence.start..sentence.end {
    invariant misses_none(warnings, sentence, max(at, done), unmatched, draft, library.sources)

    if at < done or not unmatched[at] { continue }
    run = run_through(draft, at, sentence, library) else continue
    done = min(run.words.end, sentence.end)
    rest = Run { ..run, words: Span { start: at, end: done } }
    warnings.push(warning_for(rest, unmatched, draft, library.sources))
  }

  warnings
}

fn warning_for(run: Run, unmatched: [Bool], draft: Weighed, sources: [Source]) -> Warning {
  proved require is_verbatim(run, draft, sources)
  proved require run.words.start < run.words.end and unmatched.get(run.words.start) == true
  claim is_backed(result, draft.words, sources)
  claim every at in run.words.start..run.words.end {
    if unmatched.get(at) == true {
      any link in result.links { link.draft == at }
    }
  }

  var links = List<Link>()
  for at in run.words.start..run.words.end {
    // Each link ties a word of the run to the same word in the source.
    invariant every link in links {
      run.words.has(link.draft)
        and link.source == link.draft + run.shift
        and is_repeated(draft, link.draft, sources[run.source].prose.words, run.shift)
    }

    if unmatched[at] {
      links.push(Link { draft: at, source: at + run.shift, likeness: :copied })
    }
  }

  theirs = Span { start: run.words.start + run.shift, end: run.words.end + run.shift }
  shown = context_of(theirs, sources[run.source])
  Warning { concern: :copied, passage: Passage { source: run.source, span: shown }, links }
}

fn context_of(words: Span, source: Source) -> Span {
  claim result.covers(words)
  claim result.start >= min(words.start, 0)
    and result.end <= max(words.end, source.prose.words.size)

  around = source.sentences_around(words)
  Span {
    start: max(around.start, words.start - most_context),
    end: min(around.end, words.end + most_context),
  }
}

// A long run that has this word has one of the phrases that it's in.
fn run_through(draft: Weighed, at: Int, sentence: Span, library: Library) -> Run? {
  claim match result {
    some(run) => run.words.has(at) and is_verbatim(run, draft, library.sources)
    none => every run: Run { not convicts(run, at, sentence, draft, library.sources) }
  }

  // No word weighs more than 2, so a long run has at least four.
  prove every run: Run {
    if convicts(run, at, sentence, draft, library.sources) {
      has_phrase_at(run, max(run.words.start, at + 1 - phrase_size))
        and 0 <= run.words.start
        and run.words.end <= draft.words.size
    }
  }

  for first in max(0, at + 1 - phrase_size)..=min(at, draft.words.size - phrase_size) {
    if run_with_phrase(draft, first, at, sentence, library) is some(run) { return run }
  }

  none
}

spec fn has_phrase_at(run: Run, first: Int) -> Bool {
  run.words.start <= first and first + phrase_size <= run.words.end
}

fn run_with_phrase(draft: Weighed, first: Int, at: Int, sentence: Span, library: Library) -> Run? {
  claim match result {
    some(run) => run.words.has(at) and is_verbatim(run, draft, library.sources)
    none => every run: Run {
      not (has_phrase_at(run, first) and convicts(run, at, sentence, draft, library.sources))
    }
  }

  places = library.concordance.places(draft.words, first)

  // The concordance is complete, so any run with this phrase goes through one of these places.
  prove every run: Run {
    if has_phrase_at(run, first) and is_verbatim(run, draft, library.sources) {
      any place in places { place.source == run.source and place.at == first + run.shift }
    }
  } by {
    prove places.has(Place { source: run.source, at: first + run.shift })
  }

  for place in places {
    if run_along(draft, place.source, place.at - first, at, sentence, library.sources)
        is some(run) {
      return run
    }
  }

  none
}

// If any run with this source and shift convicts the word, the longest does.
fn run_along(
  draft: Weighed,
  source: Int,
  shift: Int,
  at: Int,
  sentence: Span,
  sources: [Source],
) -> Run? {
  claim match result {
    some(run) => run.words.has(at) and is_verbatim(run, draft, sources)
    none => every run: Run {
      not (run.source == source
        and run.shift == shift
        and convicts(run, at, sentence, draft, sources))
    }
  }

  words = longest_run(draft, at, sources[source].prose.words, shift)
  if words.has(at) and is_worth_warning(draft, words, sentence) {
    Run { words, source, shift }
  } else {
    none
  }
}

// After a copied sentence, the student's own may well begin with the same "The" as the source's.
fn is_worth_warning(draft: Weighed, run: Span, sentence: Span) -> Bool {
  claim every part: Span {
    if 0 <= run.start
        and run.end <= draft.weights.size
        and run.covers(part)
        and is_long(part, draft.weights)
        and reaches_into(part, sentence) {
      result
    }
  }

  shared = min(run.end, sentence.end) - max(run.start, sentence.start)
  shared >= min(2, sentence.size()) and draft.weights[run.start..run.end].sum() >= least_run_weight
}

fn longest_run(draft: Weighed, at: Int, original: [Word], shift: Int) -> Span {
  claim result.start <= at <= result.end
  claim every word in result.start..result.end { is_repeated(draft, word, original, shift) }
  claim not is_repeated(draft, result.start - 1, original, shift)
  claim not is_repeated(draft, result.end, original, shift)

  var start = at, end = at
  while repeats(draft, end, original, shift) { end += 1 }
  while repeats(draft, start - 1, original, shift) { start -= 1 }
  Span { start, end }
}

fn repeats(draft: Weighed, at: Int, original: [Word], shift: Int) -> Bool {
  0 <= at < draft.words.size
    and 0 <= at + shift < original.size
    and draft.free[at]
    and draft.words[at].key == original[at + shift].key
}
