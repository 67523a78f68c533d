// Catches the long word-for-word runs that the search misses. That compares one sentence with
// another from a shortlist, where this looks at all of every source and pays no heed to full stops.
import ../matching/alignment { Link }
import ../matching/closeness { Weight, least_run_weight }
import ../text/prose { Word }
import ../text/span { Span }
import ./concordance { phrase_size }
import ./library { Library }
import ./sources { Passage, Source }
import ./warnings { Warning }

// A draft's words, with what each weighs, and whether it's `free` to be part of a run.
pub data Weighed { words: [Word], weights: [Weight], free: [Bool] }

// Some of the draft's words, which a source has `shift` positions further on.
pub data Run { words: Span, source: Int, shift: Int }

// Each warning is for one sentence, and just for words that are still `unmatched`.
pub fn missed_runs(
  draft: Weighed,
  sentences: [Span],
  take unmatched: List<Bool>,
  library: Library,
) -> List<Warning> {
  var warnings = List<Warning>()
  for sentence in sentences {
    for at in sentence.start..sentence.end {
      if not unmatched[at] { continue }
      run = run_through(draft, at, sentence, library) else continue
      rest = Span { start: at, end: min(run.words.end, sentence.end) }
      warnings.push(warning_for(Run { ..run, words: rest }, unmatched, library.sources))
      for done in rest.start..rest.end { unmatched[done] = false }
    }
  }

  warnings
}

fn warning_for(run: Run, unmatched: [Bool], sources: [Source]) -> Warning {
  var links = List<Link>()
  for at in run.words.start..run.words.end {
    if unmatched[at] {
      links.push(Link { draft: at, source: at + run.shift, likeness: :copied })
    }
  }

  theirs = Span { start: run.words.start + run.shift, end: run.words.end + run.shift }
  passage = Passage { source: run.source, span: sources[run.source].sentences_around(theirs) }
  Warning { concern: :copied, passage, links }
}

// A long run that has this word has one of the phrases that it's in.
fn run_through(draft: Weighed, at: Int, sentence: Span, library: Library) -> Run? {
  for first in max(0, at + 1 - phrase_size)..=min(at, draft.words.size - phrase_size) {
    for place in library.concordance.places(draft.words, first) {
      shift = place.at - first
      words = longest_run(draft, at, library.sources[place.source].prose.words, shift)
      if words.has(at) and is_worth_warning(draft, words, sentence) {
        return Run { words, source: place.source, shift }
      }
    }
  }

  none
}

// After a copied sentence, the student's own may well begin with the same "The" as the source's.
fn is_worth_warning(draft: Weighed, run: Span, sentence: Span) -> Bool {
  shared = min(run.end, sentence.end) - max(run.start, sentence.start)
  shared >= min(2, sentence.size()) and draft.weights[run.start..run.end].sum() >= least_run_weight
}

fn longest_run(draft: Weighed, at: Int, original: [Word], shift: Int) -> Span {
  var start = at, end = at
  while repeats(draft, end, original, shift) { end += 1 }
  while repeats(draft, start - 1, original, shift) { start -= 1 }
  Span { start, end }
}

fn repeats(draft: Weighed, at: Int, original: [Word], shift: Int) -> Bool {
  0 <= at < draft.words.size
    and 0 <= at + shift < original.size
    and draft.free[at]
    and draft.words[at].key == original[at + shift].key
}
