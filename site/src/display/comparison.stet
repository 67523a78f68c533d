// Lays a sentence beside its original, with a thread between each pair of matching phrases.
import ../matching/alignment { Likeness, Link }
import ../matching/vocabulary { is_grammar }
import ../rules/credit { Detail, miscited_by }
import ../rules/sources { Source }
import ../rules/warnings { Concern, Warning }
import ../text/prose { Prose }
import ../text/sentences { bounds_of }
import ../text/span { Span }
import ./pieces { pieces_of }

pub type Tone = copied | kept | swapped

// A piece of either sentence. `thread` is a position in the comparison's threads.
pub data Phrase { text: Text, thread: Int? }

// Where something lies along its sentence, in thousandths.
pub data Extent { from: Int, to: Int }

pub data Side { phrases: List<Phrase>, words: List<Extent> }

pub data Thread { tone: Tone, draft: Extent, source: Extent }

pub data Swap { original: Text, replacement: Text, thread: Int }

pub data Comparison {
  concern: Concern,
  reading_name: Text,
  draft: Side,
  source: Side,
  threads: List<Thread>,
  swaps: List<Swap>,
  is_reordered: Bool,
  wrong_detail: Detail?,  // The author is cited, and yet the quotation has no credit.
}

// Words that follow one another in both sentences, and match in the same way.
type Run { tone: Tone, draft: Span, source: Span }

pub fn Comparison.new(
  warning: Warning,
  draft: Prose,
  sentence: Span,
  sources: [Source],
) -> Comparison {
  source = sources[warning.passage.source]
  runs = runs_of(warning.links)
  shown = warning.passage.span
  matched = runs[0].draft.joined(runs[runs.size - 1].draft)
  Comparison {
    concern: warning.concern,
    reading_name: source.reading.name(),
    draft: side_of(draft, sentence, runs.map(run => run.draft)),
    source: side_of(source.prose, shown, runs.map(run => run.source)),
    threads: runs.map(run => Thread {
      tone: run.tone,
      draft: extent_of(draft, sentence, run.draft),
      source: extent_of(source.prose, shown, run.source),
    }),
    swaps: swaps_of(runs, draft, source.prose),
    is_reordered: runs != runs.sorted_by(run => run.source.start),
    wrong_detail: if warning.concern == :uncredited {
      miscited_by(draft, sentence, matched, source, sources)
    } else {
      none
    },
  }
}

table tone_of(likeness: Likeness) -> Tone {
  :copied               => :copied
  :same or :form        => :kept
  :synonym or :stand_in => :swapped
}

fn runs_of(links: [Link]) -> List<Run> {
  var runs = List<Run>()
  for at, link in links {
    tone = tone_of(link.likeness)
    if runs.last()?.tone == tone and link.follows(links[at - 1]) {
      edit run = runs[runs.size - 1]
      run.draft.end += 1
      run.source.end += 1
    } else {
      runs.push(Run { tone, draft: one_word(link.draft), source: one_word(link.source) })
    }
  }

  runs
}

fn one_word(at: Int) -> Span { Span { start: at, end: at + 1 } }

// `ends` has this sentence's end of each thread.
fn side_of(prose: Prose, sentence: Span, ends: [Span]) -> Side {
  (start, end) = bounds_of(prose, sentence)
  in_order = ends.sorted_by(span => span.start)
  phrases = pieces_of(prose, start, end, in_order).map(piece => {
    thread = if piece.highlight is some(at) { ends.find(in_order[at]) } else { none }
    Phrase { text: piece.text, thread }
  })

  words =
    List.filled_by(sentence.size(), at => extent_of(prose, sentence, one_word(sentence.start + at)))
  Side { phrases, words }
}

fn extent_of(prose: Prose, sentence: Span, part: Span) -> Extent {
  (origin, length) = (prose.words[sentence.start].start, prose.excerpt(sentence).size)
  Extent {
    from: (prose.words[part.start].start - origin) * 1000 / length,
    to: (prose.words[part.end - 1].end - origin) * 1000 / length,
  }
}

// A swap such as "a" for "the" isn't worth listing.
fn swaps_of(runs: [Run], draft: Prose, source: Prose) -> List<Swap> {
  var swaps = List<Swap>()
  for thread, run in runs {
    words = draft.words[run.draft.start..run.draft.end]
    if run.tone != :swapped or words.all(word => is_grammar(word.key)) { continue }
    swaps.push(Swap {
      original: source.excerpt(run.source),
      replacement: draft.excerpt(run.draft),
      thread,
    })
  }

  swaps
}
