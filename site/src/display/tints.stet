// Colors a draft by the categories of its words.
import ../rules/review { Review }
import ../rules/verdict { Category }
import ../text/sentences { bounds_of }
import ../text/span { Span }
import ./pieces { pieces_of }

pub data Tinted { text: Text, category: Category }

// The whole draft, down to its last space.
pub fn tint_draft(review: Review) -> List<Tinted> {
  tint(review, Span { start: 0, end: review.draft.words.size }, 0, review.draft.text.size)
}

pub fn tint_sentence(review: Review, sentence: Span) -> List<Tinted> {
  (start, end) = bounds_of(review.draft, sentence)
  tint(review, sentence, start, end)
}

// `start` and `end` count bytes, and have these `words` between them.
fn tint(review: Review, words: Span, start: Int, end: Int) -> List<Tinted> {
  runs = matched_runs(review.categories, words)
  pieces_of(review.draft, start, end, runs).map(piece => {
    category = piece.highlight.map(run => review.categories[runs[run].start]) else :unmatched
    Tinted { text: piece.text, category }
  })
}

fn matched_runs(categories: [Category], words: Span) -> List<Span> {
  var runs = List<Span>()
  for at in words.start..words.end {
    if categories[at] == :unmatched { continue }
    if at > words.start and categories[at - 1] == categories[at] {
      runs[runs.size - 1].end = at + 1
    } else {
      runs.push(Span { start: at, end: at + 1 })
    }
  }

  runs
}
