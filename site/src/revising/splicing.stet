// Makes one revision of the edits that put a quotation and its citation into a sentence.
import unicode
import ../rules/review { Review }
import ../rules/sources { Reading, Source }
import ../text/full_stops { citation_tail }
import ../text/prose { Prose }
import ../text/quote_marks { is_quote_mark }
import ../text/sentences { bounds_of }
import ../text/span { Span }
import ./revision { Revision }
import ./target { Target }

// Puts `text` in the place of the draft's bytes from `start` to `end`.
pub data Edit { start: Int, end: Int, text: Text }

// A revision, and the byte of the revised draft at which its quotation begins.
pub data Quoted { revision: Revision, start: Int }

pub fn Quoted.first_word(self, after: Review) -> Int {
  after.draft.words.partition_point(word => word.end <= @start)
}

// Whether the quotation is credited to this `reading`, in the review that comes `after` it.
pub fn Quoted.has_tick(self, after: Review, reading: Reading, sources: [Source]) -> Bool {
  first = @first_word(after)
  after.quotations.any(quotation => {
    quotation.span.has(first)
      and quotation.standing is :credited(passage)
      and sources[passage.source].reading == reading
  })
}

// Revises the sentence by putting in the quotation, and making any other edits. None overlap.
pub fn splice(target: Target, quotation: Edit, others: [Edit]) -> Quoted {
  edits = (others + [quotation]).sorted_by(change => change.start)
  bounds = bounds_of(target.review.draft, target.sentence())
  (start, end) = (min(bounds.0, edits[0].start), max(bounds.1, edits[edits.size - 1].end))
  draft = target.review.draft.text
  var added = "", done = start
  for change in edits {
    added += draft[done..change.start] + change.text
    done = change.end
  }

  shift = others
    .filter(change => change.start < quotation.start)
    .sum(change => change.text.size - (change.end - change.start))
  Quoted {
    revision: Revision { start, removed: draft[start..end], added: added + draft[done..end] },
    start: quotation.start + shift,
  }
}

// Puts `text` in the place of some of a citation's words.
pub fn rewording(draft: Prose, words: Span, text: Text) -> Edit {
  end = draft.words[words.end - 1].end + citation_tail(draft, words.end).size
  (gap, marks) = unicode.split_suffix_where(
    draft.gap_before(words.start),
    char => is_quote_mark(char) or char == '*',
  )

  // A title's opening mark goes with it.
  opening = if gap.ends_with("(") or gap.ends_with(" ") { marks.size } else { 0 }
  Edit { start: draft.words[words.start].start - opening, end, text }
}
