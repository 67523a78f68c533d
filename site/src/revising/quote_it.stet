// Quote it, for just the matched words: puts the source's in their place, in marks and with credit.
import ../matching/alignment { source_span }
import ../text/footnotes { bare_footnote_after }
import ../text/prose { Prose }
import ../text/quote_marks { mark_bounds }
import ../text/span { Span }
import ./citing { stop_ends_sentence }
import ./mending { Mending, mended_words }
import ./plans { Plan }
import ./source_words { last_stop, phrase_bounds, source_words }
import ./splicing { Edit, Quoted, splice }
import ./target { Target }

pub fn quote_matched_words(target: Target, plan: Plan) -> Quoted {
  quoted = target.marks().first() else return quote_in_new_marks(target, plan)
  Mending(quoted, mended_words(target, quoted), plan, target).carry_out(target)
}

fn quote_in_new_marks(target: Target, plan: Plan) -> Quoted {
  draft = target.review.draft
  (ours, theirs) = widened_match(target)
  var (start, end) = phrase_bounds(draft, ours)
  var (cited, edits) = plan.citation_for(ours, target)

  // After a closing mark, the 12 of "tissues.12" would be taken for a word.
  if bare_footnote_after(end, draft.text, draft.debris) is some(footnote) {
    edits.push(Edit { start: footnote.start, end: footnote.end, text: "" })
  }

  // Her own full stop goes inside the marks with an abbreviation, unless her sentence needs it.
  stop = last_stop(target, theirs)
  gap = draft.gap_before(ours.end)
  if not stop.is_empty() and gap.starts_with(".") and not gap.starts_with("..") {
    if cited.is_empty() or not stop_ends_sentence(target, ours) { end += 1 }
  }

  words = source_words(target, theirs, ours, phrase_bounds(target.source.prose, theirs))
  old_marks = target.quotations_in_the_way()
    .flat_map(span => mark_bounds(draft, span))
    .map(((from, to)) => Edit { start: from, end: to, text: "" })
    .filter(mark => mark.end <= start or end <= mark.start)
  splice(target, Edit { start, end, text: "“{words}{stop}”{cited}" }, old_marks + edits)
}

// The matched words in the draft and in the source, with any that they take in at either end.
fn widened_match(target: Target) -> (Span, Span) {
  draft = target.review.draft
  var ours = target.matched(), theirs = source_span(target.warning.links)
  while takes_in(target, ours.start - 1, theirs.start - 1, open_brackets(draft, ours) < 0) {
    ours.start -= 1
    theirs.start -= 1
  }

  while takes_in(target, ours.end, theirs.end, open_brackets(draft, ours) > 0) {
    ours.end += 1
    theirs.end += 1
  }

  (ours, theirs)
}

// A warning leaves out terms and attributions, but a quotation would read oddly if it stopped short
// of a term, or in the middle of "(see Smith, 2017)".
fn takes_in(target: Target, ours: Int, theirs: Int, is_in_brackets: Bool) -> Bool {
  target.sentence().has(ours)
    and target.warning.passage.span.has(theirs)
    and (target.review.categories[ours] == :term
      or is_in_brackets and target.review.attributed.has(ours))
    and target.review.draft.words[ours].key == target.source.prose.words[theirs].key
    and target.marks_around(Span { start: ours, end: ours + 1 }) is none
}

// How many more brackets these words open than they close.
fn open_brackets(prose: Prose, span: Span) -> Int {
  (start, end) = phrase_bounds(prose, span)
  prose.text[start..end].count("(") - prose.text[start..end].count(")")
}
