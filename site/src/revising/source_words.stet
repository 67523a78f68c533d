// Takes a reading's words for a quotation, and fits them to their place in the draft.
import unicode
import ../text/abbreviations { has_own_stop }
import ../text/prose { Prose, Word }
import ../text/span { Span }
import ../text/wording { Wording }
import ./target { Target }
import ./tidying { tidy }

// The source's words, with the capital or small first letter that suits their place in the draft.
pub fn source_words(target: Target, theirs: Span, ours: Span, bounds: (Int, Int)) -> Text {
  (draft, prose) = (target.review.draft, target.source.prose)
  var wording = prose.wording(bounds.0, bounds.1)
  edit opening = wording.stretches[0]
  if is_same_word(draft.words[ours.start], prose.words[theirs.start]) {
    opening = opening.replace_first(prose.spelling(theirs.start), draft.spelling(ours.start))
  } else if ours.start == target.sentence().start {
    initial = opening.first_chars(1)
    opening = unicode.upper(initial) + opening[initial.size..]
  }

  tidied(target, wording)
}

fn is_same_word(ours: Word, theirs: Word) -> Bool {
  ours.key == theirs.key
    and ours.signs.suffix == theirs.signs.suffix
    and ours.signs.settings == theirs.signs.settings
}

pub fn tidied(target: Target, wording: Wording) -> Text {
  tidy(wording, "{target.review.draft.text} {target.source.prose.text}")
}

// The full stop that the last of the source's words needs, if it's an abbreviation.
pub fn last_stop(target: Target, theirs: Span) -> Str {
  if has_own_stop(target.source.prose, theirs.end - 1) { "." } else { "" }
}

// Where some words are in the text, with a sign or a bracket at either end that they need.
pub fn phrase_bounds(prose: Prose, span: Span) -> (Int, Int) {
  var start = prose.words[span.start].start, end = prose.words[span.end - 1].end
  (before, after) = (prose.gap_before(span.start), prose.gap_before(span.end))
  unclosed = prose.excerpt(span).count("(") - prose.excerpt(span).count(")")
  if before.ends_with("(") and unclosed < 0 { start -= 1 }
  if after.starts_with(")") and unclosed > 0 { end += 1 }
  (start - prose.sign_before(span.start).size, end + prose.unit_after(span.end - 1).size)
}
