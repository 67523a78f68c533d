// Takes a reading's words for a quotation, and fits them to their place in the draft.
import unicode
import ../text/prose { Prose }
import ../text/sentences { has_own_stop }
import ../text/span { Span }
import ./target { Target }
import ./tidying { tidy }

// The source's words, with the capital or small first letter that suits their place in the draft.
pub fn source_words(target: Target, theirs: Span, ours: Span, bounds: (Int, Int)) -> Text {
  words = target.source.prose.wording(bounds.0, bounds.1)
  (our_first, their_first) =
    (target.review.draft.words[ours.start], target.source.prose.words[theirs.start])
  if our_first.key == their_first.key
      and our_first.signs.suffix == their_first.signs.suffix
      and our_first.signs.settings == their_first.signs.settings {
    return tidied(
      target,
      words.replace_first(
        target.source.prose.spelling(theirs.start),
        target.review.draft.spelling(ours.start),
      ),
    )
  }

  initial = words.first_chars(1)
  tidied(
    target,
    if ours.start == target.sentence().start {
      unicode.upper(initial) + words[initial.size..]
    } else {
      words
    },
  )
}

pub fn tidied(target: Target, words: Str) -> Text {
  tidy(words, "{target.review.draft.text} {target.source.prose.text}")
}

// The full stop that the last of the source's words needs, if it's an abbreviation.
pub fn last_stop(target: Target, theirs: Span) -> Str {
  if has_own_stop(target.source.prose, theirs.end - 1) { "." } else { "" }
}

// Where some words are in the text, with a sign or a bracket at either end that they need.
pub fn phrase_bounds(prose: Prose, span: Span) -> (Int, Int) {
  var start = prose.words[span.start].start, end = prose.words[span.end - 1].end
  (before, after) = (prose.gap_before(span.start), prose.gap_before(span.end))
  unclosed = prose.excerpt(span).count("(") - prose.excerpt(span).count(")")
  if before.ends_with("(") and unclosed < 0 { start -= 1 }
  if after.starts_with(")") and unclosed > 0 { end += 1 }
  (start - prose.sign_before(span.start).size, end + prose.unit_after(span.end - 1).size)
}
