// Fits quotations and their citations into a sentence.
import unicode
import ../rules/sources { Source }
import ../text/abbreviations { has_own_stop, precedes_name }
import ../text/prose { Prose }
import ../text/quote_marks { is_quote_mark }
import ../text/span { Span }
import ./target { Target }

const stops = ascii_set(".!?")

// As in " (Lee, 2020, p. 4)", or nothing if there's nothing to put `inside`.
pub fn bracketed(inside: Str) -> Text {
  if inside.is_empty() { "" } else { " ({inside})" }
}

pub fn mentions(text: Str, source: Source) -> Bool {
  prose = Prose(text)
  source.byline.is_named(prose, Span { start: 0, end: prose.words.size })
}

// Ends a sentence with a citation, which may be empty, and a full stop if it needs one.
pub fn finish_sentence(sentence: Str, cited: Str) -> Text {
  body = sentence.trim_end_chars(stops)
  if body != sentence { return body + cited + sentence[body.size..] }
  if has_stop(sentence) { sentence + cited } else { "{sentence}{cited}." }
}

// Whether some text ends with a full stop or its like, perhaps inside a closing mark.
pub fn has_stop(text: Str) -> Bool {
  bare = unicode.trim_where(text, char => is_quote_mark(char) or char == ')')
  bare != bare.trim_end_chars(stops)
}

// `quotation` ends with its closing mark and any punctuation, or else it's a block quotation. An
// abbreviation's stop stays inside the marks, and is repeated if it `ends_sentence` too.
pub fn cite_quotation(quotation: Str, cited: Str, ends_sentence: Bool) -> Text {
  if cited.is_empty() { return quotation }
  (words, punctuation) =
    unicode.split_suffix_where(quotation, char => not unicode.is_word_char(char))
  (closing, after) = unicode.split_suffix_where(punctuation, char => not is_quote_mark(char))
  if closing.is_empty() { return finish_sentence(quotation, "") + cited }
  prose = Prose(quotation)
  if not prose.words.is_empty() and has_own_stop(prose, prose.words.size - 1) {
    return words + closing + cited + (if ends_sentence { "." } else { "" }) + after
  }

  if closing is ".”" | ".“" | ".\"" | ".’" | ".'" { return "{words}{closing[1..]}{cited}.{after}" }
  words + closing + cited + after
}

// Whether the one full stop after her words ends the sentence, even if it's an abbreviation's.
pub fn stop_ends_sentence(target: Target, ours: Span) -> Bool {
  draft = target.review.draft
  gap = draft.punctuation_before(ours.end)
  rest = unicode.split_prefix_where(gap.strip_prefix(".") else return false, is_quote_mark).1
  rest.first_chars(1).is_blank()
    and (ours.end == draft.words.size
      or ours.end == target.sentence().end and rest.has('\n')
      or draft.is_capitalized(ours.end)
        and not rest.has('(')
        and not precedes_name(draft, ours.end - 1))
}
