// Finds what pasting leaves in a reading that's no part of its wording: its footnote numbers, and
// the break in "al- gae".
import unicode
import ../matching/vocabulary { is_grammar }
import ./footnotes { footnotes_in }
import ./plain_text { may_break_word }
import ./scraps { Scrap }

pub fn debris_in(text: Str, is_draft: Bool = false) -> List<Scrap> {
  footnotes_in(text, is_draft) + breaks_in(text)
}

// A hyphen and one space between letters, unless a small word follows, as in "pre- and post-war".
// The line may have been wrapped at that space, in a block or not, and may be double-spaced.
fn breaks_in(text: Str) -> List<Scrap> {
  var found = List<Scrap>()
  for (start, hyphen) in unicode.char_indices(text) {
    if not may_break_word(hyphen) { continue }
    (space, rest) = unicode.split_prefix_where(
      text[start + hyphen.utf8_size()..],
      char => char is ' ' | '\r' | '\n' | '>',
    )
    is_wrapped = if space.count("\n") > 1 {
      rest.first_chars(1).char_list().any(unicode.is_lower)
    } else {
      space.has('\n') and space is not ("\n" | "\r\n")
    }

    if space != " " and not is_wrapped { continue }

    head = unicode.split_suffix_where(text[..start], unicode.is_letter).1
    tail = unicode.split_prefix_where(rest, char => unicode.is_letter(char) or char == '-').0
    if head.is_empty() or tail.is_empty() or tail[0] == '-' { continue }
    if not is_grammar(unicode.lower(tail)) {
      found.push(Scrap { start, end: text.size - rest.size })
    }
  }

  found
}

// Puts something else in the place of each break, given its hyphen.
pub fn replace_breaks(text: Str, replacement: fn(Str) -> Text) -> Text {
  var changed = "", done = 0
  for scrap in breaks_in(text) {
    changed += text[done..scrap.start] + replacement(text[scrap.start..].first_chars(1))
    done = scrap.end
  }

  changed + text[done..]
}
