// Takes the footnotes out of some text, whatever their shape.
import unicode
import ./footnotes { bracketed_footnotes_in, footnotes_in_gap }
import ./numerals { is_numeral }
import ./scraps { Scrap }

const spaces = ascii_set(" ")

// Some text whose footnotes have been cut out. There was one between each stretch and the next.
// They're kept apart until its breaks have been found, or "well-[3]known" would seem to have one.
pub data Wording { stretches: List<Text> = [""] }

// A gap between two words, as it would have been without its footnotes.
pub fn without_footnotes(gap: Str) -> Text {
  if not has_numeral(gap) { return gap }
  Wording { stretches: cut_at(gap, footnotes_in_gap(gap)) }.closed_up()
}

pub fn Wording.add_word(edit self, word: Str) { @stretches[@stretches.size - 1] += word }

pub fn Wording.add_gap(edit self, gap: Str) {
  if not has_numeral(gap) { return @add_word(gap) }
  pieces = cut_at(gap, footnotes_in_gap(gap))
  @add_word(pieces[0])
  @stretches.extend(pieces[1..])
}

// Cuts out any bracketed footnote whose numbers were added as words.
pub fn Wording.without_bracketed(self) -> Wording {
  Wording { stretches: @stretches.flat_map(text => cut_at(text, bracketed_footnotes_in(text))) }
}

fn has_numeral(gap: Str) -> Bool { gap.char_list().any(is_numeral) }

fn cut_at(text: Str, footnotes: [Scrap]) -> List<Text> {
  var stretches = List<Text>(), done = 0
  for footnote in footnotes {
    stretches.push(text[done..footnote.start])
    done = footnote.end
  }

  stretches.push(text[done..])
  stretches
}

// The text as it would have been if it had never had the footnotes.
pub fn Wording.closed_up(self) -> Text {
  last = @stretches.size - 1
  var kept = "", spacer = "", is_after_dash = false
  for at, stretch in @stretches[..last] {
    before = stretch.trim_end_chars(spaces)
    is_in_list = at > 0 and (before.is_empty() or before.trim() is "," | "-" | "–")
    if not is_in_list {
      kept += spacer + before
      is_after_dash = before.ends_with("-") or before.ends_with("–")
    }

    is_spaced = is_after_dash or needs_space(@stretches[at + 1], at + 1 == last)
    spacer = if is_spaced { " " } else { "" }
  }

  kept + spacer + @stretches[last]
}

// Whether the stretch after a footnote would run into the word before it, as a word or a sign
// could.
fn needs_space(stretch: Str, is_last: Bool) -> Bool {
  (closing, after) = unicode.split_prefix_where(
    stretch,
    char => char is '.' | ',' | ';' | ':' | '!' | '?' | ')' | '"' | '”' | '\'' | '’',
  )
  if after.is_empty() {
    closing.is_empty() or not is_last
  } else {
    not (after[0].is_space() or after.starts_with("—"))
  }
}
