// Reads the signs around a word, which an exact quotation has to keep and a copied run needn't.
import unicode
import ./numerals {
  Setting, ends_with_numeral, settings_of, split_at_exponent, starts_with_numeral,
}
import ./plain_text { is_inline_space, is_minus, last_line }

const plain_punctuation = ascii_set(" \r\n.,;:!?'\"()")

// Each has nothing but signs in it, and every kind of minus is "-". A comparison is <, >, ≤, ≥ or
// =.
pub data Signs {
  // The minus, currency sign or % that touches a number on either side, and belongs to it. So does
  // the point of ".5", and what's after the plain digits of "10⁻³" or "1½".
  prefix: Text = "",
  suffix: Text = "",
  settings: List<Setting> = [],
  // The comparisons between this word and the last, and between it and the next.
  before: Text = "",
  after: Text = "",
  // Those of them that are next to it, and not beyond a quotation mark, a cut or a line break.
  lead: Text = "",
  trail: Text = "",
}

// The word is from `start` to `end`, and the gaps around it reach to `from` and `to`.
pub fn Signs.new(text: Str, from: Int, start: Int, end: Int, to: Int) -> Signs {
  // Most words have none, and the whole draft is read at each keystroke.
  (bytes, word) = (text.bytes, text[start..end])
  is_plain = word.bytes.all(byte => byte < 128 and not byte.is_digit())
  settings: List<Setting> = if is_plain { [] } else { settings_of(word) }
  if settings.is_empty()
      and bytes.skip(from, plain_punctuation) >= start
      and bytes.skip(end, plain_punctuation) >= to {
    return Signs {}
  }

  sign = sign_at(text, from, start)
  is_number = starts_with_numeral(word) or ends_with_numeral(word)
  exponent: Text = if settings.is_empty() { "" } else { split_at_exponent(word).1 }
  unit = unit_starting(text[end..to])
  Signs {
    prefix: number_signs(sign),
    suffix: exponent + if is_number { number_signs(unit) } else { "" },
    settings,
    before: comparisons(without_margins(text, from, start)),
    after: comparisons(without_margins(text, end, to)),
    lead: comparisons(comparison_ending(text[..start - sign.size]) + sign),
    trail: comparisons(comparison_starting(text[end + unit.size..])),
  }
}

fn number_signs(text: Str) -> Text {
  var signs = ""
  for char in text.chars {
    if is_minus(char) {
      signs.push('-')
    } else if is_amount(char) or char == '.' {
      signs.push_char(char)
    }
  }

  signs
}

fn comparisons(text: Str) -> Text {
  var signs = ""
  for char in text.chars {
    if is_comparison(char) { signs.push_char(char) }
  }

  signs
}

// What stands before a number's first digit and goes with it, as in "-5", "£5" or "-.05". The
// number is at `start`, and the word before it ends at `from`.
pub fn sign_at(text: Str, from: Int, start: Int) -> Str {
  if not starts_with_numeral(text[start..]) { return "" }
  gap = text[from..start]
  bare = gap.trim_suffix(".")
  is_full_stop = bare.ends_with(".") or from > 0 and bare is "" | ")"
  if bare != gap and is_full_stop { return "" }

  (rest, run) =
    unicode.split_suffix_where(bare, char => is_unit(char) or is_minus(char) or char is '+' | '<')
  touches_word = from > 0 and rest is "" | ")" | "."
  var sign = if touches_word { after_link(run, ends_with_numeral(text[..from])) } else { run }
  while sign.starts_with("--") { sign = sign[2..] }  // That's a dash.
  gap[bare.size - sign.size..]
}

// In "7%-9%" or "p<-5", the first sign that isn't a unit only links the two words.
fn after_link(run: Str, follows_number: Bool) -> Str {
  (unit, rest) = unicode.split_prefix_where(run, is_unit)
  if not unit.is_empty() and not follows_number { return run }
  rest.strip_prefix("--") else rest[rest.first_chars(1).size..]
}

// As in "40%".
pub fn unit_starting(text: Str) -> Str { unicode.split_prefix_where(text, is_unit).0 }

// The comparison that a text ends with, if any, and the spaces after it.
pub fn comparison_ending(text: Str) -> Str {
  (rest, ending) =
    unicode.split_suffix_where(text, char => is_comparison(char) or is_inline_space(char))
  is_margin = rest.is_empty() or rest.ends_with("\n")
  unicode.split_prefix_where(ending, char => is_inline_space(char) or is_margin and char == '>').1
}

// The comparison that a text starts with, if any, and the spaces before it.
pub fn comparison_starting(text: Str) -> Str {
  beginning =
    unicode.split_prefix_where(text, char => is_comparison(char) or is_inline_space(char)).0
  unicode.split_suffix_where(beginning, is_inline_space).0
}

// Some of a text, with a space in place of the ">" that begins each line of a block.
pub fn without_margins(text: Str, start: Int, end: Int) -> Text {
  var kept = "", at = start
  for line in text[start..end].split_inclusive('\n') {
    // The first line may begin partway through its margin.
    above = unicode.split_suffix_where(text[..at], may_be_in_margin).0
    begins_line = above.is_empty() or above.ends_with("\n")
    margin = if begins_line {
      min(above.size + margin_size(text, above.size) - at, line.size)
    } else {
      0
    }

    kept += if margin > 0 { " {line[margin..]}" } else { line }
    at += line.size
  }

  kept
}

// A ">" that the line above lacks is a sign if it's in the middle of a sentence, as it is where
// "p > .05" was wrapped after the p.
fn margin_size(text: Str, line_start: Int) -> Int {
  (margin, rest) = split_margin(text[line_start..])
  if not margin.has('>') { return 0 }
  above = last_line(text[..line_start].trim_suffix("\n")).trim_end()
  is_wrapped = margin.count(">") == split_margin(above).0.count(">") + 1
    and not unicode.split_suffix_where(above, unicode.is_word_char).1.is_empty()
    and not rest.first_chars(1).char_list().any(unicode.is_upper)
  if is_wrapped { margin.cut_last('>').0.size } else { margin.size }
}

fn split_margin(line: Str) -> (Str, Str) { unicode.split_prefix_where(line, may_be_in_margin) }

fn may_be_in_margin(char: Char) -> Bool { is_inline_space(char) or char == '>' }

fn is_amount(char: Char) -> Bool { char == '%' or unicode.category(char) == :currency_symbol }

fn is_unit(char: Char) -> Bool { is_amount(char) or char == '°' }

fn is_comparison(char: Char) -> Bool { char is '<' | '>' | '≤' | '≥' | '=' }
