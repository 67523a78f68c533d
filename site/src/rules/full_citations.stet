// Reads a citation that has one reading's authors, and nothing else but her page and its year or
// title. It's about to be written over, so every word and sign in it has to be accounted for.
import unicode
import ../text/citations {
  is_labeled_page, is_page_label, is_page_number, is_year, no_date, year_at,
}
import ../text/prose { Prose }
import ../text/span { Span }
import ./sources { Source }
import ./styles { Style }
import ./titles { Length, Phrase, Title, has_mark, is_title_mark }
import ./years { year_fit }

// `source` is a position among the sources. The `page` is as she typed it, with its `label` apart.
// What's `before` and `after` is hers, such as the "See " and the stop of "(See Lee, 2020.)".
pub data FullCitation {
  source: Int,
  has_short_name: Bool,
  label: Text,
  page: Text,
  before: Text,
  after: Text,
}

// Which of a citation's words give what.
type Parts { names: Span, year: Span?, title: Title?, page: Span }

// The `text` is what's between brackets or semicolons. It's none if it could mean several readings.
pub fn read_full(text: Str, sources: [Source], style: Style) -> FullCitation? {
  cited = Prose("({text})")
  start = words_of_signal(cited)
  namings = sources.map(source => source.byline.full_naming(cited, start))
  var fitting = List<(Int, Parts)>()
  for position, source in sources {
    names = namings[position] else continue
    if read_parts(cited, names, source, sources, style) is some(parts) {
      fitting.push((position, parts))
    }
  }

  (position, parts) = try fitting.max_by(((_, found)) => found.title_fit())
  source = sources[position]

  // A given name doesn't tell two readings apart.
  for other, rival in sources {
    if other == position { continue }
    is_namesake = rival.byline.has_same_surnames(source.byline)
    names = (if is_namesake { some(parts.names) } else { namings[other] }) else continue
    theirs = read_parts(cited, names, rival, sources, style) else continue
    if theirs.title_fit() >= parts.title_fit() { return none }
  }

  (label, page) = label_and_page(cited, parts.page)
  FullCitation {
    source: position,
    has_short_name: source.byline.is_short_name(cited, parts.names),
    label,
    page,
    before: opening(cited, parts.names),
    after: ending(cited, parts, source),
  }
}

fn Parts.title_fit(self) -> Int { Int(@title?.length else Length.shortened) }

fn read_parts(
  cited: Prose,
  names: Span,
  source: Source,
  sources: [Source],
  style: Style,
) -> Parts? {
  if names.start != words_of_signal(cited) { return none }
  var year = if has_mark(cited.gap_before(names.end)) {
    none
  } else {
    own_year(cited, names.end, source)
  }

  title = own_title(cited, year?.end else names.end, source)
  var start = title?.words.end else year?.end else names.end
  if year is none {
    year = own_year(cited, start, source)
    start = year?.end else start
  }

  parts = Parts { names, year, title, page: Span { start, end: cited.words.size } }

  // "(young)" and "(Lee's)" don't cite anyone.
  is_mere_word = names.end == cited.words.size
    and not has_capital(cited.excerpt(names))
    and has_capital(source.reading.author)
  is_possessive = cited.words[names.end - 1].key.ends_with("'s")
    and not Phrase(source.reading.author).key().ends_with("'s")
  if is_mere_word or is_possessive or not has_plain_punctuation(cited, parts, source) {
    return none
  }

  if parts.page.size() == 0 { return parts }
  if is_page(cited, parts.page) and not may_be_year(cited, parts, sources, style) {
    parts
  } else {
    none
  }
}

fn has_capital(text: Str) -> Bool { text.char_list().any(unicode.is_upper) }

// How many words a "see" or a "see also" takes up, at the start. "(See, 2020)" cites Lisa See.
pub fn words_of_signal(cited: Prose) -> Int {
  [see, next, ..] = cited.words else return 0
  is_name = not cited.gap_before(1).char_list().all(Char.is_space)
    or next.key is "and" | "et"
    or next.key[0].is_digit()
  if see.key != "see" or is_name { 0 } else if next.key == "also" { 2 } else { 1 }
}

// It may be something like "in press".
fn own_year(cited: Prose, start: Int, source: Source) -> Span? {
  if Phrase(source.reading.year).whole_at(cited, start) is some(typed) { return typed }
  year = year_at(cited, start, Span { start, end: cited.words.size })
  if year.size() == 0 { return none }
  key = if year.size() == 1 { cited.words[start].key } else { no_date }
  if year_fit(key, source.reading) == :exact { year } else { none }
}

// Without its marks, a title has to have a capital or be whole, and mustn't look like a page.
fn own_title(cited: Prose, start: Int, source: Source) -> Title? {
  title = try source.title.title_at(cited, start)
  if has_mark(cited.gap_before(start)) {
    return if has_mark(cited.gap_before(title.words.end)) { title } else { none }
  }

  is_plain = cited.is_capitalized(start) or title.length == :whole
  if is_plain and not is_page(cited, Span { start, end: cited.words.size }) { title } else { none }
}

// As in "4", "xii", "pp. 4–6, 9" or "ch. 2, para. 3", but not "4, 2019".
fn is_page(cited: Prose, words: Span) -> Bool {
  every at in words.start..words.end {
    (key, gap) = (cited.words[at].key, cited.gap_before(at))
    is_number = is_page_number(key)
      and (not cited.is_capitalized(at)
        or at > words.start and is_labeled_page(cited, at - 1, words))
    (is_number or is_labeled_page(cited, at, words))
      and (at == words.start
        or gap.char_list().all(char => is_divider(char) or char is '-' | '–' | '—')
          and not (gap.has(',') and is_likely_year(key)))
  }
}

// Four digits with no label are a page only as MLA writes one, and never if they're a reading's
// year.
fn may_be_year(cited: Prose, parts: Parts, sources: [Source], style: Style) -> Bool {
  key = cited.words[parts.page.start].key
  is_year(key)
    and (parts.year is not none
      or cited.gap_before(parts.page.start).has(',')
      or sources.any(source => year_fit(key, source.reading) != :other_year)
      or style == :apa and parts.title is none and is_likely_year(key))
}

fn is_likely_year(key: Str) -> Bool { is_year(key) and "1500" <= key[..4] <= "2099" }

// Around the parts there are only commas and the like, a title's marks, and the reading's own
// signs.
fn has_plain_punctuation(cited: Prose, parts: Parts, source: Source) -> Bool {
  reading = source.reading
  spans =
    [some(parts.names), parts.year, parts.title?.words, some(parts.page)].filter_map(span => span)
  spans.flat_map(span => [span.start, span.end]).all(at => {
    is_by_title = parts.title is some(title) and (at == title.words.start or at == title.words.end)
    inner_gap(cited, at).char_list().all(char => {
      is_divider(char)
        or is_by_title and (is_title_mark(char) or reading.title.contains("{char}"))
        or at <= parts.names.end and reading.author.contains("{char}")
        or parts.year is some(year)
          and year.start <= at <= year.end
          and reading.year.contains("{char}")
    })
  })
}

fn is_divider(char: Char) -> Bool { char.is_space() or char is ',' | '.' | ':' }

// The gap before a word, without the citation's own brackets.
fn inner_gap(cited: Prose, at: Int) -> Str {
  gap = cited.gap_before(at)
  if at == 0 { gap[1..] } else if at == cited.words.size { gap[..gap.size - 1] } else { gap }
}

fn opening(cited: Prose, names: Span) -> Text {
  signs = unicode.split_prefix_where(inner_gap(cited, names.start), is_divider).1
  cited.text[1..cited.words[names.start].start - signs.size]
}

// A stop at the end is her sentence's, unless it closes the likes of "et al.", "Inc." or "n.d.".
fn ending(cited: Prose, parts: Parts, source: Source) -> Text {
  end = cited.words.size
  (signs, spaces) = unicode.split_suffix_where(inner_gap(cited, end), Char.is_space)
  key = cited.words[end - 1].key
  is_ours = parts.page.size() == 0
    and (key == "al"
      or key.size == 1
      or [source.reading.author, source.reading.short_name, source.reading.year].any(
        typed => typed.contains("{cited.spelling(end - 1)}.")
      ))
  if signs.ends_with(".") and not is_ours { ".{spaces}" } else { spaces }
}

fn label_and_page(cited: Prose, words: Span) -> (Text, Text) {
  if words.size() == 0 { return ("", "") }
  typed = single_spaced(cited.excerpt(words))
  if not is_page_label(cited.words[words.start].key) { return ("", typed) }
  page = single_spaced(cited.excerpt(Span { ..words, start: words.start + 1 }))
  (typed.trim_suffix(page), page)
}

pub fn single_spaced(text: Str) -> Text { unicode.words(text).join(" ") }
