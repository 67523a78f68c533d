// Reads citations such as "(Lee, 2020, p. 4)", "Lee (2020)" and "(p. 4)".
import unicode
import ../matching/vocabulary { is_grammar, stands_for_others }
import ./abbreviations { is_abbreviation }
import ./full_stops { gap_after_citation }
import ./prose { Prose }
import ./span { Span }

const months_and_seasons: List<Text> = """
  january february march april may june july august september october november december
  jan feb mar apr jun jul aug sep sept oct nov dec spring summer autumn fall winter
  """.words()
  .list()
  .map(word => Text(word))

pub const no_date = "n.d."

// A part that's left out is an empty span, at the place where it would go.
pub data Citation { span: Span, name: Span, year: Span, page: Span }

// Whether it cites someone by name and year. "(March, 2016)" does, but "(March 2016)" and
// "(Late March–April 2016)" are only dates.
pub fn Citation.has_name_and_year(self, prose: Prose) -> Bool {
  if @name.size() == 0 or @year.size() == 0 { return false }
  name = unicode.lower(prose.excerpt(@name) + prose.gap_before(@year.start))
  if name.has(',') { return true }
  parts = unicode
    .split_where(name, char => not unicode.is_letter(char))
    .filter(part => part is not ("" | "early" | "mid" | "late" | "last" | "and"))
  parts.is_empty() or not parts.all(part => months_and_seasons.has(part))
}

// As in "(Lee, 2020)", and not "Lee (2020)".
pub fn Citation.has_name_inside(self, prose: Prose) -> Bool {
  @name.size() > 0 and (@name.end == @span.end or not prose.gap_before(@name.end).has('('))
}

// A parenthesis may hold several, with semicolons between them. The `names` and the text's labels
// are taken for names whatever they look like. "(4)" is a citation if the style `has_plain_pages`.
pub fn citations_in(
  prose: Prose,
  sentence: Span,
  names: [Span] = [],
  has_plain_pages: Bool = false,
) -> List<Citation> {
  known = names + prose.labels.filter(label => label.overlaps(sentence))
  var parts = List<Span>(), is_inside = false
  for at in sentence.start..sentence.end {
    gap = if known.any(name => name.start < at < name.end) {
      " "
    } else {
      gap_after_citation(prose, at)
    }

    if gap.bytes.last_where(byte => byte is '(' | ')') is some(bracket) {
      is_inside = bracket == '('
    }

    if not is_inside { continue }
    if gap.has('(') or gap.has(';') { parts.push(Span { start: at, end: at }) }
    parts[parts.size - 1].end = at + 1
  }

  parts.filter_map(part => read_citation(prose, part, sentence, known, has_plain_pages))
}

fn read_citation(
  prose: Prose,
  part: Span,
  sentence: Span,
  names: [Span],
  has_plain_pages: Bool,
) -> Citation? {
  var figures = part.start
  while figures < part.end
      and (names.any(name => name.has(figures))
        or year_at(prose, figures, part).size() + page_at(prose, figures, part).size() == 0) {
    figures += 1
  }

  year = year_at(prose, figures, part)
  page = page_at(prose, year.end, part)
  is_name_outside = figures == part.start and year.size() > 0 and may_follow_name(prose, figures)
  name = name_ending(prose, names, Span {
    start: if is_name_outside { sentence.start } else { part.start },
    end: figures,
  })

  var start = name.start
  while start > part.start and is_signal(prose.words[start - 1].key) { start -= 1 }

  // "(Lee)" and "(Lee 4)" are citations, but "(4)" and "(as in Oslo)" aren't.
  has_label = is_labeled_page(prose, page.start, part)
  is_all_of_part =
    (name.size() > 0 or has_plain_pages) and start == part.start and page.end == part.end
  if year.size() == 0 and not has_label and not is_all_of_part { return none }
  Citation { span: Span { start, end: page.end }, name, year, page }
}

// The years that go with the name at `name`, as in "Lee et al. (2019)", "(Lee, 2019, 2020)" or
// "— Lee, 2019".
pub fn years_cited(prose: Prose, name: Int) -> List<Text> {
  var is_someone_else = false
  for at in name + 1..prose.words.size {
    (key, gap) = (prose.words[at].key, prose.gap_before(at))
    if not gap.char_list().all(may_be_in_citation) or prose.follows_blank_line(at) { break }
    if gap.has('.') and not is_abbreviation(prose, at - 1) { break }

    years = years_from(prose, at)
    if not years.is_empty() {
      if is_in_parentheses(prose, at) and not gap.has('(') { return years }

      // These aren't Lee's: "Unlike Lee, Smith (2019) says" and "For Lee, 2019 was".
      is_subject = gap.trim() == "," and prose.gap_before(at + 1) == " "
      return if is_someone_else or is_subject { [] } else { years }
    }

    if key is "and" | "et" or gap.has('&') {
      is_someone_else = false
    } else if key.size > 1 and not stands_for_others(key) and key is not ("jr" | "sr") {
      if not prose.is_capitalized(at) or gap.has('(') { break }
      is_someone_else = is_someone_else or gap.has(',')
    }
  }

  []
}

fn may_be_in_citation(char: Char) -> Bool {
  char is ' ' | '\u{a0}' | '\r' | '\n' | ',' | '.' | '&' | '(' | '\'' | '’' | '*'
}

pub fn is_in_parentheses(prose: Prose, at: Int) -> Bool {
  prose.text[prose.words[at].end..].bytes.first_where(byte => byte is '(' | ')') == ')'
}

// The list of years that begins at `start`, if one does, without their pages.
pub fn years_from(prose: Prose, start: Int) -> List<Text> {
  rest = Span { start, end: prose.words.size }
  var years = List<Text>(), at = start
  while at < rest.end and (at == start or not prose.gap_before(at).has(')')) {
    (key, year) = (prose.words[at].key, year_at(prose, at, rest))
    if year.size() > 0 {
      years.push(if year.size() == 1 { key } else { no_date })
      at = year.end
    } else if at > start and is_labeled_page(prose, at, rest) {
      at += 2
    } else if at > start and (key == "and" or key[0].is_digit()) {
      at += 1
    } else {
      break
    }
  }

  years
}

// Where the years and pages that follow a name end, as in "Lee (2019, p. 4)", "(Lee 4)" or
// "— Lee, 2019". The `sentence` is that of the next word.
pub fn figures_after(prose: Prose, name: Span, sentence: Span) -> Int {
  start = name.end

  // A name may end with a bracket of its own, as "Lee (Ed.)" does.
  is_unclosed = prose.excerpt(name).count("(") > prose.excerpt(name).count(")")
  gap = gap_after_citation(prose, start).replace_first(")", if is_unclosed { "" } else { ")" })
  is_next = not prose.follows_blank_line(start)
    and (prose.is_label(start)
      or gap.char_list().all(char => char == ':' or may_be_in_citation(char)))
  is_cited = is_in_parentheses(prose, start)
    or is_labeled_page(prose, start, sentence)
    or not years_cited(prose, start - 1).is_empty()
  if is_next and is_cited { figures_end(prose, start, sentence) } else { start }
}

// Where the years and pages that begin at `start` end. A title may be among them.
pub fn figures_end(prose: Prose, start: Int, sentence: Span) -> Int {
  var part = Span { start, end: start }
  while part.end < sentence.end and (part.end == start or not ends_part(prose, part.end)) {
    part.end += 1
  }

  var end = start
  while end < part.end {
    key = prose.words[end].key
    next = max(year_at(prose, end, part).end, page_at(prose, end, part).end)
    if next > end {
      end = next
    } else if prose.is_label(end)
        or end + 1 == part.end and is_page_number(key)
        or end > start and key == "and" and year_at(prose, end + 1, part).size() > 0 {
      end += 1
    } else {
      break
    }
  }

  end
}

// Whether a bracket or a semicolon comes before this word.
pub fn ends_part(prose: Prose, at: Int) -> Bool {
  gap_after_citation(prose, at).bytes.any(byte => byte is '(' | ')' | ';')
}

// As in "2019", "2019b" or "n.d.".
pub fn year_at(prose: Prose, start: Int, part: Span) -> Span {
  size = match prose.words[start..part.end] {
    [first, ..] if is_year(first.key) => 1
    [first, second, ..] if first.key == "n" and second.key == "d" => 2
    else => 0
  }

  Span { start, end: start + size }
}

pub fn is_year(key: Str) -> Bool { key.bytes.skip(0, ascii_set("0123456789")) == 4 }

// As in "p. xii" or "pp. 4–5". A plain "4" will do at the end of a citation.
fn page_at(prose: Prose, start: Int, part: Span) -> Span {
  var end = start
  while end < part.end {
    if is_labeled_page(prose, end, part) {
      end += 2
    } else if prose.words[end].key[0].is_digit() {
      end += 1
    } else {
      break
    }
  }

  is_plain = end == part.end and year_at(prose, start, part).size() == 0
  Span { start, end: if is_plain or is_labeled_page(prose, start, part) { end } else { start } }
}

// With its comma, the "P." of "Smith, P., 2019" is an initial.
pub fn is_labeled_page(prose: Prose, at: Int, part: Span) -> Bool {
  [label, number, ..] = prose.words[at..part.end] else return false
  (is_page_label(label.key) or label.key is "para" | "paras" | "ch" | "chapter")
    and not prose.gap_before(at + 1).has(',')
    and is_page_number(number.key)
}

pub fn is_page_label(key: Str) -> Bool { key is "p" | "pp" | "pg" | "page" | "pages" }

pub fn is_page_number(text: Str) -> Bool {
  not text.is_empty() and (text[0].is_digit() or text.trim_chars(ascii_set("ivxl")).is_empty())
}

pub fn is_signal(key: Str) -> Bool { key is "see" | "also" | "cf" | "e" | "g" | "ibid" }

fn may_follow_name(prose: Prose, at: Int) -> Bool {
  between = prose.gap_before(at).cut('(').0.replace("\u{a0}", " ")
  between.trim() is "" | "'" | "’" or at > 0 and prose.words[at - 1].key == "al"
}

// The name that these words end with, such as "Smith", "Smith and Ruiz" or "Smith, J. et al.".
fn name_ending(prose: Prose, names: [Span], words: Span) -> Span {
  var start = words.end
  for at in reverse words.start..words.end {
    key = prose.words[at].key
    if not names.any(name => name.has(at)) {
      // This stops at "others", so "Ruiz and others (2018)" has no name. README.md has that limit.
      if key.size == 1 or key == "and" or stands_for_others(key) and key != "others" { continue }
      if not looks_like_name(prose, at) { break }
    }

    start = at
  }

  Span { start, end: words.end }
}

// "She (2020)" has no name, but "WHO (2020)" and "(smith, 2020)" have.
fn looks_like_name(prose: Prose, at: Int) -> Bool {
  key = prose.words[at].key
  if is_signal(key) { return false }
  if prose.gap_before(at).ends_with("(") and prose.gap_before(at + 1).starts_with(",") {
    return true
  }

  if is_grammar(key) { prose.spelling(at) == key.upper_ascii() } else { prose.is_capitalized(at) }
}
