// How each style cites a reading.
import json { Json }
import unicode
import ../text/accents { folded }
import ../text/citations { is_page_label, is_page_number, no_date }
import ../text/links { split_at_link }
import ./sources { Reading, Source }

pub table Style | label: Str | heading: Str {
  apa           | "APA"      | "References"
  mla           | "MLA"      | "Works Cited"
}

pub Style is Json

// The authors are written as `names` between brackets, and as `subject` in a sentence. The `title`
// is empty unless the citation needs it.
pub data Form { style: Style, names: Text, subject: Text, year: Text, title: Text }

// The source is one of the `sources`.
pub fn Form.new(source: Source, sources: [Source], style: Style) -> Form {
  needs_title = style == :mla and sources.count(other => have_same_names(source, other)) > 1
  Form {
    style,
    names: names_of(source, if style == :apa { "&" } else { "and" }),
    subject: names_of(source, "and"),
    year: year_of(source),
    title: if needs_title { title_of(source) } else { "" },
  }
}

pub fn year_of(source: Source) -> Text {
  if source.reading.year.is_empty() { no_date } else { source.reading.year }
}

pub fn title_of(source: Source) -> Text {
  if source.title.key().is_empty() { "" } else { source.reading.title }
}

// MLA's form of a "Published in" that ends with a link, as in "Sea Letters, 2020, www.sea.org".
pub fn with_year_before_link(reading: Reading) -> Text? {
  if reading.year.is_empty() { return none }
  (before, link) = try split_at_link(reading.published_in)
  publisher = unicode.trim(before.strip_suffix(".") else before.trim_suffix(","))
  if publisher.is_empty() {
    "{reading.year}, {link}"
  } else {
    "{publisher}, {reading.year}, {link}"
  }
}

fn have_same_names(one: Source, other: Source) -> Bool {
  one.reading.author == other.reading.author
    or folded(names_of(one, "and")) == folded(names_of(other, "and"))
}

// The citations that don't say which reading they're for. In MLA, that includes one that has no
// title beside one that has.
pub fn ambiguous_forms(sources: [Source], style: Style) -> List<Form> {
  var forms = List<Form>(), told = Set<Int>()
  for position, source in sources {
    if told.has(position) { continue }
    alike =
      List.filled_by(sources.size, at => at).filter(at => are_alike(source, sources[at], style))
    if alike.size > 1 { forms.push(Form(source, sources, style)) }
    for at in alike { told.add(at) }
  }

  forms
}

fn are_alike(one: Source, other: Source, style: Style) -> Bool {
  if not have_same_names(one, other) { return false }
  match style {
    :apa => unicode.equals_no_case(year_of(one), year_of(other))
    :mla => one.title.key() == other.title.key() or one.title.key().is_empty()
  }
}

fn names_of(source: Source, conjunction: Str) -> Text {
  if source.reading.author_kind != :people { return source.reading.author }
  authors = source.byline.authors
  if authors.are_many() { return "{authors.named[0].surname} et al." }
  authors.named.map(author => author.surname).join(" {conjunction} ")
}

// What goes between a citation's brackets, as in "Lee, 2020, p. 4" or "Lee 4".
pub fn Form.citation(self, page: Str = "") -> Text {
  var work = @names
  if @style == :apa { work += ", {@year}" }
  if not @title.is_empty() { work += ", “{@title}”" }
  @style.with_page(work, page)
}

// The same where the names stand just before the brackets. MLA has a title there, or else the year.
pub fn Form.after_names(self, page: Str) -> Text {
  if @title.is_empty() {
    Style.apa.with_page(@year, page)
  } else {
    @style.with_page("“{@title}”", page)
  }
}

fn Style.with_page(self, work: Str, page: Str) -> Text {
  place = @locator(page)
  if place.is_empty() { return work }
  if self == :mla and is_page_number(place) { "{work} {place}" } else { "{work}, {place}" }
}

// As in "Lee and Rao (2020)".
pub fn Form.in_sentence(self) -> Text {
  if @style == :apa { "{@subject} ({@year})" } else { @subject }
}

// A page as the style writes it. Only one in figures gets its "p.", since she may have typed
// anything, and something like "para. 3" has to be left as it is.
pub fn Style.locator(self, typed: Str) -> Text {
  page = typed.trim()
  if self == :mla { return without_label(page) }
  if page.is_empty() or not page[0].is_digit() { return page }
  with_label(page, page.contains("-") or page.contains("–"))
}

// The "xii" of a citation that has been read is known to be a page, so it can get the label that a
// `locator` wouldn't give it. A list of those is several pages too, and not just a range.
pub fn Style.label_roman(self, page: Str) -> Text {
  first = page.cut_in(ascii_set(" ,-")).0.cut_text("–").0
  if self == :mla or not is_page_number(first) or first[0].is_digit() { return page }
  with_label(page, first != page)
}

fn with_label(page: Str, are_several: Bool) -> Text {
  if are_several { "pp. {page}" } else { "p. {page}" }
}

fn without_label(page: Str) -> Str {
  (label, some(rest)) = page.cut_in(ascii_set(". ")) else return page
  if is_page_label(label.lower_ascii()) and is_page_number(rest.trim()) {
    rest.trim()
  } else {
    page
  }
}
