// How each style cites a reading.
import json { Json }
import ../text/citations { is_page_label, is_page_number, no_date }
import ./sources { Source }

pub table Style | label: Str {
  apa           | "APA"
  mla           | "MLA"
}

pub Style is Json

// The authors are written as `names` between brackets, and as `subject` in a sentence.
pub data Form { style: Style, names: Text, subject: Text, year: Text }

pub fn Form.new(source: Source, style: Style) -> Form {
  Form {
    style,
    names: names_of(source, if style == :apa { "&" } else { "and" }),
    subject: names_of(source, "and"),
    year: if source.reading.year.is_empty() { no_date } else { source.reading.year },
  }
}

fn names_of(source: Source, conjunction: Str) -> Text {
  if source.reading.author_kind != :people { return source.reading.author }
  authors = source.byline.authors
  if authors.are_many() { return "{authors.named[0].surname} et al." }
  authors.named.map(author => author.surname).join(" {conjunction} ")
}

// What goes between a citation's brackets, as in "Lee, 2020, p. 4" or "Lee 4".
pub fn Form.citation(self, page: Str = "") -> Text {
  work = if @style == :apa { "{@names}, {@year}" } else { @names }
  place = @style.locator(page)
  if place.is_empty() { return work }
  if @style == :mla and is_page_number(place) { "{work} {place}" } else { "{work}, {place}" }
}

// As in "Lee and Rao (2020)".
pub fn Form.in_sentence(self) -> Text {
  if @style == :apa { "{@subject} ({@year})" } else { @subject }
}

// Something like "para. 3" is left as it was typed.
pub fn Style.locator(self, typed: Str) -> Text {
  page = typed.trim()
  if self == :mla { return without_label(page) }
  if page.is_empty() or not page[0].is_digit() { return page }
  if page.contains("-") or page.contains("–") { "pp. {page}" } else { "p. {page}" }
}

fn without_label(page: Str) -> Str {
  (label, some(rest)) = page.cut_in(ascii_set(". ")) else return page
  if is_page_label(label.lower_ascii()) and is_page_number(rest.trim()) {
    rest.trim()
  } else {
    page
  }
}
