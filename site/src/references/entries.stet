// Writes a reading's entry in a reference list, and says where it comes.
import ../rules/sources { Reading, Source }
import ../rules/styles { Style, with_year_before_link, year_of }
import ../text/accents { folded }
import ../text/authors { Author, Authors }
import ../text/citations { is_year, no_date }
import ../text/links { split_at_link }
import ../text/prose { Prose }

pub fn entry_for(source: Source, style: Style) -> Text {
  reading = source.reading
  names = with_stop(match reading.author_kind {
    :people if style == :apa => apa_names(source.byline.authors)
    :people => mla_names(source.byline.authors)
    :organization | :as_typed => copy reading.author
  })

  parts: List<Text> = match style {
    :apa => [names, "({year_of(source)}).", with_stop(reading.title), apa_publication(reading)]
    :mla => [
      names,
      if reading.title.is_empty() { "" } else { "“{with_stop(reading.title)}”" },
      mla_publication(reading),
    ]
  }

  joined(parts, " ")
}

fn apa_publication(reading: Reading) -> Text {
  typed = reading.published_in
  if split_at_link(typed) is none { with_stop(typed) } else { typed }
}

fn mla_publication(reading: Reading) -> Text {
  linked = with_year_before_link(reading)
    else return with_stop(joined([reading.published_in, reading.year], ", "))

  // A link's question mark doesn't end the entry.
  "{linked.trim_suffix(".")}."
}

fn joined(parts: [Text], between: Str) -> Text {
  parts.filter(part => not part.is_empty()).join(between)
}

fn with_stop(text: Str) -> Text {
  if text.is_empty() or text[text.size - 1] is '.' | '?' | '!' { text } else { "{text}." }
}

// As in "Lee, J., Rao, P., & Chen, M.".
fn apa_names(authors: Authors) -> Text {
  names =
    authors.named.map(author => joined([author.surname, author.initials(), author.suffix], ", "))
  if authors.has_others { return followed(names.join(", "), "et al.") }
  if names.size == 1 { return names[0] }
  followed(names[..names.size - 1].join(", "), "& {names[names.size - 1]}")
}

// As in "Lee, Jin, and Priya Rao" or "Lee, Jin, et al.".
fn mla_names(authors: Authors) -> Text {
  first = authors.named[0]
  inverted = joined([first.surname, first.given, first.suffix], ", ")
  if authors.are_many() { return followed(inverted, "et al.") }
  second = authors.named.get(1) else return inverted
  followed(inverted, "and {joined([second.given, second.surname, second.suffix], " ")}")
}

// A surname alone needs no comma after it, as in "Lee & Rao".
fn followed(names: Str, rest: Str) -> Text {
  if names.has(',') { "{names}, {rest}" } else { "{names} {rest}" }
}

// Entries go by first surname, and then by year in APA and title in MLA.
pub fn sort_key(source: Source, style: Style) -> (Text, Text, Text) {
  surname = folded(source.byline.authors.named[0].surname)
  (year, title) = (year_key(source), folded(source.title.key()))
  if style == :apa { (surname, year, title) } else { (surname, title, year) }
}

// "n.d." comes before any year, and "in press" after.
fn year_key(source: Source) -> Text {
  if year_of(source) == no_date { return "" }
  Prose(source.reading.year).words.first_where(word => is_year(word.key))?.key
    else folded(source.reading.year)
}
