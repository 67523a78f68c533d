import ../helpers { corals, expel, grazers, lee, long_title, q, titled, towns, who }
import ../rules/library { Library }
import ../rules/sources { AuthorKind, Reading }

const reefs = Reading { ..lee, author: "Jin Lee" }
const tides = Reading { ..lee, author: "Ana Álvarez", year: "2021", title: "Tides", text: "Up." }
const kelp = Reading { ..lee, author: "Rao", year: "2018", title: "Kelp", text: "Kelp sways." }
const joint = Reading { ..lee, author: "Lee and Rao", title: "Joint", text: "Eels hide." }
const team = Reading { ..lee, author: "Lee, Rao and Chen", title: "Team", text: "Rays glide." }

// The titles of the readings that are listed.
fn listed(
  draft: Str,
  readings: List<Reading> = [reefs, grazers, tides, kelp],
  style: Style = :apa,
) -> Text {
  library = Library(readings)
  reference_list(Review(draft, library, []), library.sources, style)
    .map(entry => readings[entry.source].title)
    .join(" ")
}

test listed {
  ""                                        => ""
  "Lee (2020) and Álvarez disagree. Lee is hopeful, unlike Smith (2017)." => "Tides Reefs"
  "Lee is hopeful."                         => "Grazers Reefs"
  "Lee (2011) studies reefs."               => "Grazers Reefs"
  "So it is (Lee, 2019, 2020; Rao, 2018)."  => "Grazers Reefs Kelp"
  "Lee says {q}."                           => "Reefs"
  "Lee says {q}. See Lee (2019)."           => "Grazers Reefs"
  "So it is (Lee, “Grazers” 4). Lee is hopeful." => "Grazers"
  "Lee is hopeful (“Grazers” 4)."           => "Grazers"
  "In “Reefs”, Lee is hopeful."             => "Reefs"
  "Lee’s Reefs is hopeful."                 => "Reefs"
  "Reefs are dying, says Lee."              => "Grazers Reefs"
  "I read “Reefs”."                         => ""
  "We know that {q}."                       => ""
  "She said “Rao is wrong”.\n> So is Lee."  => ""
  "I dive.\nReferences\nRao. (2018). Kelp." => ""
  "Lee is hopeful.\nReferences\nLee, J. (2020). Reefs." => "Grazers Reefs"
  "References\nLee, J. (2020). Reefs. She says {q}." => "Reefs"
}

fn among_teams(draft: Str) -> Text { listed(draft, readings: [reefs, joint, team], style: :mla) }

test among_teams {
  "Lee is hopeful."                              => "Joint Reefs Team"
  "So it is (Lee 4)."                            => "Reefs"
  "Lee (2020) is hopeful."                       => "Reefs"
  "Lee and Rao are hopeful. Lee is the more so." => "Joint"
  "So it is (Lee & Rao, 2020)."                  => "Joint"
  "Lee et al. are hopeful."                      => "Team"
  "Lee, Rao and Chen are hopeful."               => "Team"
  "So it is (Lee 4; Lee and Rao 5)."             => "Joint Reefs"
  "Unlike Lee, Rao is hopeful."                  => "Joint Reefs Team"
  "Lee likes “Joint”."                           => "Joint"
}

test "a name inside an organization's, or inside a cited title, lists nothing" {
  readings: List<Reading> = [Reading { ..who, author: "Rao Foundation", title: "On Rao" }, kelp]
  expect listed("So it is (Rao Foundation, “On Rao” 4).", readings: readings) == "On Rao"
}

test "entries go by first surname whatever its case or accent, and then by year or by title" {
  readings: List<Reading> = [
    Reading { ..lee, author: "Zoe Adams and Al Abel", title: "3" },
    Reading { ..lee, author: "Lee", year: "2020b", title: "b" },
    Reading { ..lee, author: "Lee", year: "in press", title: "A" },
    Reading { ..lee, author: "Lee", year: "", title: "Č" },
    Reading { ..lee, author: "Lee", year: "May 2019", title: "d" },
    Reading { ..lee, author: "Łaz", title: "5" },
    Reading { ..lee, author: "bell hooks", title: "4" },
    Reading { ..lee, author: "Ábel", title: "2" },
  ]
  draft = "Adams, Lee, Łaz, hooks, Ábel."
  expect listed(draft, readings: readings) == "2 3 4 5 Č d b A"
  expect listed(draft, readings: readings, style: :mla) == "2 3 4 5 A b Č d"
}

table Who | author: Str                                       | kind: AuthorKind {
  alone   | "Jin Lee"                                         | :people
  three   | "Jin Lee, Priya Rao and Mei Chen"                 | :people
  two     | "'t Hooft, Jean-Paul, Jr.; García Márquez, Gabriel José" | :people
  earlier | "Dr. Jin Soo Lee (Ed.) / Priya Devi Rao, Mei Chen" | :as_typed
  company | "The Lee Bros. Fishing & Diving Research Company" | :organization
}

table Name | text: Str {
  blank    | ""
  word     | "Corals"
  long     | "Why warming oceans make corals expel their algae"
  sentence | "Why? Coastal towns then lose their fishing income."
  opening  | "The '68 divers and \"their long steel knives"
  closing  | "Warm shallow seas (and the divers' boats)”"
  author   | "Jin Lee and Priya Rao visit warm seas"
}

table Link | text: Str {
  offline  | ""
  doi      | " https://doi.org/10.1000/sea.2020.4"
  site     | " WWW.lee.org/corals/warm-seas?id='4'&"
}

data Details { who: Who, title: Name, publisher: Name, link: Link, is_dated: Bool }
type Shelf = List<Details> where 1 <= it.size <= 3

// Each reading's text begins with all of its details, as a pasted one may.
fn readings_of(shelf: Shelf) -> List<Reading> {
  shelf.map(details => {
    (author, title) = (details.who.author, details.title.text)
    publisher = Text((details.publisher.text + details.link.text).trim())
    year = if details.is_dated { "2020" } else { "" }
    Reading {
      id: 0,
      author,
      author_kind: details.who.kind,
      year,
      title,
      published_in: publisher,
      text: "{author}\n{title}\n{publisher}, {year}\n{corals} {towns}",
    }
  })
}

table Ending | text: Str {
  stop       | "I dive."
  unclosed   | "He said 'so, and \"then"
  quoted     | "We know “corals expel the algae”, and hear it so often from Lee"
  copied     | "Sadly, coastal towns then lose their fishing income (as we"
  cited      | "Lee swims. We know “corals expel the algae”. (Hooft"
  block      | "Lee writes:\n> corals expel the algae"
}

test "whatever her readings are called, pasting the list adds no warning and changes no word" (
  shelf: Shelf,
  ending: Ending,
  style: Style,
  has_blank_line: Bool,
) {
  library = Library(readings_of(shelf))
  draft = "Lee, Hooft and the Lee Bros. Fishing & Diving Research Company agree.\n\n{ending.text}"
  before = Review(draft, library, [])
  entries = List.filled_by(shelf.size, at => Entry {
    source: at,
    text: entry_for(library.sources[at], style),
  })

  pasted = draft + (if has_blank_line { "\n\n" } else { "\n" }) + list_text(entries, style)
  after = Review(pasted, library, [])
  expect after.warnings == before.warnings and after.quotations == before.quotations
  expect reference_list(after, library.sources, style)
    == reference_list(before, library.sources, style)
}

// MLA parts a link from what comes before it.
fn has_publisher(entry: Str, reading: Reading, style: Style) -> Bool {
  is_parted = style == :mla and not reading.year.is_empty()
  link = Link.all[1..].first_where(one => is_parted and reading.published_in.ends_with(one.text))
    else return entry.contains(reading.published_in)
  publisher = reading.published_in.trim_suffix(link.text).trim_suffix(".")
  entry.contains("{publisher}, {reading.year},{link.text}")
}

test "no entry has a word that she didn't give, besides initials and the style's own" (
  shelf: Shelf,
  style: Style,
) {
  for reading in readings_of(shelf) {
    given = Prose("{reading.author} {reading.year} {reading.title} {reading.published_in}").words
    initials = Prose(reading.author.replace("-", " ")).words.map(word => word.key.first_chars(1))
    entry = entry_for(Source(reading), style)
    expect entry.contains(reading.title) and has_publisher(entry, reading, style)
    for word in Prose(entry.replace("(n.d.)", "")).words {
      expect given.any(other => other.key == word.key)
        or initials.has(word.key)
        or word.key is "and" | "et" | "al"
    }
  }
}

test "a bracket that she left open isn't closed by the list" {
  draft = "Lee swims. We know {q}. (Rao"
  expect listed(draft + "\nReferences\nRao. (2018). Kelp.") == "Reefs Kelp"
}

test "pasting a list that has links adds no warning, whoever's entry comes after one" {
  publisher = each("", "Sea Letters, 4(2). ", "Journal of Warm Shallow Seas, ")
    + each("https://doi.org/10.1000/sea.2020.4", "www.example.org/warm/reefs{each("/", ",")}")
  (author, year) = (each("Jin Lee", "bell hooks", "van Dijk, Teun"), each("2020", ""))
  first = Reading { ..lee, author, year, published_in: publisher, text: "{publisher}\n{corals}" }
  library = Library([first, Reading { ..first, title: "Tides" }])
  (draft, style) = ("{author} is right.", each(Style.apa, :mla))
  entries = reference_list(Review(draft, library, []), library.sources, style)
  expect entries.size == 2
  expect Review("{draft}\n{list_text(entries, style)}", library, []).warnings == []
}

test "a year is passed over if its parenthesis cites the author's other reading by title" {
  money = Reading { ..lee, author: "Ida Nakamura", year: "2018", title: "Money" }
  readings: List<Reading> = [money, Reading { ..money, id: 2, year: "2021", title: "Tides" }]
  expect listed("So (Nakamura, 2021, p. 14; Nakamura, “Money” 4).", readings: readings) == "Money"
}
