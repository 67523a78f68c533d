import json
import test_tabs { BrowserTab, css, open_blank_tab }
import ./display/lines { lines_of }
import ./revising/quoting { Extent, extents_for, quote }
import ./revising/target { Target }
import ./rules/library { Library }
import ./rules/review { Review }
import ./rules/sources { AuthorKind, Reading }
import ./rules/styles { Style }
import ./rules/verdict { Category }

pub const corals =
  "When ocean temperatures rise, corals expel the algae that live in their tissues."

pub const towns = "Coastal towns then lose their fishing income."

pub const lee = Reading {
  id: 1,
  author: "Lee",
  author_kind: :people,
  year: "2020",
  title: "Reefs",
  published_in: "Ocean Press",
  text: "{corals} {towns} Bleaching is not always fatal to the colony.",
}

pub const earlier_lee = Reading {
  id: 2,
  author: "Lee",
  author_kind: :people,
  year: "2019",
  text: "Parrotfish graze on the seaweed that would smother young corals.",
}

pub const grazers = Reading { ..earlier_lee, author: "Jin Lee", title: "Grazers" }

pub const rao = Reading {
  id: 3,
  author: "Rao",
  author_kind: :people,
  year: "2020",
  text: "Winter temperatures fell to -5 degrees in the valleys. The gap was significant at p < .05 in both trials. Entry costs $40 for adults, and prices rose 5% last year.",
}

pub const diaz = Reading {
  id: 4,
  author: "Diaz",
  author_kind: :people,
  year: "2021",
  text: "Bees visit the or- chards that line the river.[3] Fruit growers[4, 5] then earn a steady income. Both pre- and post-war surveys found the same pattern.",
}

pub const who = Reading {
  ..lee,
  author: "World Health Organization",
  author_kind: :organization,
  short_name: "WHO",
}

pub const long_title = "Why warming oceans make corals expel their algae"

// A reading whose title is its first line too.
pub const titled = Reading {
  ..lee,
  author: "Jin Lee",
  title: long_title,
  text: "{long_title}\n{corals} {towns}",
}

// Some of Lee's words, without and with their marks.
pub const expel = "corals expel the algae that live in their tissues"
pub const q = "\"{expel}\""
pub const curly = "“{expel}”"
pub const sadly = "Sadly, {expel}."

// Opens the page with one short reading by Lee, unless it's given others.
pub fn open_with(
  draft: Str,
  terms: List<Text> = [],
  readings: List<Reading> = [lee],
) -> BrowserTab {
  tab = open_blank_tab()
  tab.store(:local, "readings", json.encode(readings))
  tab.store(:local, "terms", `{"terms": ` + json.encode(terms) + "}")
  tab.visit("/")
  tab.type("Your draft", draft)
  tab
}

// The summary's figures: quoted, copied, closely paraphrased, technical terms and unmatched.
pub fn figures(tab: BrowserTab) -> Text { tab.texts(css(".totals dd")).join(", ") }

// Whether the page would say "Quoted exactly, with credit" anywhere in the draft.
pub fn has_tick(draft: Str, readings: List<Reading> = [lee]) -> Bool {
  library = Library(readings)
  lines_of(Review(draft, library, []), library.sources)
    .any(line => { line.notes.any(note => note is :quoted_from(_)) })
}

// The draft after Quote it has been used on its first warning.
pub fn mended(
  draft: Str,
  extent: Extent,
  readings: List<Reading> = [lee],
  style: Style = :apa,
  page: Str = "",
) -> Text {
  library = Library(readings)
  review = Review(draft, library, [])
  warning = review.warnings[0]
  target = Target { review, warning, source: library.sources[warning.passage.source], style }
  quote(target, extent, page, library).apply(draft) else panic("the draft is unchanged")
}

// The draft after its first warning's button has been pressed, and the first choice accepted.
pub fn pressed(draft: Str, readings: List<Reading> = [jin], page: Str = "") -> Text {
  library = Library(readings)
  review = Review(draft, library, [])
  warning = review.warnings[0]
  target = Target { review, warning, source: library.sources[warning.passage.source] }
  quote(target, extents_for(target, library)[0], page, library).apply(draft)
    else panic("the draft is unchanged")
}

// The originals that the page lays under a draft's sentences.
pub fn originals(draft: Str, readings: List<Reading>) -> List<Text> {
  library = Library(readings)
  lines_of(Review(draft, library, []), library.sources)
    .flat_map(line => line.findings)
    .map(finding => finding.comparison.source.phrases.map(phrase => phrase.text).join(""))
}

// All that the page says under a draft: each warning's concern, and each note.
pub fn remarks(draft: Str, readings: List<Reading> = [jin]) -> List<Text> {
  library = Library(readings)
  lines_of(Review(draft, library, []), library.sources).flat_map(line => {
    line.findings.map(finding => Text(finding.comparison.concern.name))
      + line.notes.map(note => if note is :quoted_from(_) { Text("tick") } else { Text("inexact") })
  })
}

pub fn by_jin(text: Text) -> List<Reading> { [Reading { ..jin, text }] }

pub const reworded =
  "When sea temperatures increase, corals eject the algae that reside in their tissues."

// A reading that begins with its authors' names.
pub const team = Reading {
  ..lee,
  author: "Jin Lee, Priya Rao and Mei Chen",
  text: "Jin Lee, Priya Rao and Mei Chen\n{corals}",
}

// One that cites it.
pub const survey = Reading {
  ..diaz,
  author: "Ana Diaz",
  title: "Review",
  text: "Lee et al. (2020) found that warm water harms reefs in every ocean. Hot summers (Smith et al., 2017) kill young fish.",
}

// One that names its own author.
pub const cdc = Reading {
  id: 5,
  author: "Centers for Disease Control and Prevention",
  author_kind: :organization,
  year: "2022",
  text: "The Centers for Disease Control and Prevention recommends that teenagers sleep eight to ten hours. Most high school students do not get enough sleep on school nights.",
}

// A letter for each word: Quoted, Copied, Paraphrased, Term, or a dot for unmatched.
pub fn letters_of(review: Review) -> Text { review.categories.map(letter).join("") }

table letter(category: Category) -> Text {
  :quoted    => "Q"
  :copied    => "C"
  :close     => "P"
  :term      => "T"
  :unmatched => "."
}

pub const jin = Reading { ..lee, author: "Jin Lee", text: corals }

pub const storms = Reading {
  id: 6,
  author: "Priya Rao and Mei Chen",
  author_kind: :people,
  year: "2018",
  title: "Storms",
  text: "Winter storms break the tallest branches of old reefs.",
}

// One draft in either style.
pub const in_apa =
  "Sadly, {curly} (Lee, 2020, p. 4). Storms matter too (Rao & Chen, 2018, pp. 14–16)."

pub const in_mla = "Sadly, {curly} (Lee 4). Storms matter too (Rao and Chen 14–16)."

pub table Who | author: Str               | kind: AuthorKind {
  alone       | "Jin Lee"                 | :people
  two         | "Lee, J., & Rao, P."      | :people
  three       | "Lee, Rao & Chen"         | :people
  other       | "Dr. P. Rao Jr."          | :people
  earlier     | "Lee, Jin (Ed.)"          | :as_typed
  company     | "Lee Bros. Fishing, Inc." | :organization
}

pub table Work | year: Str  | title: Str {
  plain        | "2020"     | "Reefs"
  lettered     | "2020b"    | "Reefs: Why? A “new” reply to Rao (2019)"
  older        | "2019"     | "The '68 divers' 5\" knives"
  numbered     | "2020"     | "2019"
  undated      | ""         | "When ocean temperatures rise, corals expel the algae that live there"
  untitled     | "in press" | ""
}

pub fn reading_of(id: Int, author: Who, work: Work, text: Str) -> Reading {
  Reading {
    id,
    author: author.author,
    author_kind: author.kind,
    year: work.year,
    title: work.title,
    text,
  }
}
