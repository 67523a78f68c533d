import json
import test_tabs { BrowserTab, css, open_blank_tab }
import ./display/lines { Line, lines_of }
import ./revising/quoting { Extent, extents_for, quote }
import ./revising/target { Target }
import ./rules/library { Library }
import ./rules/quotations { check_quotation }
import ./rules/review { Review }
import ./rules/sources { AuthorKind, Reading, Source }
import ./rules/styles { Style }
import ./rules/verdict { Category }
import ./text/prose { Prose }
import ./text/quote_marks { quoted_spans }
import ./text/sentences { sentences_of }

// Sentences and phrases

pub const corals =
  "When ocean temperatures rise, corals expel the algae that live in their tissues."

pub const towns = "Coastal towns then lose their fishing income."

pub const long_title = "Why warming oceans make corals expel their algae"

pub const reworded =
  "When sea temperatures increase, corals eject the algae that reside in their tissues."

// Some of Lee's words, without and with their marks.
pub const expel = "corals expel the algae that live in their tissues"

pub const q = "\"{expel}\""

pub const curly = "“{expel}”"

pub const sadly = "Sadly, {expel}."

// One draft in either style.
pub const in_apa =
  "Sadly, {curly} (Lee, 2020, p. 4). Storms matter too (Rao & Chen, 2018, pp. 14–16)."

pub const in_mla = "Sadly, {curly} (Lee 4). Storms matter too (Rao and Chen 14–16)."

pub const on_sleep = "During slow-wave sleep, the hippocampus replays the events of the day and transfers them to the neocortex. Tired students recall far less."

// Readings

pub const lee = Reading {
  id: 1,
  author: "Lee",
  author_kind: :people,
  year: "2020",
  title: "Reefs",
  published_in: "Ocean Press",
  text: "{corals} {towns} Bleaching is not always fatal to the colony.",
}

pub const jin = Reading { ..lee, author: "Jin Lee", text: corals }

// A reading whose title is its first line too.
pub const titled = Reading {
  ..lee,
  author: "Jin Lee",
  title: long_title,
  text: "{long_title}\n{corals} {towns}",
}

pub const earlier_lee = Reading {
  id: 2,
  author: "Lee",
  author_kind: :people,
  year: "2019",
  text: "Parrotfish graze on the seaweed that would smother young corals.",
}

pub const grazers = Reading { ..earlier_lee, author: "Jin Lee", title: "Grazers" }

// A reading that begins with its authors' names.
pub const team = Reading {
  ..lee,
  author: "Jin Lee, Priya Rao and Mei Chen",
  text: "Jin Lee, Priya Rao and Mei Chen\n{corals}",
}

// One that cites it.
pub const survey = Reading {
  ..diaz,
  author: "Ana Diaz",
  title: "Review",
  text: "Lee et al. (2020) found that warm water harms reefs in every ocean. Hot summers (Smith et al., 2017) kill young fish.",
}

pub const rao = Reading {
  id: 3,
  author: "Rao",
  author_kind: :people,
  year: "2020",
  text: "Winter temperatures fell to -5 degrees in the valleys. The gap was significant at p < .05 in both trials. Entry costs $40 for adults, and prices rose 5% last year.",
}

pub const diaz = Reading {
  id: 4,
  author: "Diaz",
  author_kind: :people,
  year: "2021",
  text: "Bees visit the or- chards that line the river.[3] Fruit growers[4, 5] then earn a steady income. Both pre- and post-war surveys found the same pattern.",
}

pub const storms = Reading {
  id: 6,
  author: "Priya Rao and Mei Chen",
  author_kind: :people,
  year: "2018",
  title: "Storms",
  text: "Winter storms break the tallest branches of old reefs.",
}

pub const who = Reading {
  ..lee,
  author: "World Health Organization",
  author_kind: :organization,
  short_name: "WHO",
}

// One that names its own author.
pub const cdc = Reading {
  id: 5,
  author: "Centers for Disease Control and Prevention",
  author_kind: :organization,
  year: "2022",
  text: "The Centers for Disease Control and Prevention recommends that teenagers sleep eight to ten hours. Most high school students do not get enough sleep on school nights.",
}

pub const okafor = undated("Okafor", on_sleep)

// Just one reading, which has this text and is otherwise `like` another.
pub fn saying(text: Text, like: Reading = jin) -> List<Reading> { [Reading { ..like, text }] }

// A reading that has nothing but its text and its author, as typed.
pub fn undated(author: Text, text: Text) -> Reading { Reading { id: 1, author, text } }

// Odd authors and works, for generated readings.
pub table Who | author: Str               | kind: AuthorKind {
  alone       | "Jin Lee"                 | :people
  two         | "Lee, J., & Rao, P."      | :people
  three       | "Lee, Rao & Chen"         | :people
  other       | "Dr. P. Rao Jr."          | :people
  earlier     | "Lee, Jin (Ed.)"          | :as_typed
  company     | "Lee Bros. Fishing, Inc." | :organization
}

pub table Work | year: Str  | title: Str {
  plain        | "2020"     | "Reefs"
  lettered     | "2020b"    | "Reefs: Why? A “new” reply to Rao (2019)"
  older        | "2019"     | "The '68 divers' 5\" knives"
  numbered     | "2020"     | "2019"
  undated      | ""         | "When ocean temperatures rise, corals expel the algae that live there"
  untitled     | "in press" | ""
}

pub fn reading_of(id: Int, author: Who, work: Work, text: Str) -> Reading {
  Reading {
    id,
    author: author.author,
    author_kind: author.kind,
    year: work.year,
    title: work.title,
    text,
  }
}

// What the page makes of a draft

// A reading's sentences, each on one line and without its last stop.
pub fn sentences_in(reading: Text) -> List<Text> {
  source = Source(saying(reading)[0])
  source.sentences.map(span => source.prose.excerpt(span).words().list().join(" "))
}

pub fn review_of(draft: Str, readings: [Reading], terms: [Text] = []) -> Review {
  Review(draft, Library(readings), terms)
}

// A letter for each word: Quoted, Copied, Paraphrased, Term, or a dot for unmatched.
pub fn letters_of(review: Review) -> Text { review.categories.map(letter).join("") }

table letter(category: Category) -> Text {
  :quoted    => "Q"
  :copied    => "C"
  :close     => "P"
  :term      => "T"
  :unmatched => "."
}

// The same, against one reading by Okafor.
pub fn letters(draft: Str, reading: Text = on_sleep, terms: [Text] = []) -> Text {
  letters_of(review_of(draft, [undated("Okafor", reading)], terms: terms))
}

pub fn lines_under(draft: Str, readings: [Reading]) -> List<Line> {
  library = Library(readings)
  lines_of(Review(draft, library, []), library.sources)
}

// Whether the page would say "Quoted exactly, with credit" anywhere in the draft.
pub fn has_tick(draft: Str, readings: List<Reading> = [lee]) -> Bool {
  lines_under(draft, readings).any(line => { line.notes.any(note => note is :quoted_from(_)) })
}

// All that the page says under a draft: each warning's concern, and each note.
pub fn remarks(draft: Str, readings: List<Reading> = [jin]) -> List<Text> {
  lines_under(draft, readings).flat_map(line => {
    line.findings.map(finding => Text(finding.comparison.concern.name))
      + line.notes.map(note => if note is :quoted_from(_) { Text("tick") } else { Text("inexact") })
  })
}

// The originals that the page lays under a draft's sentences.
pub fn originals(draft: Str, readings: List<Reading>) -> List<Text> {
  lines_under(draft, readings)
    .flat_map(line => line.findings)
    .map(finding => finding.comparison.source.fragments.map(fragment => fragment.text).join(""))
}

// The standing of each part of the draft's first quotation, against two readings.
pub fn standings(text: Str, author: Str = "Young") -> List<Text> {
  sources = [
    Source(Reading { id: 1, author: "Lee", text: "Naps help. The brain is never idle." }),
    Source(Reading {
      id: 2,
      author,
      author_kind: each(AuthorKind.as_typed, :people),
      title: "The Night Shift: A reply to Smith",
      text: "The brain is never idle. It sorts the day's events by night.",
    }),
  ]
  draft = Prose(text)
  quoted = quoted_spans(draft)[0]
  check_quotation(draft, quoted, sentences_of(draft, [quoted]), sources)
    .map(part => match part.standing {
      :credited(passage) => "credited {passage.source}"
      :uncredited(passage) => "uncredited {passage.source}"
      :not_found => "not found"
    })
}

// Quote it, Add the credit and Correct the quotation

// The draft's first warning.
pub fn target_in(draft: Str, library: Library, terms: [Text] = [], style: Style = :apa) -> Target {
  review = Review(draft, library, terms)
  Target(review, review.warnings[0], library, style: style)
}

pub fn draft_after(target: Target, extent: Extent, library: Library, page: Str = "") -> Text {
  quote(target, extent, page, library).apply(target.review.draft.text)
    else panic("the draft is unchanged")
}

// The draft after its first warning's button has been pressed, and this choice made.
pub fn mended(
  draft: Str,
  extent: Extent,
  readings: List<Reading> = [lee],
  style: Style = :apa,
  page: Str = "",
) -> Text {
  library = Library(readings)
  draft_after(target_in(draft, library, style: style), extent, library, page: page)
}

// The same, with the first choice accepted.
pub fn pressed(draft: Str, readings: List<Reading> = [jin], page: Str = "") -> Text {
  library = Library(readings)
  target = target_in(draft, library)
  draft_after(target, extents_for(target, library)[0], library, page: page)
}

// The page in a browser

// Opens the page with one short reading by Lee, unless it's given others.
pub fn open_with(
  draft: Str,
  terms: List<Text> = [],
  readings: List<Reading> = [lee],
) -> BrowserTab {
  tab = open_blank_tab()
  tab.store(:local, "readings", json.encode(readings))
  tab.store(:local, "terms", `{"terms": ` + json.encode(terms) + "}")
  tab.visit("/")
  tab.type("Your draft", draft)
  tab
}

// The summary's figures: quoted, copied, closely paraphrased, technical terms and unmatched.
pub fn figures(tab: BrowserTab) -> Text { tab.texts(css(".totals dd")).join(", ") }
