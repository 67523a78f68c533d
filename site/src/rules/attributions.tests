import ../helpers {
  cdc, curly, draft_after, has_tick, lee, letters_of, mended, review_of, sadly, survey, team, who,
}
import ../references/listing { reference_list }
import ../references/strangers { strangers_in }
import ../revising/quoting { Extent, extents_for }
import ../revising/target { Target }
import ../text/prose { Prose }
import ./library { Library }
import ./review { Review }
import ./sources { Reading }
import ./styles { Style }

const shelf = Library([team, survey])

fn letters_among(
  draft: Str,
  readings: List<Reading> = [team, survey],
  listed: [Text] = [],
) -> Text {
  letters_of(review_of(draft, readings, terms: listed))
}

test "a citation that a reading has too is unmatched, and is listed as ever" {
  (draft, listed, strangers) = each(
    ("My uncle was right (Lee et al., 2020).", "Reefs", ""),
    ("Lee et al. (2020) found that my uncle was right.", "Reefs", ""),
    ("Jin Lee, Priya Rao and Mei Chen are gloomy.", "Reefs", ""),
    ("My uncle was right (Smith et al., 2017).", "", "Smith et al. (2017)"),
  )
  review = Review(draft, shelf, [])
  expect review.warnings == [] and review.categories.all(category => category == :unmatched)
  expect reference_list(review, shelf.sources, :apa)
      .map(entry => shelf.sources[entry.source].reading.title)
      .join("")
    == listed
  expect strangers_in(review, shelf.sources).join("") == strangers
}

test "Quote it doesn't trade one warning for another" {
  in_place = mended(sadly, :matched_words, readings: [team, survey])
  expect in_place == "Sadly, {curly} (Lee et al., 2020)."
  expect letters_among(in_place) == ".QQQQQQQQQ...."
    and has_tick(in_place, readings: [team, survey])
  expect letters_among(mended(sadly, :whole_sentence, readings: [team, survey]))
    == "......QQQQQQQQQQQQQ"
}

test "the words around a citation are copied, and can be quoted" {
  (draft, expected) = each(
    ("Lee et al. (2020) found that warm water harms reefs in every ocean.", "....CCCCCCCCC"),
    ("Sadly, hot summers (Smith et al., 2017) kill young fish.", ".CC....CCC"),
  )
  expect letters_among(draft) == expected
  extent = each(Extent.matched_words, :whole_sentence)
  revised = mended(draft, extent, readings: [team, survey], style: each(Style.apa, :mla))
  after = Review(revised, shelf, [])
  expect after.warnings == [] and has_tick(revised, readings: [team, survey])
  expect after.quotations.all(found => found.standing is :credited(passage) and passage.source == 1)
}

test "inside a quotation, a citation's words are like any others" {
  draft = "Diaz writes, “Hot summers (Smith et al., 2017) kill young fish.”"
  expect letters_among(draft) == "..QQQQQQQQQ" and has_tick(draft, readings: [team, survey])
  inexact = Review(draft.replace("2017", "2018"), shelf, [])
  expect inexact.warnings.map(warning => warning.concern) == [:misquoted]
  expect letters_of(inexact) == "..CCCCCPPPP"
  expect letters_among("They say “Smith et al., 2017”.") == "..CCCC"
}

test "an organization may be named, though its own report names it" {
  expect letters_among("Teenagers are tired ({cdc.author}, 2022).", readings: [cdc]) == ".........."
  expect letters_among("According to the {cdc.author} (2022), teenagers are tired.", readings: [
    cdc,
  ]) == "............."
  expect letters_among(cdc.text.cut('.').0, readings: [cdc]) == "C......CCCCCCCC"
  revised = mended(
    "Sadly, most high school students do not get enough sleep on school nights.",
    each(Extent.matched_words, :whole_sentence),
    readings: [cdc],
    style: each(Style.apa, :mla),
  )
  expect review_of(revised, [cdc]).warnings == [] and has_tick(revised, readings: [cdc])
}

// The reading that has the words is by someone else, so it gives no credit.
fn letters_if_echoed(draft: Str, cited: Reading, listed: [Text] = []) -> Text {
  letters_among(draft, readings: [cited, Reading { ..survey, text: draft }], listed: listed)
}

// A reading, and a way to name its authors.
fn any_naming() -> (Reading, Text) {
  each(
    (
      team,
      each("Lee et al.", "Jin Lee et al.’s", "Lee, Rao, & Chen", "J. Lee, P. Rao and M. Chen"),
    ),
    (Reading { ..team, author: "Jin Lee and Priya Rao" }, each("Lee and Rao", "Lee et al.")),
    (Reading { ..team, author: "Lee, Jin Soo, Jr.;" }, each("Jin Soo Lee Jr.", "Lee, J. S.")),
    (Reading { ..team, author: "García Márquez, Gabriel" }, "García Márquez"),
    (Reading { ..cdc, author_kind: each(:organization, :people, :as_typed) }, cdc.author),
    (Reading { ..cdc, author: "The Food and Drug Agency" }, "The Food and Drug Agency"),
    (Reading { ..cdc, author: "Greenpeace" }, "Greenpeace"),
  )
}

// The ways to give a year, with # for the name.
fn any_dating() -> Text {
  figures = each("2020", "n.d.", "2019b, 2020", "2020, pp. 4–5", "2020: 4", "2020, para. 3")
  each("# ({figures})", "(#, {figures})")
}

// The words around it weigh seven, which is just short of a run, and then eight.
fn expect_passed_over(citation: Str, cited: Reading) {
  dots = ".".repeat(Prose(citation).words.size)
  expect letters_if_echoed("So, {citation} saw pale reefs.", cited) == ".{dots}..."
  expect letters_if_echoed("Warm seas, {citation}, bleach reefs.", cited) == "CC{dots}CC"
}

test "however a reading's authors are cited, only the words around them count" {
  set_time_limit(120s)
  (reading, name) = any_naming()
  expect_passed_over(each("#", "(#)", "(# 4)", any_dating()).replace("#", name), reading)
}

test "with a year, any name is passed over, whether or not it's a reading's" {
  name =
    each("Lee", "Smith", "Smith et al.", "Smith, Ruiz, & Wu", "Department of Health", "van Dijk")
  expect_passed_over(any_dating().replace("#", name), team)
}

// Against a reading that has the very same words.
fn echoed(draft: Str) -> Text {
  letters_if_echoed(draft, Reading { ..team, author: "Ann Young" })
}

test echoed {
  "Young fish need shade."                         => "CCCC"
  "Unlike others, Young saw pale reefs."           => "CCCCCC"
  "Fish need deep shade (Young)."                  => "CCCCC"
  "Fish need deep shade (Young 4)."                => "CCCC.."
  "Fish need deep shade (Young xii)."              => "CCCC.."
  "Fish need deep shade (Smith 4)."                => "CCCCCC"
  "Fish need deep shade (see Smith, 2017; 2018)."  => "CCCCC..."
  "Fish need deep shade (March 2016)."             => "CCCCCC"
  "Fish need deep shade (p. 4)."                   => "CCCCCC"
  "Fish need deep shade. — Young, 2019"            => "CCCC.."
  "Ann Young saw pale reefs die (p. 4)."           => "..CCCC.."
  "Smith (2017) saw (1) pale reefs die (4)."       => "..CCCCC."
  "Young (2019 and 2020, 40 boats) saw reefs die." => "....CCCCC"
  "For Young, 2019 was hot."                       => "CCCCC"
  "Young, Ruiz and Wu (2017) saw pale reefs."      => "........"
  "In Oslo, Smith (2017) saw pale reefs."          => "CC..CCC"
}

test "an organization's short name needs a year or a page, as a surname does" {
  expect letters_if_echoed("The WHO saw pale reefs.", who) == "CCCCC"
  expect letters_if_echoed("Reefs turn ghostly pale (WHO{each(" 4", ", 2020")}).", who) == "CCCC.."
}

test "a name that she has listed is a term" {
  expect letters_among("I agree (Lee et al., 2020).", listed: ["Lee et al."]) == "..TTT."
}

test "a citation doesn't tip the words around it into a paraphrase" {
  expect letters_among(
    "Lee et al. (2020) found that cold water helps reefs in my view, as my old uncle says."
  ) == ".................."
  expect letters_among("Lee et al. (2020) discovered that hot water damages reefs.") == "....PPPPPP"
}

table Piece | text: Str {
  name      | " Lee"
  given     | " Jin"
  others    | " et al."
  stranger  | " Smith"
  year      | " 2020"
  undated   | " n.d."
  page      | " p."
  number    | " 4"
  title     | " “Reefs”"
  run       | " found that warm water harms reefs"
  open      | " ("
  close     | ")"
  comma     | ","
  semicolon | ";"
  stop      | "."
  mark      | " \""
  heading   | "\nReferences\n"
}

test "in any jumble, no ordinary word is taken for part of a citation" (pieces: List<Piece>) {
  review = Review(pieces.map(piece => piece.text).join(""), shelf, [])
  for at in review.citing {
    expect review.draft.words[at].key is not ("that" | "warm" | "water" | "harms")
  }
}

test "in any jumble of citations, Quote it gives a credited quotation" (
  pieces: List<Piece>,
  style: Style,
) {
  set_time_limit(120s)
  draft = pieces.map(piece => piece.text).join("")
  review = Review(draft, shelf, [])
  warning = review.warnings.last() else return
  target = Target(review, warning, shelf, style: style)
  for extent in extents_for(target, shelf) {
    revised = draft_after(target, extent, shelf)
    expect Review(revised, shelf, []).categories.has(:quoted)
  }
}

test "a draft may end with a “see” in parentheses that has nothing after it" {
  draft = "{each("", "Lee says so ")}({each("see", "see also", "e.g.")})"
  expect review_of(draft, [lee]).attributed.is_empty()
}

test "the words of “as cited in” are checked like any others" {
  text = "Teenagers need nine hours of sleep each night (Carskadon, 2011) to do well in school."
  santos = Reading { ..lee, author: "Ana Santos", year: "2021", text }
  draft = text.replace("2011", "2011, as cited in Santos, 2021")
  expect letters_among(draft, readings: [santos]) == "CCCCCCCC...P...PPPPP"
}
