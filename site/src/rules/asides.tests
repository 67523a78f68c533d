import ../helpers { jin, letters_of, pressed, remarks, review_of, saying }
import ../references/strangers { strangers_in }
import ./library { Library }
import ./review { Review }
import ./sources { Reading }

const bays = "Hot summers kill young fish in shallow bays (Smith, 2017)."

const rosa = Reading { id: 4, author: "Rosa Diaz", author_kind: :people, year: "2021", text: bays }

test "a credited block may end with the reading's own citation" {
  (draft, readings) = ("Diaz (2021) writes:\n> {bays}", [rosa])
  expect remarks(draft, readings: readings) == ["tick"]
  library = Library(readings)
  expect strangers_in(Review(draft, library, []), library.sources) == []
}

test "whatever parenthesis of the reading's ends a block's line, it's quoted with the rest" {
  aside =
    each("(Smith, 2017)", "(see Smith & Wu, 2017; Ruiz, 2019)", "(Table 2)", "(40%)", "(p. 9)")
  readings =
    saying("Hot summers kill young fish in shallow bays {aside}. Few come back.", like: rosa)
  quoted = each(
    "Hot summers kill young fish in shallow bays {aside}.",
    "Hot summers … in shallow bays {aside}",
    "Hot summers kill young fish in shallow bays\n> {aside}.",
    "Hot summers kill young fish in shallow bays {aside}.\n> Few come back.",
  )
  (lead, cited) = each(("Diaz (2021) writes:\n", ""), ("", " (Diaz, 2021)"))
  draft = "{lead}> {quoted}{cited}"
  expect remarks(draft, readings: readings) == ["tick"]
  expect letters_of(review_of(draft, readings)).count(".") == Prose(lead + cited).words.size
}

test "such a block gets its credit, or is corrected, where it stands" {
  draft = "> {bays.replace("young", each("young", "old"))}"
  revised = pressed(draft, readings: [rosa])
  expect revised == "> {bays} (Diaz, 2021)" and remarks(revised, readings: [rosa]) == ["tick"]
}

test "a parenthesis that gives a block its credit is hers, though a reading has it too" {
  cited = jin.text.replace(".", " (Lee, 2020).")
  readings: List<Reading> =
    each([jin, Reading { ..rosa, text: cited }], [Reading { ..jin, text: cited }])
  expect remarks("> {cited}", readings: readings) == ["tick"]
}

test "one that cites the author's other reading is the reading's, and one that it lacks is hers" {
  own = bays.replace("Smith", "Diaz")
  earlier = Reading { ..rosa, id: 5, year: "2017", text: "Cold snaps do too." }
  expect remarks("Diaz (2021) writes:\n> {own}", readings: [Reading { ..rosa, text: own }, earlier])
    == ["tick"]
  expect remarks("Diaz (2021) writes:\n> {bays.replace("Smith", "Wu")}", readings: [rosa])
    == ["uncredited"]
}
