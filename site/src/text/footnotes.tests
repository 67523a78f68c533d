import ../helpers { has_tick, letters_of, mended, pressed, remarks, review_of, saying, undated }
import ../revising/quoting { Extent }
import ../rules/sources { Source }
import ./debris { debris_in }

// Bracketed and bare footnotes

const numbered = "Corals expel the algae that live in their tissues.12 Coastal towns then lose their fish,4–6 as p.12 of the report shows."

test "a footnote's number without brackets doesn't spoil a quotation" {
  draft = "Lee says “live in their tissues. Coastal towns then lose their fish, as p.12 of the report shows” (p. 4)."
  expect remarks(draft, readings: saying(numbered)) == ["tick"]
  expect remarks(draft.replace("tissues.", "tissues.12"), readings: saying(numbered)) == ["tick"]
  expect not has_tick(draft.replace("p.12", "p."), readings: saying(numbered))
}

test "nor does it hide the end of the sentence that's quoted" {
  expect pressed("Corals eject the algae that reside in their tissues.", readings: saying(numbered))
    == "According to Lee (2020), “Corals expel the algae that live in their tissues.”"
}

test "a footnote doesn't hide a sentence's end, or make one" {
  note = each("[3]", " [4, 5]", "[4–6][7]")
  (first, last) = each(("Bees fly.", ""), ("Bees fly", "."), ("“Bees fly.”", ""), ("Bees fly?", ""))
  next = each(" Ants walk.", "\nAnts walk.", " ants walk.")
  expect Source(undated("Diaz", first + note + last + next)).sentences
    == Source(undated("Diaz", first + last + next)).sentences
  expect Source(undated("Diaz", "Lee et al.{note} Found that bees{note} fly.")).sentences.size == 1
}

// A footnote may go at each "#".
const clean = "In spring,# honey bees visit Lee's orchards.# Fruit growers,# young and old,# then earn steady incomes.#"

table Note  | text: Str {
  absent    | ""
  short     | "3"
  long      | "128"
  list      | "4,5"
  spaced    | "4, 5"
  wrapped   | "4,\n5"
  range     | "4–6"
  mixed     | "7,9-11"
  bracketed | "[12]"
  both      | "5[3]"
}

// The Bool says whether a draft keeps the footnote.
type Notes = List<(Note, Bool)> where it.size == 5

fn annotated(notes: Notes, is_draft: Bool = false) -> Text {
  var text: Text = clean
  for (note, is_kept) in notes {
    text = text.replace_first("#", if is_draft and not is_kept { "" } else { note.text })
  }

  text
}

test "whichever footnotes a draft keeps, it's judged as if neither text had any" (notes: Notes) {
  (frame, plain) = (each("So #", "Lee says “#”", `They say "#" now`), clean.replace("#", ""))
  reading = annotated(notes).replace(" F", each(" F", "\nF"))
  review = review_of(frame.replace("#", annotated(notes, is_draft: true)), saying(reading))
  expected = review_of(frame.replace("#", plain), saying(plain))
  expect review.categories == expected.categories and review.sentences == expected.sentences
  expect review.quotations == expected.quotations and review.warnings == expected.warnings
}

test "whatever footnotes a reading has, Quote it writes what it would without them" (notes: Notes) {
  draft = each(
    "So honey bees visit Lee's orchards.",
    "So fruit growers, young and old, then earn steady incomes.",
    "“In spring, honey bees visit farms. Fruit growers, young and old, then earn steady incomes.”",
  )
  extent = each(Extent.matched_words, :whole_sentence)
  expect mended(draft, extent, readings: saying(annotated(notes)))
    == mended(draft, extent, readings: saying(clean.replace("#", "")))
}

// Raised footnotes

test "raised footnote numbers aren't quoted" {
  expect pressed(
    "Corals eject the algae that reside in their tissues.",
    readings: saying("Corals expel the algae¹² that live in their tissues.³"),
  ) == "According to Lee (2020), “Corals expel the algae that live in their tissues.”"
}

test "a raised footnote changes nothing, whichever text has it" {
  note = each("³", "¹²", "¹,²", "¹⁻³", "⁴–⁶", " ¹²", "⁽⁷⁾")
  text = each(
    "Honey bees# visit Lee's orchards, as a follow-up shows. Growers earn more.",
    "Honey bees visit Lee's# orchards,# as a follow-up# shows.# Growers earn more.",
    "Honey bees visit Lee's orchards, as a follow-up shows#. Growers earn more.#",
  )
  (noted, plain) = (text.replace("#", note), text.replace("#", ""))
  for (reading, quoted) in [(noted, plain), (noted, noted), (plain, noted)] {
    expect has_tick("Lee says “{quoted}” (p. 4).", readings: saying(reading))
  }

  (draft, extent) = (
    "So honey bees visit Lee's orchards, as a follow-up shows.",
    each(Extent.matched_words, :whole_sentence),
  )
  expect mended(draft, extent, readings: saying(noted))
    == mended(draft, extent, readings: saying(plain))
}

test "a raised number that comes after another footnote is one too" {
  readings =
    saying("Fruit growers earn incomes{each(" ²\n", ",5 ", "[3] ", "[3]⁻\n")}² near rivers.")
  expect has_tick(mended(readings[0].text, :whole_sentence, readings: readings), readings: readings)
}

// Numbers that aren't footnotes, or are mistaken for them

test "any other number is the reading's wording, which a quotation has to keep" {
  (before, number, after) = each(
    ("p.", "12", ""),
    ("pp.", "12–14", ""),
    ("Fig.", "2", ""),
    ("No.", "10", " Downing"),
    ("Jan.", "12", " Smith"),
    ("BA.", "2", ""),
    ("Lee et al.", "12", ""),
    ("40.", "12", ""),
    ("CO2,", "12", ""),
    ("reefs.", "1990", ""),
    ("reefs,", "12", "%"),
    ("reefs,", "12", "th"),
    ("reefs,", "1.5", ""),
    ("reefs, ", "12", ""),
  )
  words = "divers saw {before}{number}{after} near warm bays"
  readings = saying("Many {words}.")
  expect has_tick("Lee says “{words}”.", readings: readings)
  expect not has_tick("Lee says “{words.replace(number, "")}”.", readings: readings)
  expect pressed("So {words}.", readings: readings) == "So “{words}” (Lee, 2020)."
}

test "a number that only looks like a footnote at the end of the matched words is quoted" {
  expect pressed(
    "So divers counted pale reefs,12 said.",
    readings: saying("Divers counted pale reefs,12) died."),
  ) == "So “divers counted pale reefs,12” (Lee, 2020) said."
}

test "raised digits that begin a quotation aren't a footnote" {
  readings = saying("Fruit growers earn 5\n². Rivers flow.")
  expect has_tick("Lee says “². Rivers flow”.", readings: readings)
  expect not has_tick(
    each("Lee says “³. Rivers flow”.", `Lee says "³. Rivers flow".`),
    readings: readings,
  )
}

test "a footnote is known by its place, so none follows a number, and “mol²” has one" {
  counted =
    saying("The count of dead corals in the bay rose to 40.12 Coastal towns then lose their fish.")
  draft = "Lee says “dead corals in the bay rose to 40.12” (p. 4)."
  expect remarks(draft, readings: counted) == ["tick"]
  expect remarks(draft.replace("40.12", "40"), readings: counted) == ["misquoted", "inexact"]
  expect pressed(
    "I read that the rate of the reaction was given in mol² per litre.",
    readings: saying("The rate of the reaction was given in mol² per litre."),
  ) == "I read that “the rate of the reaction was given in mol per litre” (Lee, 2020)."
}

test "a term is still a term if its number is taken for a footnote's" {
  text = "It was Omicron BA.2"
  expect letters_of(review_of(text, saying(text), terms: ["Omicron BA.2"])) == "..TT"
}

// Time that grows with the square of the length runs past the limit.
test "a long table of numbers is read in good time" {
  set_time_limit(30s)
  expect debris_in("Counts: {"12,".repeat(100_000)}") == []
}

// What the buttons drop, and what they leave

test "leaving a footnote out doesn't give a number a sign, or join it to a word" {
  around =
    each(" –", "–") + each("[3]", "[3][4]", "[3].[4].[5]") + each("<5", "$5", ".5", "5", "\n5")
  readings = [undated("Diaz", "Fruit growers earn{around} near rivers.")]
  expect has_tick(mended(readings[0].text, :whole_sentence, readings: readings), readings: readings)
}

test "a footnote that she has kept doesn't turn into a word once there's a citation before it" {
  expect pressed(numbered.cut(',').0, readings: saying(numbered))
    == "“Corals expel the algae that live in their tissues” (Lee, 2020). Coastal towns then lose their fish"
}

test "adding the credit drops a footnote that's left at the end, unless it's her own" {
  readings = [undated("Diaz", "Fruit growers earn incomes.[3]")]
  expect mended("> Fruit growers earn incomes.[3]", :matched_words, readings: readings)
    == "> Fruit growers earn incomes. (Diaz, n.d.)"
  expect mended("> Fruit growers earn incomes [7]", :matched_words, readings: readings)
    == "> Fruit growers earn incomes [7]. (Diaz, n.d.)"
}

test "Add the credit drops a reading's raised footnote at the end, but not her own" {
  draft = "They say “fruit growers earn incomes”³."
  expect pressed(draft, readings: saying("Most fruit growers earn incomes.³"))
    == "They say “fruit growers earn incomes” (Lee, 2020)."
  expect pressed(draft, readings: saying("Most fruit growers earn incomes."))
    == "They say “fruit growers earn incomes” (Lee, 2020)³."
}

test "Correct the quotation leaves a footnote that's outside her marks" {
  draft =
    "Lee (2020) says “corals expel the algae which live in their tissues.”{each("[12]", "[7]")}"
  expect pressed(draft, readings: saying(numbered)) == draft.replace("which", "that")
}

test "Correct the quotation leaves her own raised footnote after the marks" {
  draft = "Lee (2020) says “corals expel the algae which live in their tissues.”¹ I agree."
  expect pressed(draft) == draft.replace("which", "that")
}
