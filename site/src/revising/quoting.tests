import ../rules/library { Library }
import ../rules/sources { Reading }

const reefs = "When ocean temperatures rise, corals expel the algae that\nlive in their tissues. Coastal towns then lose their fishing income. The so-called “dead zones” grew by 40% last year."

const shelf = Library([Reading { id: 1, author: "Lee", year: "2020", text: reefs }])

fn review_of(draft: Str) -> Review { Review(draft, shelf, ["corals"]) }

// Quotes the first warning in the way that's offered first, and checks that this settles it.
fn quoted(draft: Str, page: Str = "") -> Text {
  review = review_of(draft)
  target = Target { review, warning: review.warnings[0], source: shelf.sources[0] }
  revised =
    target.quote(target.extents(shelf)[0], page).apply(draft) else panic("the draft is unchanged")
  expect review_of(revised).warnings == [] and review_of(revised).categories.has(:quoted)
  revised
}

test "a copied run is quoted where it stands, along with a term that it begins with" {
  expect quoted("I dive. Corals expel the algae that live there. Sad.", page: "4")
    == "I dive. “Corals expel the algae that live” (Lee, 2020, p. 4) there. Sad."
}

test "an author who's named already isn't cited again" {
  expect quoted("Lee says coastal towns then lose their fishing income.")
    == "Lee says “coastal towns then lose their fishing income”."
}

test "a close paraphrase gives way to the source's whole sentence" {
  draft = "I dive. Seaside cities then forfeit their fishing revenue. Sad."
  expect quoted(draft)
    == "I dive. According to Lee (2020), “Coastal towns then lose their fishing income.” Sad."
  expect quoted(draft, page: "4-5")
    == "I dive. According to Lee (2020), “Coastal towns then lose their fishing income” (pp. 4-5). Sad."
}

test "a quotation without credit just gets its citation" {
  expect quoted("“Their fishing income\n>” fell") == "“Their fishing income\n>” (Lee, 2020) fell"
  expect quoted("They “lose their fishing income\n”")
    == "They “lose their fishing income\n” (Lee, 2020)"
  expect quoted(`They "lose their fishing income." Sad.`)
    == `They "lose their fishing income" (Lee, 2020). Sad.`
  expect quoted("> Coastal towns then lose their fishing income.\nSad.")
    == "> Coastal towns then lose their fishing income. (Lee, 2020)\nSad."
}

test "a quotation with a slip in its marks gets its credit, and no second pair of marks" {
  expect quoted(`They,"lose their fishing income".`)
    == `They,"lose their fishing income" (Lee, 2020).`
  expect quoted(`They " lose their fishing income".`)
    == `They " lose their fishing income" (Lee, 2020).`
  expect quoted(`They “lose their fishing income.“ Sad.`)
    == `They “lose their fishing income“ (Lee, 2020). Sad.`
  expect quoted(`They "lose their fishing income "now.`)
    == `They "lose their fishing income " (Lee, 2020) now.`
}

test "a slipped mark that opens the next sentence stays with it" {
  expect quoted(`Seaside cities then forfeit their fishing revenue. ”Expel the algae” (Lee).`)
    .ends_with(`income.” ”Expel the algae” (Lee).`)
}

test "an inexact quotation is corrected, even at its edge or over two sentences" {
  expect quoted(`"Coastal towns then lose their fishing boats" (Lee).`)
    == `"Coastal towns then lose their fishing income" (Lee).`
  expect quoted(
    `They "expel the algae that live in their skin. Coastal towns then lose their fishing income".`
  )
    == `They "expel the algae that live in their tissues. Coastal towns then lose their fishing income" (Lee, 2020).`
}

test "a block quotation is corrected in its place" {
  expect quoted("> (Some) towns then lose their fishing income")
    == "> Coastal towns then lose their fishing income. (Lee, 2020)"
  expect quoted("> dead zones grew by 40%") == "> dead zones grew by 40%. (Lee, 2020)"
  expect quoted("> When sea temperatures climb, corals eject algae")
    == "> When ocean temperatures rise, corals expel the algae. (Lee, 2020)"
}

test "stray marks that would spoil a quotation are replaced with the rest of the sentence" {
  expect quoted(`> “So" towns then lose their fishing income (Lee)"`)
    == "According to Lee (2020), “Coastal towns then lose their fishing income.”"
}

test "the source's own marks and signs survive" {
  expect quoted("Dead zones grew by 40%.") == "“Dead zones grew by 40%” (Lee, 2020)."
  expect quoted("So-called dead zones grew by 40%, sadly.")
    == "“So-called ‘dead zones’ grew by 40%” (Lee, 2020), sadly."
}

test "a word that a PDF broke over two lines is quoted whole" {
  expect tidy("long-\nterm photo-\nsynthesis, 1990-\n95", "my long-term plan")
    == "long-term photosynthesis, 1990-95"
}

table Piece   | text: Str {
  run         | " towns then lose their fishing income"
  swap        | " when sea temperatures climb, corals eject algae"
  sign        | " dead zones grew by 40%"
  name        | " (Lee)"
  stop        | "."
  open        | " “So"
  close       | "”"
  straight    | "\""
  single      | " 'so"
  apostrophe  | "'"
  dots        | " …"
  bracket     | " [so]"
  parenthesis | " ("
  block       | "\n>"
  paragraph   | "\n\n"
}

test "in any jumble, every way to quote a warning gives a credited quotation" (
  pieces: List<Piece>,
) {
  set_time_limit(120s)
  draft = pieces.map(piece => piece.text).join("")
  review = review_of(draft)
  warning = review.warnings.last() else return
  target = Target { review, warning, source: shelf.sources[0] }
  for extent in target.extents(shelf) {
    revised = target.quote(extent, "").apply(draft) else panic("the draft is unchanged")
    expect review_of(revised).categories.has(:quoted)
  }
}
