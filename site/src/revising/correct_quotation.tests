import ../helpers { corals, pressed, remarks, review_of, saying }

test "Correct the quotation mends the words where they stand, though one outside matches too" {
  draft = each(
    "Sadly, corals “expel the algae which live in their tissues,” says Lee (2020), my tutor.",
    "Lee (2020) says “corals expel the algae which live” in their tissues, sadly.",
    "> “Corals expel the algae which live in their tissues,” Lee (2020) warns.",
  )
  expect remarks(draft)[0] == "misquoted"
  expect pressed(draft) == draft.replace("which", "that")
  expect remarks(pressed(draft)) == ["tick"]
}

// Lee's sentence with marks around the words from `start` to `end`, and a slip at `wrong`, if any.
fn marked(words: [Str], start: Int, end: Int, marks: (Str, Str), wrong: Int? = none) -> Text {
  List
    .filled_by(words.size, at => {
      (open, close) =
        (if at == start { marks.0 } else { "" }, if at == end - 1 { marks.1 } else { "" })
      "{open}{if at == wrong { "zebra" } else { words[at] }}{close}"
    })
    .join(" ")
}

const plain = "when ocean temperatures rise corals expel the algae that live in their tissues"

test "wherever her marks and her slip are, only the slip and the citation change" {
  words = plain.words().list()
  (start, end) = (each(0..=3), each(11..=13))
  wrong = each(start, start + 3, end - 1)
  marks = each(("“", "”"), ("\"", ",\""), ("'", "'"))
  (frame, cited) = each(
    ("I dive. Lee (2020) says #, sadly. Fish leave.", ""),
    ("So # (Lee, 2020, p. 4), my tutor says.", ""),
    ("> So #, Lee (2020) warns.", ""),
    ("> As Lee (2020) says, #", ""),
    ("Sadly, # as my uncle saw.", " (Lee, 2020)"),
  )
  readings = saying(plain)
  draft = frame.replace("#", marked(words, start, end, marks, wrong: wrong))
  expect remarks(draft, readings: readings)[0] == "misquoted"
  revised = pressed(draft, readings: readings)
  expect revised == frame.replace("#", marked(words, start, end, (marks.0, marks.1 + cited)))
  expect remarks(revised, readings: readings) == ["tick"]
}

test "a quotation that her own words divide is mended on both sides of them" {
  frame = each("", "> ")
    + "“When # temperatures rise,” Lee (2020) says, “corals expel the algae @ live in their tissues.”"
  draft = frame.replace("#", each("ocean", "sea")).replace("@", "which")
  expect pressed(draft) == frame.replace("#", "ocean").replace("@", "that")
  expect remarks(pressed(draft)) == ["tick"]
}

test "a word that she has outside her marks isn't put between them too" {
  expect pressed("Lee (2020) says corals “really expel the algae that live in all” their tissues.")
    == "Lee (2020) says corals “expel the algae that live in” their tissues."
}

test "an inexact block is mended in its place, whatever signs it" {
  (signed, cited) = each(
    ("(Smith, 2019)", "(Lee, 2020; Smith, 2019)"),
    ("(Lee, 2019)", "(Lee, 2020; Lee, 2019)"),
    ("(my emphasis)", "(Lee, 2020; my emphasis)"),
    ("(Lee, 2020, p. 4)", "(Lee, 2020, p. 4)"),
    ("— Smith", "(Lee, 2020)\n— Smith"),
    ("— Jin Lee", "(Lee, 2020)\n— Jin Lee"),
  )
  revised = pressed("> {corals.replace("that", "which")} {signed}")
  expect revised == "> {corals} {cited}" and remarks(revised) == ["tick"]
}

test "marks that the reading has too don't hide a slip in the rest of a block" {
  readings = saying("“Vast dead zones” grew by 40%.")
  expect remarks("Lee:\n> “Vast dead zones” shrank by 40%.", readings: readings).has("inexact")
}

test "if all that's between her marks is a term, the button is Quote it" {
  term: Text = "expel the algae which live in their tissues"
  review =
    review_of("When ocean temperatures rise, corals “{term}”.", saying(corals), terms: [term])
  expect review.warnings.map(warning => warning.concern) == [:reworded]
}
