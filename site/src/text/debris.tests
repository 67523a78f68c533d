import ../helpers { draft_after, has_tick, mended, review_of, undated }
import ../revising/quoting { Extent, extents_for }
import ../revising/target { Target }
import ../rules/library { Library }
import ../rules/review { Review }

const clean = "Honey bees visit orchards. Fruit growers then earn steady incomes."

// What pasting can do to a word of a reading.
table Blemish | footnote: Str {
  intact      | ""
  broken      | ""
  number      | "[3]"
  spaced      | " [12]"
  list        | "[4, 5]"
  range       | " [4–6]"
  several     | "[7][8,9-11]"
  joined      | " [1], [2]"
}

// The Bool says whether a draft keeps the blemish.
type Blemishes = List<(Blemish, Bool)> where it.size == 10

fn pasted(blemishes: Blemishes, is_draft: Bool = false) -> Text {
  var words = List<Text>()
  for at, word in clean.words().list() {
    (blemish, is_kept) = blemishes[at]
    words.push(
      if is_draft and not is_kept {
        word
      } else if blemish == :broken {
        "{word[..2]}- {word[2..]}"
      } else {
        word + blemish.footnote
      }
    )
  }

  words.join(" ")
}

test "whichever blemishes a draft keeps, it's judged as if it and the reading were clean" (
  blemishes: Blemishes,
) {
  frame = each("So #", "Diaz says “#”", "They say “#”", `Diaz says "#"`, "Diaz:\n> #")
  draft = frame.replace("#", pasted(blemishes, is_draft: true))
  (review, plain) = (
    review_of(draft, [undated("Diaz", pasted(blemishes))]),
    review_of(frame.replace("#", clean), [undated("Diaz", clean)]),
  )
  expect review.categories == plain.categories and review.sentences == plain.sentences
  expect review.quotations == plain.quotations and review.warnings == plain.warnings
}

test "whatever blemishes a reading has, Quote it writes what it would from a clean one" (
  blemishes: Blemishes,
) {
  (draft, extent) = (
    each(
      "So honey bees visit orchards, fruit growers then earn steady incomes.",
      "So fruit growers then earn steady incomes.",
      "So honey bees visit orchards.",
      "“Honey bees visit farms. Fruit growers then earn steady incomes.”",
    ),
    each(Extent.matched_words, :whole_sentence),
  )
  expect mended(draft, extent, readings: [undated("Diaz", pasted(blemishes))])
    == mended(draft, extent, readings: [undated("Diaz", clean)])
}

test "other brackets and hyphens in a reading have to be quoted" {
  (theirs, ours) = each(
    ("pre- and post-war", "preand post-war"),
    ("fru- it", "fruit"),
    ("long-term", "long term"),
    ("long - term", "longterm"),
    ("5- 9", "59"),
    ("old [3 more]", "old"),
    ("old [0.5, 0.9]", "old"),
    ("old [-5]", "old"),
    ("old (3)", "old"),
  )
  readings = [undated("Diaz", "We ran {theirs} surveys.")]
  expect has_tick("Diaz says “ran {theirs} surveys”.", readings: readings)
  expect not has_tick("Diaz says “ran {ours} surveys”.", readings: readings)
}

test "her own bracketed numbers and hyphens are words as ever" {
  draft = "My growers [7] and aunts [4, 5] like first- class pears."
  expect review_of(draft, [undated("Diaz", "Fruit growers[4, 5] tend or- chards.")]).categories.size
    == 11
}

table Piece | text: Str {
  word      | " bees"
  ending    | "wax"
  small     | " and"
  number    | "5"
  space     | " "
  line      | "\n"
  stop      | "."
  hyphen    | "-"
  dash      | "–"
  dollar    | "$"
  percent   | "%"
  less      | "<"
  greater   | ">"
  footnote  | "[3]"
  comma     | ","
  raised    | "²"
  negative  | "⁻"
  lowered   | "₂"
  fraction  | "½"
  unit      | " m"
  open      | "("
  close     | ")"
}

fn jumbled(pieces: [Piece]) -> Text {
  "Fruit growers earn incomes {pieces.map(piece => piece.text).join("")} near rivers daily."
}

test "whatever signs and debris a reading has, a copy of it is warned of, or else is quoted" (
  pieces: List<Piece>,
) {
  reading = jumbled(pieces)
  expect not review_of(reading, [undated("Diaz", reading)]).categories[..4].has(:unmatched)
  quoted = "Diaz says “{reading}”"
  expect review_of(quoted, [undated("Diaz", reading)]).categories[2..]
    .all(category => category == :quoted)
}

test "whatever signs and debris a reading has, what Quote it writes is exact" (
  pieces: List<Piece>,
) {
  reading = jumbled(pieces)
  library = Library([undated("Diaz", reading)])
  for draft in [reading, "“{reading.replace("incomes", "wages")}”"] {
    review = Review(draft, library, [])
    for warning in review.warnings {
      target = Target(review, warning, library)
      for extent in extents_for(target, library) {
        revised = draft_after(target, extent, library)
        expect Review(revised, library, []).categories.has(:quoted)
      }
    }
  }
}

test "a broken word may be wrapped at its space, in the reading or the draft" {
  spaces: List<Text> = [" ", " \n", "\n> "]
  (theirs, ours) = (spaces[each(0..spaces.size)], spaces[each(0..spaces.size)])
  readings = [undated("Diaz", "Or-{theirs}chards line the ri-{theirs}ver banks.")]
  expect has_tick("Diaz: “or-{ours}chards line the ri-{ours}ver”", readings: readings)
  expect mended("Or-{ours}chards line the river banks.", :matched_words, readings: readings)
    == "“Orchards line the river banks” (Diaz, n.d.)."
}
