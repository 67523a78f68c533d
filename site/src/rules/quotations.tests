import ../helpers {
  has_tick, jin, letters_of, mended, pressed, remarks, review_of, saying, standings, undated,
}
import ../references/strangers { strangers_in }
import ../text/quote_marks { quoted_spans }
import ./library { Library }
import ./review { Review }
import ./sources { Reading }

expect standings(`"It sorts the day's happenings" (Young).`) == ["not found"]

expect standings(`"[I]t [the brain] sorts … by night" (Young).`)
  == ["credited 1", "credited 1", "credited 1"]

expect standings(`"It sorts [...] by day" (Young).`) == ["credited 1", "not found"]
expect standings("Young:\n> It sorts\n> The brain is") == ["credited 1", "credited 1"]

test "stray apostrophes around a quotation don't cost it its credit" {
  expect standings("I nap 'cause “it sorts the day's events” (Young) in students' heads.")
    .has("credited 1")
}

fn any_cut() -> Text { each(" … ", "...", " . . . ", " [...] ", " [and so] ") }

test "a quotation's parts have to come in the reading's order, and can't share a word" {
  (first, second) =
    each(("by night", "It sorts"), ("It sorts", "It sorts"), ("It sorts", "sorts the"))
  expect standings("“{first}{any_cut()}{second}”{each(" (Young)", "")}.")
    == ["not found", "not found"]
}

test "a part that's in no reading doesn't hide the order of the others" {
  expect standings(`"It sorts … oddly … by night" (Young).`)
    == ["credited 1", "not found", "credited 1"]
  expect standings(`"By night … oddly … it sorts" (Young).`)
    == ["not found", "not found", "not found"]
}

test "a quotation can't be spliced from two readings" {
  expect standings("“Naps help{any_cut()}by night” (Lee; Young).") == ["not found", "not found"]
  expect standings("“The brain{any_cut()}by night” (Lee).") == ["uncredited 1", "uncredited 1"]
}

test "a block keeps its order within a line, and from one line to the next over an ellipsis" {
  cut = each(" … ", " …\n> ", "\n> [...] ", "\n> [...]\n> ")
  expect standings("Young:\n> It sorts{cut}the brain is") == ["not found", "not found"]
  expect standings("Young:\n> The brain is{cut}it sorts") == ["credited 1", "credited 1"]
}

// With only two words, parts repeat and overlap all the time.
type Sample = ebb | flow
type Part = List<Sample> where 1 <= it.size <= 3
type Parts = List<Part> where 1 <= it.size <= 4

fn spelled(words: [Sample]) -> Text { words.map(word => word.name).join(" ") }

// Tries every place for every part.
fn comes_in_order(parts: [Part], reading: [Sample]) -> Bool {
  first = parts.first() else return true
  any at in 0..reading.size {
    reading[at..].starts_with(first) and comes_in_order(parts[1..], reading[at + first.size..])
  }
}

test "a cut quotation passes just when its parts can be placed in order" (
  parts: Parts,
  reading: List<Sample>,
) {
  sources = [Source(Reading { id: 1, author: "Lee", text: spelled(reading) })]
  draft = Prose("Lee: “{parts.map(part => spelled(part)).join(" … ")}”")
  (quoted, sentence) = (quoted_spans(draft)[0], Span { start: 0, end: draft.words.size })
  checked = check_quotation(draft, quoted, [sentence], sources)
  expect checked.all(part => part.is_credited()) == comes_in_order(parts, reading)
  expect is_exact(draft, quoted, sources) == comes_in_order(parts, reading)
}

// A way to write a number, and the plainest way to write the same.
fn any_number(digits: Str) -> (Text, Text) {
  (written, plain) = each(
    ("#", "#"),
    ("-#", "-#"),
    ("–#", "-#"),
    ("−#", "-#"),
    ("$#", "$#"),
    ("₹#", "₹#"),
    ("−$#", "-$#"),
    ("#%", "#%"),
    ("-#%", "-#%"),
    ("#€", "#€"),
  )
  (written.replace("#", digits), plain.replace("#", digits))
}

test "wherever a number is in a quotation, the tick is given just for the reading's signs" {
  set_time_limit(120s)
  digits = each("5", ".05")
  (theirs, ours) = (any_number(digits), any_number(digits))
  readings = [
    undated(
      "Rao",
      "The bees' so-called 'winter scores' fell to {theirs.0} across northern valleys today.",
    ),
  ]
  draft = each(
    `Rao says "scores fell to # across northern valleys".`,
    `Rao says "# across northern valleys today".`,
    `Rao says "winter scores fell to #".`,
    `Rao says "so-called 'winter scores' fell to # across northern valleys".`,
    `Rao says 'the bees' so-called winter scores fell to # across'.`,
    `Rao says "the bees … # across northern valleys today".`,
    "Rao:\n> winter scores fell to\n> # across northern valleys",
  ).replace("#", ours.0)
  expect has_tick(draft, readings: readings) == (ours.1 == theirs.1)
  if ours.1 == theirs.1 { return }
  revised = mended(draft, :matched_words, readings: readings)
  expect has_tick(revised, readings: readings) and revised.contains(theirs.0)
}

fn any_comparison() -> Text { each("", "<", ">", "≤", "≥", "=") }

test "however a comparison is spaced or wrapped, the tick is given just for the reading's" {
  set_time_limit(120s)
  (theirs, ours) = (any_comparison(), any_comparison())
  spaced = each(" # ", "# ", "\n# ", " #\n").replace("#", theirs)
  readings = [undated("Rao", "The gap was significant at p{spaced}.05 in both large trials.")]
  draft = each(
    `Rao says "the gap was significant at p # .05 in both large trials".`,
    `Rao says "the gap was significant at p #.05 in both large trials".`,
    "Rao:\n> the gap was significant at p #\n> .05 in both large trials",
    "Rao:\n> the gap was significant at p\n> # .05 in both large trials",
    "Rao:\n>> the gap was significant at p\n>> # .05 in both large trials",
  ).replace("#", ours)
  expect has_tick(draft, readings: readings) == (ours == theirs)
  if ours == theirs { return }
  expect has_tick(mended(draft, :matched_words, readings: readings), readings: readings)
}

test "a comparison beside a cut may be left out with it, but not changed" {
  (theirs, ours) = (any_comparison(), any_comparison())
  readings = [
    undated("Rao", "The gap was significant at p {theirs} .05 in both large trials this year."),
  ]
  draft = each(
    `Rao says "the gap … # .05 in both large trials".`,
    `Rao says "at p [value] # .05 in both large trials".`,
    `Rao says "the gap was significant at p # ... this year".`,
    `Rao says "the gap was significant at p # [a limit] in both".`,
  ).replace("#", ours)
  expect has_tick(draft, readings: readings) == (ours == theirs or ours == "")
  if ours == theirs or ours == "" { return }
  revised = mended(draft, :matched_words, readings: readings)
  expect has_tick(revised, readings: readings) and revised.contains(theirs)
}

test "a dash between two words or numbers isn't a minus" {
  (first, last) = each(("5", "9"), ("5%", "9%"), ("$5", "$9"), ("-5", "-9"), ("(five)", "9"))
  dashes: List<Text> = ["-", "–", "−", " - ", " –\n", "—", "--"]
  (theirs, ours) = (dashes[each(0..dashes.size)], dashes[each(0..dashes.size)])
  if last == "-9" and (theirs == "-" or ours == "-") { return }  // "--" is a dash too.
  readings = [undated("Rao", "Scores of {first}{theirs}{last} are usual here.")]
  expect has_tick("Rao says “of {first}{ours}{last} are usual”.", readings: readings)
  expect has_tick("Rao says “{last} are usual”.", readings: readings)
  revised =
    mended("Scores of {first}{ours}{last} are usual here.", :matched_words, readings: readings)
  expect has_tick(revised, readings: readings)
}

expect has_tick("Rao says “5 points in all”.", readings: [
  undated("Rao", "It fell----5 points in all."),
])

test "a block's > isn't a sign, in the draft or in the reading" {
  margins: List<Text> = ["", "> ", ">", " > ", ">> ", "> > "]
  (theirs, ours) = (margins[each(0..margins.size)], margins[each(1..margins.size)])
  readings = [
    undated("Rao", "{theirs}9 scores fell to\n{theirs}5 points in\n{theirs}northern valleys."),
  ]
  block = "Rao writes\n{ours}9 scores fell to\n{ours}5 points in\n{ours}northern valleys."
  expect has_tick(block, readings: readings)
  expect has_tick("Rao says “fell to 5 points in northern”.", readings: readings)
  expect not has_tick("Rao says “fell to > 5 points in northern”.", readings: readings)
  revised =
    mended("Scores fell to 5 points in northern valleys.", :whole_sentence, readings: readings)
  expect revised == "According to Rao (n.d.), “9 scores fell to 5 points in northern valleys.”"
}

const bays = "Hot summers kill young fish in shallow bays (Smith, 2017)."

const rosa = Reading { id: 4, author: "Rosa Diaz", author_kind: :people, year: "2021", text: bays }

test "a credited block may end with the reading's own citation" {
  (draft, readings) = ("Diaz (2021) writes:\n> {bays}", [rosa])
  expect remarks(draft, readings: readings) == ["tick"]
  library = Library(readings)
  expect strangers_in(Review(draft, library, []), library.sources) == []
}

test "whatever parenthesis of the reading's ends a block's line, it's quoted with the rest" {
  aside =
    each("(Smith, 2017)", "(see Smith & Wu, 2017; Ruiz, 2019)", "(Table 2)", "(40%)", "(p. 9)")
  readings =
    saying("Hot summers kill young fish in shallow bays {aside}. Few come back.", like: rosa)
  quoted = each(
    "Hot summers kill young fish in shallow bays {aside}.",
    "Hot summers … in shallow bays {aside}",
    "Hot summers kill young fish in shallow bays\n> {aside}.",
    "Hot summers kill young fish in shallow bays {aside}.\n> Few come back.",
  )
  (lead, cited) = each(("Diaz (2021) writes:\n", ""), ("", " (Diaz, 2021)"))
  draft = "{lead}> {quoted}{cited}"
  expect remarks(draft, readings: readings) == ["tick"]
  expect letters_of(review_of(draft, readings)).count(".") == Prose(lead + cited).words.size
}

test "such a block gets its credit, or is corrected, where it stands" {
  draft = "> {bays.replace("young", each("young", "old"))}"
  revised = pressed(draft, readings: [rosa])
  expect revised == "> {bays} (Diaz, 2021)" and remarks(revised, readings: [rosa]) == ["tick"]
}

test "a parenthesis that gives a block its credit is hers, though a reading has it too" {
  cited = jin.text.replace(".", " (Lee, 2020).")
  readings: List<Reading> =
    each([jin, Reading { ..rosa, text: cited }], [Reading { ..jin, text: cited }])
  expect remarks("> {cited}", readings: readings) == ["tick"]
}

test "one that cites the author's other reading is the reading's, and one that it lacks is hers" {
  own = bays.replace("Smith", "Diaz")
  earlier = Reading { ..rosa, id: 5, year: "2017", text: "Cold snaps do too." }
  expect remarks("Diaz (2021) writes:\n> {own}", readings: [Reading { ..rosa, text: own }, earlier])
    == ["tick"]
  expect remarks("Diaz (2021) writes:\n> {bays.replace("Smith", "Wu")}", readings: [rosa])
    == ["uncredited"]
}
