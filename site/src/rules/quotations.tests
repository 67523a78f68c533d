import ../helpers { letters, okafor, review_of, standings }
import ../text/quote_marks { quoted_spans }
import ./sources { Reading }

expect standings(`"It sorts the day's happenings" (Young).`) == ["not found"]

expect standings(`"[I]t [the brain] sorts … by night" (Young).`)
  == ["credited 1", "credited 1", "credited 1"]

expect standings(`"It sorts [...] by day" (Young).`) == ["credited 1", "not found"]
expect standings("Young:\n> It sorts\n> The brain is") == ["credited 1", "credited 1"]

test "stray apostrophes around a quotation don't cost it its credit" {
  expect standings("I nap 'cause “it sorts the day's events” (Young) in students' heads.")
    .has("credited 1")
}

fn any_cut() -> Text { each(" … ", "...", " . . . ", " [...] ", " [and so] ") }

test "a quotation's parts have to come in the reading's order, and can't share a word" {
  (first, second) =
    each(("by night", "It sorts"), ("It sorts", "It sorts"), ("It sorts", "sorts the"))
  expect standings("“{first}{any_cut()}{second}”{each(" (Young)", "")}.")
    == ["not found", "not found"]
}

test "a part that's in no reading doesn't hide the order of the others" {
  expect standings(`"It sorts … oddly … by night" (Young).`)
    == ["credited 1", "not found", "credited 1"]
  expect standings(`"By night … oddly … it sorts" (Young).`)
    == ["not found", "not found", "not found"]
}

test "a quotation can't be spliced from two readings" {
  expect standings("“Naps help{any_cut()}by night” (Lee; Young).") == ["not found", "not found"]
  expect standings("“The brain{any_cut()}by night” (Lee).") == ["uncredited 1", "uncredited 1"]
}

test "a block keeps its order within a line, and from one line to the next over an ellipsis" {
  cut = each(" … ", " …\n> ", "\n> [...] ", "\n> [...]\n> ")
  expect standings("Young:\n> It sorts{cut}the brain is") == ["not found", "not found"]
  expect standings("Young:\n> The brain is{cut}it sorts") == ["credited 1", "credited 1"]
}

// With only two words, parts repeat and overlap all the time.
type Sample = ebb | flow
type Part = List<Sample> where 1 <= it.size <= 3
type Parts = List<Part> where 1 <= it.size <= 4

fn spelled(words: [Sample]) -> Text { words.map(word => word.name).join(" ") }

// Tries every place for every part.
fn comes_in_order(parts: [Part], reading: [Sample]) -> Bool {
  first = parts.first() else return true
  any at in 0..reading.size {
    reading[at..].starts_with(first) and comes_in_order(parts[1..], reading[at + first.size..])
  }
}

test "a cut quotation passes just when its parts can be placed in order" (
  parts: Parts,
  reading: List<Sample>,
) {
  sources = [Source(Reading { id: 1, author: "Lee", text: spelled(reading) })]
  draft = Prose("Lee: “{parts.map(part => spelled(part)).join(" … ")}”")
  (quoted, sentence) = (quoted_spans(draft)[0], Span { start: 0, end: draft.words.size })
  checked = check_quotation(draft, quoted, [sentence], sources)
  expect checked.all(part => part.is_credited()) == comes_in_order(parts, reading)
  expect is_exact(draft, quoted, sources) == comes_in_order(parts, reading)
}

test "a word that's changed in square brackets doesn't make copying of the quotation" {
  expect letters("Okafor: “The hippocampus replays the events of the day and transfer[red] them”")
    == ".QQQQQQQQQ..Q"
}

test "wherever and however a quotation has square brackets, the rest of it is quoted" {
  words = "the hippocampus replays the events of the day".words().list()
  at = each(0..words.size)
  changed = each("[it]", "[it,]", "[“it”]", "[ it ]", "[of course.]", "{words[at][..2]}[zz]")
  parts = words[..at].join(" ") + " {changed} " + words[at + 1..].join(" ")
  review = review_of("Okafor: “{parts.trim()}”", [okafor])
  expect review.categories.count(category => category == :quoted) == words.size - 1
  expect review.quotations.all(quotation => quotation.is_credited())
}

test "however an ellipsis is typeset, it cuts a quotation" {
  dots =
    each(".", "") + each("…", "...", ". . .", ".\u{a0}.\u{a0}.", ".\u{2009}.\u{2009}.", ". .\n.")
  expect letters("“The events of the day{each("", " ")}{dots} tired students” (Okafor)")
    == "QQQQQQQ."
}

test "a quotation is exact when it's typed with a keyboard's hyphens, and a range isn't a number" {
  expect letters(`Okafor: "adults need 7-9 hours".`, reading: "Adults need 7–9 hours.") == ".QQQQQ"
  expect letters(
    `Okafor: "the blood-brain barrier".`,
    reading: "Few cross the blood–brain barrier.",
  ) == ".QQQ"
  expect letters(`Okafor: "adults need 79 hours".`, reading: "Adults need 7-9 hours.") == "....."
}

fn signs_of(signs: [Text]) -> List<Text> { signs }

test "however the reading and the draft are typeset, the same words are an exact quotation" {
  (before, signs, after) = each(
    ("adults need 7", signs_of(["-", "–", "‐", "‑", " – ", "-\n", "−"]), "9 hours"),
    ("the blood", signs_of(["-", "–", "‐", "‑", "-\n", "–\n"]), "brain barrier"),
    ("the day", signs_of(["'", "’", "ʼ", "´", "`"]), "s events"),
    (
      "their photo",
      signs_of(["", "\u{ad}", "-\n", "-\r\n", "‐\n", "\u{ad}\n", "\u{ad}\r\n"]),
      "synthesis",
    ),
    ("they sleep", signs_of(["—", "–", " – ", " - ", "--"]), "and they dream"),
  )
  (theirs, ours) = (signs[each(0..signs.size)], signs[each(0..signs.size)])
  expect letters("“{before}{ours}{after}” (Okafor)", reading: before + theirs + after)
      .trim_chars(ascii_set("Q"))
    == "."
}
