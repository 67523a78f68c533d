import ../text/quote_marks { quoted_spans }
import ../text/sentences { sentences_of }
import ./sources { Reading }

// The standing of each part of the draft's first quotation.
fn standings(text: Str, author: Str = "Young") -> List<Text> {
  sources = [
    Source(Reading { id: 1, author: "Lee", text: "Naps help. The brain is never idle." }),
    Source(Reading {
      id: 2,
      author,
      text: "The brain is never idle. It sorts the day's events by night.",
    }),
  ]
  draft = Prose(text)
  quoted = quoted_spans(draft)[0]
  sentence = sentences_of(draft, [quoted]).filter(span => span.covers(quoted))[0]
  check_quotation(draft, quoted, sentence, sources).map(part => match part.standing {
    :credited(passage) => "credited {passage.source}"
    :uncredited(passage) => "uncredited {passage.source}"
    :not_found => "not found"
  })
}

test "the usual ways to give credit all count" {
  expect standings(
    each(
      `"It sorts the day's events" (Young, 2020, p. 4).`,
      `“it sorts the day’s events.” (young 4)`,
      `Young (2020) says that 'it sorts the day's events'.`,
      `"It sorts the day's events." — Young`,
      `In Young's words, "never idle. It sorts".`,
      `Young disagrees. She writes, "It sorts the day's events" (p. 4).`,
      "Young writes:\n\n> It sorts the day's events by night.",
      "> It sorts the day's events by night. (Young, 2020)",
    )
  ) == ["credited 1"]
}

test "no name, the wrong name or a name from another paragraph isn't credit" {
  expect standings(
    each(
      `"It sorts the day's events".`,
      `"It sorts the day's events" in young people.`,
      `Young is right. "It sorts the day's events" (Lee, 2020).`,
      "Young is right.\n\n\"It sorts the day's events\".",
    )
  ) == ["uncredited 1"]
}

test "words that two readings share go to the one that's credited" {
  expect standings(`"The brain is never idle" (Young).`) == ["credited 1"]
  expect standings(`"The brain is never idle" (Lee).`) == ["credited 0"]
}

test "a surname is enough, however the author was entered" {
  author = each("Amara Okafor", "Okafor, A.", "Okafor et al.", "Ruiz & Okafor", "Okafor and Ruiz")
  expect standings(`"It sorts the day's events" (Okafor).`, author: author) == ["credited 1"]
  expect standings(`A rule: "It sorts the day's events".`, author: author) == ["uncredited 1"]
}

expect standings(`"It sorts the day's happenings" (Young).`) == ["not found"]

expect standings(`"[I]t [the brain] sorts … by night" (Young).`)
  == ["credited 1", "credited 1", "credited 1"]

expect standings(`"It sorts [...] by day" (Young).`) == ["credited 1", "not found"]
expect standings("Young:\n> It sorts\n> The brain is") == ["credited 1", "credited 1"]

test "stray apostrophes around a quotation don't cost it its credit" {
  expect standings("I nap 'cause “it sorts the day's events” (Young) in students' heads.")
    .has("credited 1")
}
