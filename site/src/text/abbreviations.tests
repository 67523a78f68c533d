import ../helpers { corals, has_tick, mended, pressed, reworded, saying, sentences_in }

test "a title before a name doesn't end a reading's sentence" {
  reading = "There is no evidence that Sen. Brown misled the voters about the cost of the new law."
  draft = "Brown deceived the voters about the price of the new statute."
  expect pressed(draft, readings: saying(reading)) == "According to Lee (2020), “{reading}”"
}

test "each of these titles goes with its name, and ends a sentence only where there's no name" {
  title = each("Sen", "Gov", "Rep", "Gen", "Rev")
  name = each("Brown", "A. Brown", "Dr. King", "Will Ruiz", "de Gaulle")
  space = each(" ", "\n")
  expect sentences_in("We doubt {title}.{space}{name} lied.") == ["We doubt {title}. {name} lied"]
  expect sentences_in("We doubt the {title}.{space}It lied.") == ["We doubt the {title}", "It lied"]
  expect sentences_in("We met a {title.lower_ascii()}.{space}Brown lied.").size == 2
}

test "the surname Sen is taken for a title, unless a small word follows it" {
  (first, second) =
    ("The idea comes from Amartya Sen.", "Corals expel the algae that live in their tissues.")
  expect pressed(
    "Corals eject the algae that reside in their tissues.",
    readings: saying("{first} {second}"),
  ) == "According to Lee (2020), “{first} {second}”"
  expect pressed(reworded, readings: saying("{first} {corals}"))
    == "According to Lee (2020), “{corals}”"
}

test "a month's full stop ends a sentence if there's a space before the day" {
  expect pressed("On Jan. 5, corals eject the algae that reside in their tissues.")
    == "On Jan. According to Lee (2020), “{corals}”"
}

test "Quote it keeps the last full stop of an abbreviation" {
  readings = saying("Teenagers sleep far less in the rural parts of the U.S.")
  expect pressed(
    "I read that teenagers sleep far less in the rural parts of the U.S.",
    readings: readings,
  ) == "I read that “teenagers sleep far less in the rural parts of the U.S.” (Lee, 2020)."
}

test "whichever button quotes it, an abbreviation keeps its stop, and her sentence has just one" {
  short = each("the U.S.", "9 p.m.", "a Ph.D.", "Wu et al.", "cafes, etc.", "Acme Inc.", "King Jr.")
  words = "teenagers sleep far less than {short}"
  (draft, revised) = each(
    ("So #.", "So “#.” (Lee, 2020)."),
    ("So #. Sadly so.", "So “#.” (Lee, 2020). Sadly so."),
    ("So #. by far.", "So “#.” (Lee, 2020) by far."),
    ("So #., sadly.", "So “#.” (Lee, 2020), sadly."),
    ("So #. (Lee, 2020).", "So “#.” (Lee, 2020)."),
    ("Lee (2020) says #.", "Lee (2020) says “#.”"),
    ("So “#.”", "So “#.” (Lee, 2020)."),
    ("So “#.” by far.", "So “#.” (Lee, 2020) by far."),
    ("So “#.”.", "So “#.” (Lee, 2020)."),
    ("> #.", "> #. (Lee, 2020)"),
  )
  (readings, bare) = (saying("Most {words}"), words.trim_suffix("."))
  expect pressed(draft.replace("#", bare), readings: readings) == revised.replace("#", bare)
  expect has_tick(revised.replace("#", bare), readings: readings)
  expect mended("So {words}", :whole_sentence, readings: readings, page: "4")
    == "According to Lee (2020), “Most {words}” (p. 4)."
  expect mended("So {words}", :whole_sentence, readings: readings)
    == "According to Lee (2020), “Most {words}”"
}

test "Correct the quotation gives an abbreviation its stop, and other words lose theirs as ever" {
  words = "teenagers sleep far less than"
  expect pressed(
    "So “{words} King Sam{each("”.", ".”")}",
    readings: saying("Most {words} King Jr."),
  ) == "So “{words} King Jr.” (Lee, 2020)."
  last = each("vitamin D", "a ripe fig", "200 ms", "a sales rep")
  expect pressed("So {words} {last}.", readings: saying("Most {words} {last}."))
    == "So “{words} {last}” (Lee, 2020)."
}
