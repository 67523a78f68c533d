import ../helpers {
  earlier_lee, expel, grazers, has_tick, lee, letters, letters_of, mended, on_sleep, q, standings,
}
import ../revising/quoting { Extent }
import ./library { Library }
import ./review { Review }

// Names that give credit

test "the usual ways to give credit all count" {
  expect standings(
    each(
      `"It sorts the day's events" (Young, 2020, p. 4).`,
      `“it sorts the day’s events.” (young 4)`,
      `Young (2020) says that 'it sorts the day's events'.`,
      `"It sorts the day's events." — Young`,
      `In Young's words, "never idle. It sorts".`,
      `Young disagrees. She writes, "It sorts the day's events" (p. 4).`,
      "Young writes:\n\n> It sorts the day's events by night.",
      "> It sorts the day's events by night. (Young, 2020)",
    )
  ) == ["credited 1"]
}

test "no name, the wrong name or a name from another paragraph isn't credit" {
  expect standings(
    each(
      `"It sorts the day's events".`,
      `"It sorts the day's events" in young people.`,
      `Young is right. "It sorts the day's events" (Lee, 2020).`,
      "Young is right.\n\n\"It sorts the day's events\".",
    )
  ) == ["uncredited 1"]
}

test "a surname is enough, however the author was entered" {
  author = each("Amara Okafor", "Okafor, A.", "Okafor et al.", "Ruiz & Okafor", "Okafor and Ruiz")
  expect standings(`"It sorts the day's events" (Okafor).`, author: author) == ["credited 1"]
  expect standings(`A rule: "It sorts the day's events".`, author: author) == ["uncredited 1"]
}

test "what stands beside the surname in the author's field isn't taken for it" {
  expect standings(`King says "it sorts".`, author: "Martin Luther King Jr.") == ["credited 1"]
  expect standings(`John Smith says "it sorts".`, author: "John F. Kennedy") == ["uncredited 1"]
  expect standings(`"It sorts" (Smith, 2020).`, author: "Young (2020)") == ["uncredited 1"]
}

test "however an author is entered, the surname gives credit, and a namesake's other parts don't" {
  before = each("", "Amara ", "Amara N. ", "A. N. ", "Dr. Amara ", "Prof. ")
  after = each(
    "",
    " Jr.",
    ", Jr.",
    " III",
    ", PhD",
    " (Ed.)",
    " and colleagues",
    " 2020",
    " (2020b)",
    " AN",
  )
  author = "{before}Okafor{after}"
  expect standings(`Okafor says "it sorts".`, author: author) == ["credited 1"]
  if after == " AN" { return }  // These might be initials, or a surname in capitals.
  expect standings(`{before}Smith{after} says "it sorts".`, author: author) == ["uncredited 1"]
}

expect standings(`Li says "it sorts".`, author: "Wei LI") == ["credited 1"]

test "words that two readings share go to the one that's credited" {
  expect standings(`"The brain is never idle" (Young).`) == ["credited 1"]
  expect standings(`"The brain is never idle" (Lee).`) == ["credited 0"]
}

test "a cut quotation keeps its credit when another reading has made the same cut" {
  cut = "the hippocampus … transfers them to the neocortex"
  library = Library([
    Reading { id: 1, author: "Ruiz", text: "It's said that “{cut}”." },
    Reading { id: 2, author: "Okafor", text: on_sleep },
  ])
  review = Review("“{cut}” ({each("Okafor", "Ruiz")}).", library, [])
  expect letters_of(review) == "QQQQQQQ."
  expect Review("“{cut}”.", library, []).warnings.map(warning => warning.concern) == [:uncredited]
}

// How far a name reaches

test "a name from lines above gives no credit, in a draft that has no blank lines" {
  expect not has_tick("Lee studies reefs.\nMy town is small.\nWe know that {q}.")
  expect has_tick("Lee studies reefs. My town is small. We know that {q}.")
  expect has_tick("Lee studies reefs. She writes\nthat {q}.")
  expect has_tick("Lee writes:\n{q}.")
  expect has_tick("Lee studies reefs.\n> {expel}.")
}

fn any_line_break() -> Text { each("\n", " \n", "\r\n", "\n  ") }

fn any_ending() -> Text {
  each(".", "?", "!", " (p. 4).", ". (p. 4)", ".[3][4]", ` "well."`, ` "well".`, " (as I do.)")
}

test "however a sentence is finished, a line break after it ends the paragraph" {
  first = "Lee studies reefs{each("", " in the warm and shallow seas of the south")}{any_ending()}"
  rest = each("We know that {q}.", "{q}.", "It's so. We know that {q}.", "She writes:\n{q}.")
  expect not has_tick(first + any_line_break() + rest)
  expect has_tick("{first} {rest}")
}

test "wherever a line is wrapped inside a sentence or a quotation, the credit stays" {
  words = `Lee et al. study reefs, fish etc. and told Dr. Rao "It is bad. It is hot." She asks "why?" and tells Nature... that "Corals expel the algae".`.words()
    .list()
  at = each(1..words.size)
  draft = words[..at].join(" ") + any_line_break() + words[at..].join(" ")
  expect has_tick(draft) == (words[at] != "She")
}

test "a block takes credit from the paragraph directly above it, and from no other" {
  (ending, block) = (any_ending(), each("> {expel}.", "> Oh dear. (p. 3)\n> {expel}."))
  expect has_tick("Lee studies reefs{ending} My town is small.\n{block}")
  expect has_tick("My town is small.\nLee studies reefs{ending}\n{block}")
  expect not has_tick("Lee studies reefs{ending}\nMy town is small.\n{block}")
}

test "a block keeps its credit past a line that has only an ellipsis" {
  expect letters(
    "Okafor writes:\n\n> The events of the day\n> [...]\n> Tired students recall far less."
  ) == "..QQQQQQQQQQ"
}

test "whatever wordless lines a block has, all of it shares its credit or its lack of one" {
  filler = each(">", "> ", "> [...]", "> …", "> * * *", ">\n> [...]\n>")
  block = "> The events of the day.\n{filler}\n> Tired students recall far less."
  expect letters("Okafor:\n\n{block}") == ".QQQQQQQQQQ"
  expect letters("{block} (Okafor)") == "QQQQQQQQQQ."
  expect letters(block) == "CCCCCCCCCC"
}

// Introductions and signatures

test "a quotation that's set off has the credit that introduces or signs it" {
  expect letters("According to Okafor (2021):\n\n> Tired students recall far less.") == "....QQQQQ"
  expect letters("> Tired students recall far less.\n> — Okafor") == "QQQQQ."
  expect letters("“Tired students recall far less!” Dr. Okafor warns.") == "QQQQQ..."
}

// The letters of just the five words that begin with "Tired".
fn tired_letters(draft: Str) -> Text {
  start = Prose(draft).words.find_where(word => word.key == "tired") else panic("it's in the draft")
  letters(draft)[start..start + 5]
}

fn any_setting_off() -> Text {
  each("> Tired students recall far less.", "“Tired students recall far less.”")
}

test "however a quotation is introduced, it has credit just if the author is named there" {
  name = each("Okafor", "Smith")
  lead = each("{name} writes", "According to {name} (2021)", "As {name} (2021, p. 4)", "**{name}**")
  draft = "{lead}{each(":", ",", " :")}{each(" \n", "\n", "\n\n", "\n\n\n")}{any_setting_off()}"
  expect tired_letters(draft) == if name == "Okafor" { "QQQQQ" } else { "CCCCC" }
}

test "however a quotation is signed, it has credit just if the author is named there" {
  surname = each("Okafor", "Smith")
  name = each("", "Amara ", "Dr. ", "A. N. ", "Ruiz and ") + surname
  signature = each("— {name}", "–{name}, The Night Shift", "-- {name} (2021)", "({name}, 2021)")
  quotation = any_setting_off()
  between = if quotation[0] == '>' {
    each(" ", "\n", "\n\n", "\n> ", "\n>\n> ")
  } else {
    each(" ", "\n", "\n\n")
  }

  expect tired_letters(quotation + between + signature)
    == if surname == "Okafor" { "QQQQQ" } else { "CCCCC" }
}

test "the line under a quotation gives credit if it's a signature, and not if it's a sentence" {
  quotation = each("> {expel}.", "{q}.", "“{expel}.”") + any_line_break()
  expect has_tick(quotation + each("— Lee", "(Lee, 2020)", "- Lee", "Lee", "Lee (2020, p. 4)"))
  expect not has_tick(quotation + each("Lee studies reefs.", "Lee (2020) studies reefs."))
}

test "a name in the student's next sentence or paragraph isn't a signature" {
  next = each(" Unlike Okafor I nap.", " I like Okafor.", "\n\nOkafor naps.", "\n\n- Okafor naps.")
  expect tired_letters("“Tired students recall far less.”{next}") == "CCCCC"
  expect tired_letters("“Tired students recall far less!” Yes. Okafor naps.") == "CCCCC"
}

// Citing someone else

// A sentence that quotes Young, and cites `name` in any of the usual places.
fn any_citation_of(name: Str) -> Text {
  (quotation, year) = (`"it sorts the day's events"`, each("2019", "1998b"))
  page = each("", ", p. 4", ": 4–5")
  each(
    "We know {quotation} ({name}, {year}{page}).",
    "We know {quotation}. (see {name} {year}{page})",
    "{name} ({year}{page}) says {quotation}.",
    "So {quotation}, as in {name} ({year}{page}).",
    "We know {quotation} (p. 3; {name}, {year}{page}).",
  )
}

test "however someone else is cited, only the quotation's own sentence can still give credit" {
  sentence = any_citation_of(
    each(
      "Smith",
      "Smith et al.",
      "Smith & Ruiz",
      "Smith and colleagues",
      "Smith's",
      "Jones'",
      "van Dijk",
      "Ólafsson",
      "World Health Organization",
    )
  )
  expect standings("Young studies sleep. {sentence}") == ["uncredited 1"]
  expect standings("For Young, {sentence}") == ["credited 1"]
}

test "however the reading's own title is cited, an earlier name still gives credit" {
  title =
    each("The Night Shift: A reply to Smith", "The Night Shift", "Night Shift", "*Night Shift*")
  expect standings("Young studies sleep. {any_citation_of(title)}") == ["credited 1"]
}

test "a page, a year or an aside isn't someone else" {
  lead = each("She", "In her study", "In 2019 she", "Unlike Smith she")
  aside = each(
    "(2019)",
    "(2019, p. 4)",
    "(p. 2019)",
    "(Page 2019)",
    "(in 2019)",
    "(Figure 2)",
    "(ibid., 2019)",
    "(published 2019)",
    "(she moved to Oslo in 2019)",
  )
  expect standings("Young studies sleep. {lead} {aside} says “it sorts the day's events”.")
    == ["credited 1"]
  expect standings("Young studies sleep. {lead} says “It Sorts” {aside}.") == ["credited 1"]
}

test "someone else who's cited in another sentence takes no credit away" {
  expect standings(`Young answers Smith (2019). She says "it sorts". Ruiz (2021) agrees.`)
    == ["credited 1"]
}

test "a date after the author's name costs a quotation no credit" {
  expect has_tick("Lee studies reefs. After the heatwave (March 2016), she wrote that {q}.")
  expect has_tick("Lee studies reefs. After the heatwave (Spring 2016), she wrote that {q}.")
  expect not has_tick("Lee studies reefs. We know that {q} (March, 2016).")
}

fn any_month_or_season() -> Text {
  names = """
    January February March April May June July August September October November December
    Jan. Sept. Dec Spring Summer Autumn Fall Winter
    """.words()
    .list()
  names[each(0..names.size)]
}

test "however a month or a season is put before a year, it isn't someone else" {
  time =
    each("", "in ", "12 ", "Late ", "Mid-", "June–", "June/", "June and ") + any_month_or_season()
  date = each("({time} 2016)", "({time} 2016, p. 4)", "{time} (2016)")
  expect has_tick("Lee studies reefs. After the heatwave {date}, she wrote that {q}.")
}

test "a comma, or another name beside it, makes an author of a month" {
  name = each("March,", "May,", "Winter, J.,", "Winter et al.", "Smith, March", "Smith and Winter")
  expect not has_tick("Lee studies reefs. We know that {q} ({name} 2016).")
}

test "a month or a season still credits an author of that name" {
  author = any_month_or_season()
  expect has_tick("We know that {q} ({author} 2020).", readings: [Reading { ..lee, author }])
}

// Citing the author's other reading

const both_lees: List<Reading> = [lee, earlier_lee]

test "no year, or the right one among others, is credit, and so is any year if Lee has one reading" {
  expect has_tick(each("Lee says {q}.", "We know that {q} (Lee, 2019, 2020)."), readings: both_lees)
  draft = each("We know that {q}", "Lee says {q}")
    + each(" (Lee, 2019).", " (Lee, 2019, 2020).", " (Lee).")
  expect has_tick(draft) and has_tick("Lee says {q}.")
}

// A draft that quotes Lee, and cites her with these `years` in any of the usual places.
fn any_dating(years: Str) -> Text {
  name = each("Lee", "Amara Lee", "Lee et al.", "Lee and Rao", "Lee, Diaz & Rao")
  each(
    "We know that {q} ({name}, {years}).",
    "Lee says {q}. (see {name} {years}, p. 2020; Smith, 2020)",
    "{name} ({years}: 4) and Smith (2020) say {q}.",
    "In 2020, {name} ({years}) said {q}.",
    "{name} says {q} ({years}, p. 4).",
    "Lee (2020) studies reefs. We know that {q} ({name}, {years}).",
    "I like {name} ({years}). She says {q}.",
    "According to {name} ({years}):\n\n> {expel}.",
    "> {expel}. ({name}, {years})",
    "> {expel}.\n\n— {name} ({years})",
    "> {expel}.\n> — {name}, {years}",
  )
}

test "however Lee is cited, credit fails just if her other reading's year is there without this one's" {
  (years, has_credit) = each(
    ("2019", false),
    ("2011, 2019", false),
    ("2020", true),
    ("2011", true),
    ("2021", true),
    ("2019, 2020", true),
    ("2020; 2019", true),
    ("2019 and 2020", true),
  )
  by_another = Reading { ..earlier_lee, id: 3, author: "Okafor", year: "2021" }
  expect has_tick(any_dating(years), readings: both_lees + [by_another]) == has_credit
}

test "a year that isn't cited with Lee in the text that gives the credit takes none away" {
  draft = each(
    "Unlike Lee, Smith (2019) hates that {q}.",
    "I like Lee. Smith (2019) doesn't. She says {q}.",
    "For Lee, 2019 was when {q}.",
    "In 2019 Lee said {q} (p. 2019).",
    "Lee (2019) studies fish. Lee says {q}.",
    "Lee (2019) studies fish.\nLee likes reefs. She says {q}.",
    "Lee says {q}. Lee (2019) studies fish.",
    "Lee (2019) studied fish, and later wrote {q} (2020).",
  )
  expect has_tick(draft, readings: both_lees)
}

test "whichever two years her readings have, Quote it cites the right one and gets a tick" {
  (right, wrong) = each(
    ("2020", "2019"),
    ("2020b", "2020a"),
    ("2020", "2020b"),
    ("2020", "n.d."),
    ("", "2019"),
    ("in press", "2019"),
  )
  author = each("Lee", "Dr. Amara Lee Jr.", "Lee and others")
  readings: List<Reading> = [
    Reading { ..lee, author, year: right },
    Reading { ..earlier_lee, year: wrong },
  ]
  words = each(q, expel)
  draft = each(
    "So {words} (Lee, {wrong}).",
    "So {words} (Lee, {wrong}, p. 4).",
    "Lee ({wrong}) says {words} (p. 4).",
    "Lee ({wrong}) studies fish. She says {words}.",
  )
  expect not has_tick(draft, readings: readings)
  extent = each(Extent.matched_words, :whole_sentence)
  revised = mended(draft, extent, readings: readings)
  expect has_tick(revised, readings: readings) and revised.contains(right)

  // Only Add the credit corrects the citation, and so keeps its page.
  is_kept = words == q and extent == :matched_words and draft.contains("{wrong}, p. 4")
  expect revised.contains("{right}, p. 4") == is_kept or right.is_empty()
}

test "the right year with one of its authors is credit, though another is cited with the wrong one" {
  readings: List<Reading> = [Reading { ..lee, author: "Lee & Rao" }, earlier_lee]
  expect has_tick("Unlike Lee (2019), Rao (2020) says {q}.", readings: readings)
}

// A draft that quotes Lee, and cites her with this `title` in any of the usual places.
fn any_titling(title: Str) -> Text {
  marked = each("“{title}”", "\"{title}\"", "*{title}*")
  each(
    "We know that {q} (Lee, {marked} 4).",
    "We know that {q} (see Lee, {marked}; Smith 4).",
    "We know that {q} (Lee, {title} 4).",
    "Lee says {q} ({marked} 4).",
    "Lee studies reefs. She says {q} ({marked}).",
    "In {marked}, Lee says {q}.",
    "> {expel}. (Lee, {marked} 4)",
  )
}

test "however Lee is cited, this reading's title gives credit, whole or cut short" {
  readings: List<Reading> = [
    Reading { ..lee, title: "The Reefs of Palau" },
    Reading { ..grazers, title: "Grazers: A study", year: each("2019", "2020") },
  ]
  expect has_tick(any_titling(each("The Reefs of Palau", "Reefs", "Other")), readings: readings)
}

test "however Lee is cited, her other reading's title gives none" {
  readings: List<Reading> = [lee, Reading { ..grazers, title: "Grazers: A study" }]
  expect not has_tick(any_titling(each("Grazers: A study", "Grazers")), readings: readings)
}

test "a title that begins another is told from it, and a year that both have decides nothing" {
  readings: List<Reading> = [lee, Reading { ..grazers, title: "Reefs at Risk", year: "2020" }]
  expect has_tick("So {q} (Lee, “Reefs” 4).", readings: readings)
  expect not has_tick(
    "{each("So", "Lee (2020) says")} {q} (Lee, “Reefs at Risk” 4).",
    readings: readings,
  )
}

test "a word that's also a title takes no credit away, and nor does one title among two" {
  draft = each(
    "Grazers matter, and Lee says {q}.",
    "Lee likes “grazers”, and says {q}.",
    "So {q} (Lee, “Grazers” 4; Lee, “Reefs” 9).",
  )
  expect has_tick(draft, readings: [lee, grazers])
}
