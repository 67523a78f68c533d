import ../helpers { letters, okafor, remarks, review_of }

fn quoted(text: Str) -> List<Text> {
  prose = Prose(text)
  quoted_spans(prose).map(span => Text(prose.excerpt(span)))
}

test "every style of quotation mark is found" {
  (open, close) = each(("\"", "\""), ("“", "”"), ("'", "'"), ("‘", "’"), ("« ", " »"), ("“", "\""))
  expect quoted("She says {open}sleep isn't idle,{close} and {open}it works{close}.")
    == ["sleep isn't idle", "it works"]
  expect quoted("{open}All of it{close}") == ["All of it"]
}

test "a nested quotation belongs to the one around it" {
  expect quoted(`He wrote "the "replay" is fast" once.`) == [`the "replay" is fast`]
  expect quoted("He wrote “the ‘replay’ is fast” once.") == ["the ‘replay’ is fast"]
}

test "apostrophes aren't quotation marks" {
  expect quoted("In the '90s, “the bees' dance” was news.") == ["the bees' dance"]
  expect quoted("The students' notes and the teachers' notes") == []
  expect quoted("She saw 'the bees' dance' there.") == ["the bees' dance"]
  expect quoted("She saw 'the bees' and the wasps' nest.") == ["the bees"]
  expect quoted(`In "the '90s and after" it grew.`) == ["the '90s and after"]
}

test "a mark that's left open quotes nothing" {
  expect quoted("She says “sleep is\n\n”") == []
  expect quoted(`She says "sleep is not idle`) == []
  expect quoted("She says \"sleep is\n\nnot idle\" here") == []
  expect quoted(`She says "sleep and then "rest" too`) == ["rest"]
  expect quoted(`An empty "" pair`) == []
}

expect quoted(`She says:"sleep" and—"rest" and "... dream"`) == ["sleep", "rest", "dream"]

expect quoted("She writes:\n> Sleep works.\n> It sorts.\nI agree, as 3 > 2.")
  == ["Sleep works.\n> It sorts"]

expect quoted("> It (sleep) is the bees' (Lee, 2020).") == ["It (sleep) is the bees"]

// Slips in the marks, which a reading's exact words make up for

// A double mark of any shape, spaced in any way.
fn any_mark() -> Text { each("", " ", ",") + each("\"", "“", "”") + each("", " ") }

test "a reading's words between two marks are quoted, however the marks are spaced or turned" {
  slip = "{any_mark()}tired students recall far less{any_mark()}"
  expect letters("Okafor says{slip}now.") == "..QQQQQ."
  expect letters("Yes.\n\n{slip}(Okafor)") == ".QQQQQ."
  expect letters("Okafor says{slip}\n\nOkafor says{slip}") == "..QQQQQ..QQQQQ"
  expect letters("Okafor says “the day” and{slip}and “the neocortex”.") == "..QQ.QQQQQ.QQ"
}

test "several slips in a paragraph each get their own partner" {
  expect letters(`Okafor says “the day“ and,"recall far less".`) == "..QQ.QQQ"
  expect letters(`Okafor says ”the day“ and ”recall far less“.`) == "..QQ.QQQ"
  expect letters(`Okafor says,"oh dear" and,"recall far less".`) == ".....QQQ"
  expect letters(`Okafor says,"the day" tired students recall far less,"sleep".`) == "..QQCCCCCQ"
}

test "a slipped quotation may have cuts and inner marks, but has to be exact and credited" {
  expect letters(`Okafor says,"tired students … far less".`) == "..QQQQ"
  expect letters(`Okafor says,"tired “students” recall far less".`) == "..QQQQQ"
  expect letters(`Okafor says,"tired students recall far less now".`) == "..CCCCC."
  expect remarks(`They say,"tired students recall far less".`, readings: [okafor]) == ["uncredited"]
}

test "a lone mark of any kind quotes nothing, and takes no other mark's partner" {
  (mark, run) = (any_mark(), "tired students recall far less")
  expect letters("Okafor says{mark}{run}") == "..CCCCC"
  expect letters("Okafor says{mark}{run}\n\n{mark}Yes") == "..CCCCC."
  expect letters("Okafor says{mark}{run} \"oh dear\".") == "..CCCCC.."
  expect letters("Okafor says \"oh dear\" {run}{mark}") == "....CCCCC"
  expect letters("Okafor{mark}says \"oh dear\" {run} \"oh dear\".") == "....CCCCC.."
}

test "a mark that's left open doesn't quote what a later paragraph's mark closes, unless it's exact" {
  expect letters("Okafor says “tired students recall far less.\n\nOh dear.”") == "..CCCCC.."
}

// Apostrophes

test "stray apostrophes don't make copying of a quotation that has a cut" {
  draft =
    "Nap 'cause “the events of the day … tired students recall far less” (Okafor) in pupils' tests."
  expect letters(draft) == "..QQQQQQQQQQ...."
}

const bees = "The bees' dance shows the so-called 'scouts' where distant flowers grow.\n\nThe others' flights follow."

test "an apostrophe or a new paragraph doesn't cut an exact quotation short" {
  expect letters("Okafor says 'the bees' dance shows' it.", reading: bees) == "..QQQQ."
  expect letters("Okafor says 'tired students recall far less' of the pupils', too.")
    == "..QQQQQ...."
  expect letters("Okafor: “Transfers them to the neocortex.\n\n“Tired students recall far less.”")
    == ".QQQQQQQQQQ"
}

test "any stretch of a reading is quoted, in any marks, whatever apostrophes are about" {
  set_time_limit(120s)
  reading = each(bees, bees.replace(" '", " ‘").replace("'", "’"))
  prose = Prose(reading)
  start = each(0..prose.words.size)
  end = each(start + 1..prose.words.size + 1)
  words = prose.excerpt(Span { start, end })

  // Half of the reading's own pair of marks would be a stray one.
  if (start < 6) != (end > 7) and start <= 6 < end { return }
  (open, close) = each(("“", "”"), ("\"", "\""), ("‘", "’"), ("'", "'"))
  quotation = open + words.replace("\n\n", "\n\n{each("", open)}") + close
  after = each(" in her books.", " of wasps' hives.", " of wasps', too.", ", or 'my hunch'.")
  expect letters("Okafor says {quotation}{after}", reading: reading)
    == "..{"Q".repeat(end - start)}..."
}

test "the reading's words between two quotations aren't quoted by the marks on either side" {
  (open, close) = each(("“", "”"), ("\"", "\""), ("‘", "’"), ("'", "'"))
  expect letters(
    "Okafor says {open}the events{close} of the day and transfers them to {open}the neocortex{close}."
  ) == "..QQCCCCCCCQQ"
}

test "single marks around exact words don't take a double mark from its partner" {
  expect letters("Okafor says “to the neocortex ‘.”\n\nTired students’ turn.")[..5] == "..QQQ"
  expect letters("Okafor says “to the neocortex ‘.”\n\nTired «students’ turn.")[..5] == "..QQQ"
  expect letters("Okafor says “to the ‘neocortex” tired students’ way.")[..5] == "..QQQ"
}

fn any_clipped_word() -> Text { each("cause", "Cause", "em", "til", "tis", "Tis") }

test "the mark before a clipped word changes nothing in how her sentence is judged" {
  (mark, word) = (each("'", "‘", "’"), any_clipped_word())
  (before, after) = each(
    ("I nap", "tired students recall far less, and my parents' bed is free."),
    ("Okafor naps", "tired students recall far less, as do my parents’, too."),
    ("Okafor naps", "'tired students recall far less' in my parents' view."),
    ("Okafor says 'tired students recall", "far less' now."),
  )
  (marked, bare) = ("{before} {mark}{word} {after}", "{before} {word} {after}")
  expect review_of(marked, [okafor]).quotations == review_of(bare, [okafor]).quotations
  expect review_of(marked, [okafor]).warnings == review_of(bare, [okafor]).warnings
}

test "a reading's exact words are quoted, though they begin with a clipped word or have one" {
  word = any_clipped_word()
  (open, close) = each(("'", "'"), ("‘", "’"), ("“", "”"))
  words = each(
    "{word} and effect differ",
    "{word} bees' dances differ",
    "so '{word} effects differ",
    "so ‘{word} effects’ differ",
  )
  expect letters(
    "Okafor says {open}{words}{close} of wasps' hives.",
    reading: "Well, {words} here.",
  ) == "..QQQQ..."
}

// Blocks

test "an empty line ends a block" {
  expect letters("Okafor:\n> The events of the day.\n\n> Tired students recall far less.")
    == ".QQQQQCCCCC"
}

test "a block's line that begins with a dash may be the reading's own" {
  expect letters("Okafor:\n> — Tired students\n> — Recall far less") == ".QQQQQ"
  expect letters("Okafor:\n> To the neocortex. — Tired students recall far less.") == ".QQQQQQQQ"
}

expect letters("Okafor:\n> — Tired, students recall far less") == ".QQQQQ"
