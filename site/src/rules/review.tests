import ../helpers { letters, okafor, on_sleep, review_of }
import ./sources { Reading }
import ./warnings { Concern }

fn concerns(draft: Str) -> List<Concern> {
  review_of(draft, [okafor]).warnings.map(warning => warning.concern)
}

expect letters("") == ""
expect letters("Sadly, tired students recall far less. I nap.") == ".CCCCC.."
expect letters("Sadly, weary pupils remember far less.") == ".PPPPP"
expect letters(`Sadly, "tired students recall far less" (Okafor).`) == ".QQQQQ."

test "credit without quotation marks is still copying" {
  expect letters("Tired students recall far less (Okafor).") == "CCCCC."
}

test "quotation marks without credit are warned of, unless they hold just a word or two" {
  expect concerns(`It goes "to the neocortex. Tired students" lose out.`) == [:uncredited]
  expect concerns(`We are all "tired students" now.`) == []
}

test "a quotation that isn't exact isn't counted as quoted" {
  draft = `"Tired students remember far less" (Okafor).`
  expect concerns(draft) == [:misquoted] and letters(draft) == "PPPPP."
}

test "a quotation from a source that wasn't given is only unmatched" {
  expect letters(`"To sleep, perchance to dream" (Shakespeare).`) == "......"
}

test "any stretch of a reading is quoted once it has marks and credit" {
  prose = Prose(on_sleep)
  start = each(0..prose.words.size)
  end = each(start + 1..prose.words.size + 1)
  expect letters("Look: “{prose.excerpt(Span { start, end })}” (Okafor).")
    == ".{"Q".repeat(end - start)}."
}

// A double mark of any shape, spaced in any way.
fn any_mark() -> Text { each("", " ", ",") + each("\"", "“", "”") + each("", " ") }

test "a reading's words between two marks are quoted, however the marks are spaced or turned" {
  slip = "{any_mark()}tired students recall far less{any_mark()}"
  expect letters("Okafor says{slip}now.") == "..QQQQQ."
  expect letters("Yes.\n\n{slip}(Okafor)") == ".QQQQQ."
  expect letters("Okafor says{slip}\n\nOkafor says{slip}") == "..QQQQQ..QQQQQ"
  expect letters("Okafor says “the day” and{slip}and “the neocortex”.") == "..QQ.QQQQQ.QQ"
}

test "several slips in a paragraph each get their own partner" {
  expect letters(`Okafor says “the day“ and,"recall far less".`) == "..QQ.QQQ"
  expect letters(`Okafor says ”the day“ and ”recall far less“.`) == "..QQ.QQQ"
  expect letters(`Okafor says,"oh dear" and,"recall far less".`) == ".....QQQ"
  expect letters(`Okafor says,"the day" tired students recall far less,"sleep".`) == "..QQCCCCCQ"
}

test "a slipped quotation may have cuts and inner marks, but has to be exact and credited" {
  expect letters(`Okafor says,"tired students … far less".`) == "..QQQQ"
  expect letters(`Okafor says,"tired “students” recall far less".`) == "..QQQQQ"
  expect letters(`Okafor says,"tired students recall far less now".`) == "..CCCCC."
  expect concerns(`They say,"tired students recall far less".`) == [:uncredited]
}

test "a lone mark of any kind quotes nothing, and takes no other mark's partner" {
  (mark, run) = (any_mark(), "tired students recall far less")
  expect letters("Okafor says{mark}{run}") == "..CCCCC"
  expect letters("Okafor says{mark}{run}\n\n{mark}Yes") == "..CCCCC."
  expect letters("Okafor says{mark}{run} \"oh dear\".") == "..CCCCC.."
  expect letters("Okafor says \"oh dear\" {run}{mark}") == "....CCCCC"
  expect letters("Okafor{mark}says \"oh dear\" {run} \"oh dear\".") == "....CCCCC.."
}

table Piece | text: Str {
  run       | "tired students recall far less"
  swap      | "the hippocampus repeats the experiences"
  name      | "(Okafor)"
  space     | " "
  stop      | ". "
  open      | " “"
  close     | "” "
  straight  | "\""
  single    | "'"
  dots      | " … "
  bracket   | "["
  block     | "\n> "
  paragraph | "\n\n"
}

fn text_of(pieces: [Piece]) -> Text { pieces.map(piece => piece.text).join("") }

test "in any jumble, a warning stays in one sentence and no word has two" (pieces: List<Piece>) {
  review = review_of(text_of(pieces), [okafor], terms: ["hippocampus"])
  linked = review.warnings.flat_map(warning => warning.links.map(link => link.draft))
  expect Set.of(linked).size == linked.size
  for warning in review.warnings {
    expect review.sentences.any(sentence => warning.links.all(link => sentence.has(link.draft)))
  }
}

test "an earlier review never changes the answer" (
  before: List<Piece>,
  added: Piece,
  at: u8,
  had_term: Bool,
  had_reading: Bool,
) {
  var after = copy before
  after.insert(Int(at) % (before.size + 1), added)
  old_library = Library([
    Reading { id: 1, author: "Okafor", text: if had_reading { on_sleep } else { "Other." } },
  ])
  earlier = Review(text_of(before), old_library, if had_term { ["tired students"] } else { [] })
  library = Library([okafor])
  expect Review(text_of(after), library, [], earlier: earlier.searched).warnings
    == review_of(text_of(after), [okafor]).warnings
}

test "stray apostrophes don't make copying of a quotation that has a cut" {
  draft =
    "Nap 'cause “the events of the day … tired students recall far less” (Okafor) in pupils' tests."
  expect letters(draft) == "..QQQQQQQQQQ...."
}

test "a block's line that begins with a dash may be the reading's own" {
  expect letters("Okafor:\n> — Tired students\n> — Recall far less") == ".QQQQQ"
  expect letters("Okafor:\n> To the neocortex. — Tired students recall far less.") == ".QQQQQQQQ"
}

test "an empty line ends a block" {
  expect letters("Okafor:\n> The events of the day.\n\n> Tired students recall far less.")
    == ".QQQQQCCCCC"
}

expect letters("Okafor:\n> — Tired, students recall far less") == ".QQQQQ"

const bees = "The bees' dance shows the so-called 'scouts' where distant flowers grow.\n\nThe others' flights follow."

test "an apostrophe or a new paragraph doesn't cut an exact quotation short" {
  expect letters("Okafor says 'the bees' dance shows' it.", reading: bees) == "..QQQQ."
  expect letters("Okafor says 'tired students recall far less' of the pupils', too.")
    == "..QQQQQ...."
  expect letters("Okafor: “Transfers them to the neocortex.\n\n“Tired students recall far less.”")
    == ".QQQQQQQQQQ"
}

test "any stretch of a reading is quoted, in any marks, whatever apostrophes are about" {
  set_time_limit(120s)
  reading = each(bees, bees.replace(" '", " ‘").replace("'", "’"))
  prose = Prose(reading)
  start = each(0..prose.words.size)
  end = each(start + 1..prose.words.size + 1)
  words = prose.excerpt(Span { start, end })

  // Half of the reading's own pair of marks would be a stray one.
  if (start < 6) != (end > 7) and start <= 6 < end { return }
  (open, close) = each(("“", "”"), ("\"", "\""), ("‘", "’"), ("'", "'"))
  quotation = open + words.replace("\n\n", "\n\n{each("", open)}") + close
  after = each(" in her books.", " of wasps' hives.", " of wasps', too.", ", or 'my hunch'.")
  expect letters("Okafor says {quotation}{after}", reading: reading)
    == "..{"Q".repeat(end - start)}..."
}

test "the reading's words between two quotations aren't quoted by the marks on either side" {
  (open, close) = each(("“", "”"), ("\"", "\""), ("‘", "’"), ("'", "'"))
  expect letters(
    "Okafor says {open}the events{close} of the day and transfers them to {open}the neocortex{close}."
  ) == "..QQCCCCCCCQQ"
}

test "a mark that's left open doesn't quote what a later paragraph's mark closes, unless it's exact" {
  expect letters("Okafor says “tired students recall far less.\n\nOh dear.”") == "..CCCCC.."
}

test "single marks around exact words don't take a double mark from its partner" {
  expect letters("Okafor says “to the neocortex ‘.”\n\nTired students’ turn.")[..5] == "..QQQ"
  expect letters("Okafor says “to the neocortex ‘.”\n\nTired «students’ turn.")[..5] == "..QQQ"
  expect letters("Okafor says “to the ‘neocortex” tired students’ way.")[..5] == "..QQQ"
}

fn any_clipped_word() -> Text { each("cause", "Cause", "em", "til", "tis", "Tis") }

test "the mark before a clipped word changes nothing in how her sentence is judged" {
  (mark, word) = (each("'", "‘", "’"), any_clipped_word())
  (before, after) = each(
    ("I nap", "tired students recall far less, and my parents' bed is free."),
    ("Okafor naps", "tired students recall far less, as do my parents’, too."),
    ("Okafor naps", "'tired students recall far less' in my parents' view."),
    ("Okafor says 'tired students recall", "far less' now."),
  )
  (marked, bare) = ("{before} {mark}{word} {after}", "{before} {word} {after}")
  expect review_of(marked, [okafor]).quotations == review_of(bare, [okafor]).quotations
  expect review_of(marked, [okafor]).warnings == review_of(bare, [okafor]).warnings
}

test "a reading's exact words are quoted, though they begin with a clipped word or have one" {
  word = any_clipped_word()
  (open, close) = each(("'", "'"), ("‘", "’"), ("“", "”"))
  words = each(
    "{word} and effect differ",
    "{word} bees' dances differ",
    "so '{word} effects differ",
    "so ‘{word} effects’ differ",
  )
  expect letters(
    "Okafor says {open}{words}{close} of wasps' hives.",
    reading: "Well, {words} here.",
  ) == "..QQQQ..."
}
