import ../helpers { cdc, curly, draft_after, expel, mended, pressed, review_of, target_in, undated }
import ../rules/review { Review }
import ../rules/sources { Reading }
import ../text/quote_marks { quoted_spans }
import ./losses { Loss, loss_from }

const reefs = "When ocean temperatures rise, corals expel the algae that\nlive in their tissues. Coastal towns then lose their fishing income. The so-called “dead zones” grew by 40% last year."

const shelf = Library([
  Reading { id: 1, author: "Lee", year: "2020", title: "Reefs", text: reefs },
  Reading { id: 2, author: "Okafor", text: "The brain is never idle." },
])

const terms: List<Text> = ["corals"]

fn quoted_as(draft: Str, extent: Extent, page: Str = "") -> Text {
  draft_after(target_in(draft, shelf, terms: terms), extent, shelf, page: page)
}

// Quotes the first warning in the way that's offered first, and checks that this settles it.
fn quoted(draft: Str, page: Str = "") -> Text {
  target = target_in(draft, shelf, terms: terms)
  revised = draft_after(target, extents_for(target, shelf)[0], shelf, page: page)
  after = Review(revised, shelf, terms)
  expect after.warnings == [] and after.categories.has(:quoted)
  revised
}

const paraphrase = "cities then forfeit their fishing revenue"

fn any_borrowing() -> Text {
  each(
    "towns then lose their fishing income",
    "cities then forfeit their fishing revenue",
    `cities then "forfeit" their fishing revenue`,
    `"cities" then forfeit their “fishing revenue”`,
  )
}

// What's quoted, and what's left around it

test "a copied run is quoted where it stands, along with a term that it begins with" {
  expect quoted("I dive. Corals expel the algae that live there. Sad.", page: "4")
    == "I dive. “Corals expel the algae that live” (Lee, 2020, p. 4) there. Sad."
}

test "an author who's named already with her year isn't cited again" {
  expect quoted("Lee (2020) says coastal towns then lose their fishing income.")
    == "Lee (2020) says “coastal towns then lose their fishing income”."
}

test "a close paraphrase gives way to the source's whole sentence" {
  draft = "I dive. Seaside cities then forfeit their fishing revenue. Sad."
  expect quoted(draft)
    == "I dive. According to Lee (2020), “Coastal towns then lose their fishing income.” Sad."
  expect quoted(draft, page: "4-5")
    == "I dive. According to Lee (2020), “Coastal towns then lose their fishing income” (pp. 4-5). Sad."
}

test "a mark that opens the next sentence stays with it" {
  next = each("”", "—“", "*\"", "\" ") + "Expel the algae” (Lee)."
  expect quoted("Seaside cities then forfeit their fishing revenue. {next}")
    .ends_with("income.” {next}")
}

test "a title, the next item's number and the sentences around aren't part of the one that's quoted" {
  exact = "According to Lee (2020), “Coastal towns then lose their fishing income.”"
  (before, after) = each(
    ("In the '90s we lived by the sea. ", ". My parents' boat was sold."),
    ("Why Coral Bleaching Matters to Coastal Communities\n", "."),
    ("1. ", "\n2. Fish leave"),
    ("it was bad.  ", "."),
  )
  expect quoted_as(
    "{before}coastal towns then lose their fishing income{after}".replace("\ncoastal", "\nCoastal"),
    :whole_sentence,
  ) == before + exact + after.trim_prefix(".")
}

test "marks that the matched words run into go, and the student's words stay" {
  expect quoted(`My uncle says "our seaside cities" then forfeit their fishing revenue.`)
    == "My uncle says our seaside “towns then lose their fishing income” (Lee, 2020)."
}

test "Quote it leaves a mark that she never closed" {
  expect pressed("Lee says \"{expel}.") == "Lee says \"{curly} (Lee, 2020)."
}

test "stray marks that would spoil a quotation are replaced with the rest of the sentence" {
  expect quoted(`> “So" towns then lose their fishing income (Lee)"`)
    == "According to Lee (2020), “Coastal towns then lose their fishing income.”"
}

// Quotations that have their marks already

test "a quotation without credit just gets its citation" {
  expect quoted("“Their fishing income\n>” fell") == "“Their fishing income\n>” (Lee, 2020) fell"
  expect quoted("They “lose their fishing income\n”")
    == "They “lose their fishing income\n” (Lee, 2020)"
  expect quoted(`They "lose their fishing income." Sad.`)
    == `They "lose their fishing income" (Lee, 2020). Sad.`
  expect quoted("> Coastal towns then lose their fishing income.\nSad.")
    == "> Coastal towns then lose their fishing income. (Lee, 2020)\nSad."
}

test "a quotation with a slip in its marks gets its credit, and no second pair of marks" {
  expect quoted(`They,"lose their fishing income".`)
    == `They,"lose their fishing income" (Lee, 2020).`
  expect quoted(`They " lose their fishing income".`)
    == `They " lose their fishing income" (Lee, 2020).`
  expect quoted(`They “lose their fishing income.“ Sad.`)
    == `They “lose their fishing income“ (Lee, 2020). Sad.`
  expect quoted(`They "lose their fishing income "now.`)
    == `They "lose their fishing income " (Lee, 2020) now.`
}

test "a signature keeps its dash when the quotation gets its credit" {
  signature = "{each("—", "–", "--")} Smith"
  expect quoted("> Coastal towns then lose their fishing income. {signature}")
    == "According to Lee (2020), “Coastal towns then lose their fishing income.” {signature}"
}

test "an inexact quotation is corrected, even at its edge or over two sentences" {
  expect quoted(`"Coastal towns then lose their fishing boats" (Lee).`)
    == `"Coastal towns then lose their fishing income" (Lee, 2020).`
  expect quoted(
    `They "expel the algae that live in their skin. Coastal towns then lose their fishing income".`
  )
    == `They "expel the algae that live in their tissues. Coastal towns then lose their fishing income" (Lee, 2020).`
}

test "a block quotation is corrected in its place" {
  expect quoted("> (Some) towns then lose their fishing income")
    == "> Coastal towns then lose their fishing income. (Lee, 2020)"
  expect quoted("> dead zones grew by 40%") == "> dead zones grew by 40%. (Lee, 2020)"
  expect quoted("> When sea temperatures climb, corals eject algae")
    == "> When ocean temperatures rise, corals expel the algae. (Lee, 2020)"
}

test "a quotation whose page is too far off to give it credit is mended where it stands too" {
  rest = "now\n> dead zones grew by 40%\n> (p. 4)"
  draft = "Corals “expel the algae which live in their tissues” {rest}"
  expect extents_for(target_in(draft, shelf, terms: terms), shelf) == [:matched_words]
  expect quoted_as(draft, :matched_words)
    == "Corals “expel the algae that live in their tissues” (Lee, 2020, p. 4) {rest}"
}

// The source's marks and signs

test "the source's own marks and signs survive" {
  expect quoted("Dead zones grew by 40%.") == "“Dead zones grew by 40%” (Lee, 2020)."
  expect quoted("So-called dead zones grew by 40%, sadly.")
    == "“So-called ‘dead zones’ grew by 40%” (Lee, 2020), sadly."
}

test "a quotation keeps the source's minus sign, and doesn't run its words together" {
  expect mended("It was -5 degrees in the northern bay.", :matched_words, readings: [
    undated("Lee", "Water fell to -5 degrees in the northern bay."),
  ]) == "It was “-5 degrees in the northern bay” (Lee, n.d.)."
  expect mended("Old boats need strong planks.", :whole_sentence, readings: [
    undated("Lee", `Old boats need strong planks of 2"oak.`),
  ]) == "According to Lee (n.d.), “Old boats need strong planks of 2 oak.”"
}

test "whatever marks the source's sentence has, all of its words are quoted" {
  marks: List<Text> = ["", "\"", "“", "”", "„", "«", "»", "'", "’"]
  (first, second) = (marks[each(0..marks.size)], marks[each(0..marks.size)])
  (left, right) = each(("", ""), (" ", ""), ("", " "), ("-", ""), ("", "–"))
  reading = "Old boats need strong planks, of {first}oak{left}{second}{right}ash wood."
  readings = [undated("Lee", reading)]
  revised = mended("Old boats need strong planks.", :whole_sentence, readings: readings)
  expect review_of(revised, readings).categories[5..]
    == Prose(reading).words.map(_ => Category.quoted)
}

test "a number at either end of the matched words keeps its sign inside the marks" {
  (sign, unit) = (each("", "-", "−", "+", "$", "£", "€", "<", "-$"), each("", "%", "°", "€"))
  words = "{sign}5 fell in northern bays to 9{unit}"
  expect mended("So {words}, sadly.", :matched_words, readings: [
    undated("Lee", "Readings of {words} overall."),
  ]) == "So “{words}” (Lee, n.d.), sadly."
}

test "a sign that begins a sentence belongs to it" {
  sign = each("$", "£", "-", "−")
  reading = "Boats are old. {sign}5 is the usual price for mending planks."
  expect mended(
    "It is the usual price for mending planks. {sign}9 is mine.",
    :whole_sentence,
    readings: [undated("Lee", reading)],
  ) == "According to Lee (n.d.), “{sign}5 is the usual price for mending planks.” {sign}9 is mine."
}

// Pages

test "however a page is cited, each choice keeps it just once, or else has the one that's typed" {
  (borrowed, page) = (any_borrowing(), each("p. 4", "pp. 4–5", "para. 4"))
  draft = each(
    "So {borrowed} (Lee, 2020, {page}).",
    "So {borrowed}. (Lee {page})",
    "Lee (2020, {page}) says {borrowed}.",
    "Lee says {borrowed} ({page}).",
    "So {borrowed} ({page}).",
    "So {borrowed} (Smith, 2019, p. 9; Lee, 2020, {page}).",
  )
  for extent in extents_for(target_in(draft, shelf, terms: terms), shelf) {
    (kept, typed) = (quoted_as(draft, extent), quoted_as(draft, extent, page: "7"))
    expect kept.count(page) == 1 and Review(kept, shelf, terms).warnings == []
    expect typed.count("p. 7") == 1
      and typed.count(page) == 0
      and Review(typed, shelf, terms).warnings == []
  }
}

test "a page that's cited for something else isn't given to the reading" {
  draft = each(
    "So {paraphrase} (Smith, 2019, p. 9).",
    "So {paraphrase} (Lee, 2011, p. 9).",
    "So {paraphrase} (Figure 9).",
    "Smith (2020) says {paraphrase} (p. 9).",
    "Okafor naps (p. 9), and {paraphrase}.",
    "He saw “endless forms” (p. 9), and {paraphrase}.",
  )
  expect quoted_as(draft, :whole_sentence)
    == "According to Lee (2020), “Coastal towns then lose their fishing income.”"
  expect quoted_as(draft, :matched_words, page: "7").contains("9)")
}

test "a date doesn't take the reading's page" {
  date = each("March 2016", "Spring 2016")
  expect quoted_as("Lee says that later ({date}) {paraphrase} (p. 4).", :whole_sentence)
    .ends_with("income” (p. 4).")
}

test "a citation that has a page is completed or corrected where it stands" {
  exact = "“towns then lose their fishing income”"
  expect quoted_as("So {paraphrase} (p. 4).", :matched_words) == "So {exact} (Lee, 2020, p. 4)."
  expect quoted_as("So {paraphrase} (Lee 4).", :matched_words) == "So {exact} (Lee, 2020, p. 4)."
  expect quoted_as("In Reefs (2020, p. 4), {paraphrase}.", :matched_words)
    == "In Reefs (Lee, 2020, p. 4), {exact}."
  expect quoted_as("So {paraphrase} (Lee, 2020, p. 4).", :matched_words, page: "7")
    == "So {exact} (Lee, 2020, p. 7)."
  expect quoted_as(
    "So cities then forfeit (Lee, 2020, p. 4) their fishing revenue.",
    :matched_words,
  ) == "So {exact} (Lee, 2020, p. 4)."
  expect quoted("So {exact} (p. 4).") == "So {exact} (Lee, 2020, p. 4)."
}

test "another quotation keeps its own page" {
  draft = "Lee says “expel the algae” (p. 3), and {paraphrase}"
  expect quoted("{draft}.", page: "7")
    == "Lee says “expel the algae” (p. 3), and “towns then lose their fishing income” (Lee, 2020, p. 7)."
  expect quoted("{draft} (p. 4).", page: "7") == quoted("{draft}.", page: "7")
  expect quoted_as("{draft} (p. 4).", :whole_sentence).ends_with("income” (p. 4).")
}

// Her own writing, and the notice of its loss

test "whatever was borrowed, the first offer keeps what's the student's own on either side" {
  own = each(
    "my uncle sold his boat",
    "(my uncle sold his boat in 2019)",
    `Lee says "expel the algae"`,
    `“When ocean temperatures rise, corals expel the algae” (Lee, 2020, p. 3)`,
  )
  borrowed = any_borrowing()
  draft = each("{own}, {borrowed}.", "{borrowed}, {own}.", "I dive. {own}: {borrowed}; {own}! Sad.")
  expect quoted(draft, page: each("", "7")).count(own) == draft.count(own)
}

test "five unmatched words tip the first choice, and citations and terms don't count" {
  cited = each(
    "",
    " (Lee, 2020, p. 4)",
    " (see Smith et al., 2019; Lee)",
    ", Lee and Rao (2020)",
    " corals",
  )
  four = target_in(
    "I fear that seaside cities then forfeit their fishing revenue{cited}.",
    shelf,
    terms: terms,
  )
  expect extents_for(four, shelf) == [:whole_sentence, :matched_words]
  expect not loss_from(four, :whole_sentence, shelf).takes_rest
  five = target_in(
    "I fear that seaside cities then forfeit their fishing revenue too{cited}.",
    shelf,
    terms: terms,
  )
  expect extents_for(five, shelf) == [:matched_words, :whole_sentence]
  expect loss_from(five, :whole_sentence, shelf).takes_rest
    and not loss_from(five, :matched_words, shelf).takes_rest
}

test "wherever five words of her own stand, no choice takes them all without notice" {
  own: List<Text> = ["uncle", "Tomas", "sold", "both", "boats"]
  first = each(0..=5)
  second = each(first..=5)
  (before, between, after) =
    (own[..first].join(" "), own[first..second].join(" "), own[second..].join(" "))
  (open, close) = each(("", ""), ("“", "”"), ("> ", ""))
  draft = "{open}{before} when ocean temperatures rise {between} corals expel the algae that live in their tissues {after}{close}."
  for extent in extents_for(target_in(draft, shelf, terms: terms), shelf) {
    (revised, loss) =
      (quoted_as(draft, extent), loss_from(target_in(draft, shelf, terms: terms), extent, shelf))
    expect own.any(word => revised.contains(word)) or loss != Loss {}
  }
}

test "a quotation that would lose a mark's partner is named first" {
  target = target_in(`Lee: “So dead zones grew by 40% “So …" expel the algae"`, shelf, terms: terms)
  expect loss_from(target, :matched_words, shelf) == Loss { spoiled: ["expel the algae"] }
}

test "a name that the reading has among the matched words isn't said to be lost" {
  library = Library([cdc])
  target = target_in(cdc.text.cut('.').0.trim_prefix(each("", "The ")), library)
  expect loss_from(target, each(:matched_words, :whole_sentence), library) == Loss {}
}

// Jumbles

table Piece   | text: Str {
  run         | " towns then lose their fishing income"
  swap        | " when sea temperatures climb, corals eject algae"
  across      | " live in their tissues coastal towns"
  sign        | " dead zones grew by 40%"
  good        | " “expel the algae” (Lee)"
  slip        | " “algae which live in their tissues”"
  signature   | " — Smith"
  page        | " (p. 4)"
  name        | " (Lee)"
  stop        | "."
  open        | " “So"
  close       | "”"
  straight    | "\""
  single      | " 'so"
  apostrophe  | "'"
  dots        | " …"
  bracket     | " [so]"
  parenthesis | " ("
  block       | "\n>"
  paragraph   | "\n\n"
}

type Pieces = List<Piece> where it.size <= 20

test "in any jumble, every way to quote a warning gives a credited quotation" (
  pieces: List<Piece>,
) {
  set_time_limit(120s)
  draft = pieces.map(piece => piece.text).join("")
  review = Review(draft, shelf, terms)
  warning = review.warnings.last() else return
  target = Target(review, warning, shelf)
  for extent in extents_for(target, shelf) {
    revised = draft_after(target, extent, shelf)
    expect Review(revised, shelf, terms).categories.has(:quoted)
  }
}

test "in any jumble, Correct the quotation keeps what's outside her marks, or says that it won't" (
  before: Pieces,
  after: Pieces,
) {
  set_time_limit(120s)
  (head, tail) = (before.map(piece => piece.text).join(""), after.map(piece => piece.text).join(""))
  draft = "{head} Sadly, corals “expel the algae which live in their tissues” now{tail}"
  review = Review(draft, shelf, terms)
  slip = review.draft.words.find_where(word => word.start > head.size and word.key == "which")
    else panic("it's there")
  warning =
    review.warnings.first_where(one => one.links.any(link => link.draft == slip + 1)) else return
  marks = quoted_spans(review.draft).first_where(span => span.has(slip)) else return
  if warning.concern != :misquoted { return }

  target = Target(review, warning, shelf)
  extent = extents_for(target, shelf)[0]
  revised = draft_after(target, extent, shelf)

  // Other marks may be around all of this, or the warning may be mostly about another quotation.
  mended = "Sadly, corals “expel the algae that live in their tissues”"
  is_elsewhere = warning.links.count(link => marks.has(link.draft)) * 2 <= warning.links.size
  expect marks.size() > 8
    or revised.contains(mended)
    or is_elsewhere and revised.contains(mended.replace("that", "which"))
  expect extent == :matched_words or loss_from(target, extent, shelf).takes_rest
}

fn credited_in(review: Review) -> List<Text> {
  review.quotations
    .filter(quotation => quotation.is_credited())
    .map(quotation => Text(review.draft.excerpt(quotation.span)))
}

test "in any jumble, no credited quotation is lost without notice" (pieces: List<Piece>) {
  set_time_limit(120s)
  draft = pieces.map(piece => piece.text).join("")
  review = Review(draft, shelf, terms)
  warning = review.warnings.last() else return
  target = Target(review, warning, shelf)
  for extent in extents_for(target, shelf) {
    revised = draft_after(target, extent, shelf)
    loss = loss_from(target, extent, shelf)
    accounted_for = credited_in(Review(revised, shelf, terms)) + loss.removed + loss.spoiled
    expect credited_in(review).all(words => accounted_for.has(words))
  }
}
