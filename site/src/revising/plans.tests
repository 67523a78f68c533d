import ../display/lines { lines_of }
import ../helpers {
  Who, Work, curly, diaz, draft_after, expel, grazers, has_tick, lee, mended, reading_of, review_of,
  sadly, target_in, who,
}
import ../rules/library { Library }
import ../rules/review { Review }
import ../rules/sources { Reading }
import ../rules/styles { Style }
import ./quoting { Extent, extents_for, quote }
import ./target { Target }

// The draft after Quote it in APA, and then in MLA.
fn quoted(
  draft: Str,
  readings: List<Reading> = [lee],
  page: Str = "",
  extent: Extent = :matched_words,
) -> List<Text> {
  Style.all.map(style => {
    revised = mended(draft, extent, readings: readings, style: style, page: page)
    expect has_tick(revised, readings: readings)
    revised
  })
}

test "three authors are “et al.”, however they were entered" {
  author = each(
    "Jin Lee, Priya Rao and Mei Chen",
    "Lee, Jin; Rao, Priya; Chen, Mei",
    "Lee, J., Rao, P., & Chen, M.",
    "Lee, Rao & Chen",
    "Lee et al.",
  )
  expect quoted(sadly, readings: [Reading { ..lee, author }], page: "4")
    == ["Sadly, {curly} (Lee et al., 2020, p. 4).", "Sadly, {curly} (Lee et al. 4)."]
}

test "a whole sentence is introduced by its authors, with “and”" {
  words = "“When ocean temperatures rise, {expel}”"
  expect quoted(
    sadly,
    readings: [Reading { ..lee, author: "Jin Lee and Priya Rao" }],
    page: "4",
    extent: :whole_sentence,
  )
    == [
      "According to Lee and Rao (2020), {words} (p. 4).",
      "According to Lee and Rao, {words} (4).",
    ]
}

test "only the page is added if the sentence gives the rest, which in APA includes the year" {
  expect quoted(
    "Lee says that {expel}.",
    readings: [Reading { ..lee, author: "Jin Lee" }],
    page: "4",
  ) == ["Lee says that {curly} (Lee, 2020, p. 4).", "Lee says that {curly} (4)."]
  expect quoted(
    "Lee (2020) says that {expel}.",
    readings: [Reading { ..lee, author: "Jin Lee" }],
    page: "4",
  ) == ["Lee (2020) says that {curly} (p. 4).", "Lee (2020) says that {curly} (4)."]
}

test "the rest includes every author, or “et al.” for three" {
  (author, subject, is_given) = each(
    ("Jin Lee and Priya Rao", "Lee and Rao", true),
    ("Jin Lee and Priya Rao", "Jin Lee & Priya Rao", true),
    ("Jin Lee and Priya Rao", "Lee", false),
    ("Jin Lee and Priya Rao", "Unlike Lee, Rao", false),
    ("Jin Lee and Priya Rao", "Lee et al.", false),
    ("Lee, Rao and Chen", "Lee et al.", true),
    ("Lee, Rao and Chen", "Lee and colleagues", true),
    ("Lee, Rao and Chen", "Lee, Rao, and Chen", true),
    ("Lee, Rao and Chen", "Lee and Rao", false),
    ("Lee et al.", "Lee", false),
  )
  revised =
    quoted("{subject} (2020) found {expel}.", readings: [Reading { ..lee, author }], page: "4")
  expect revised[0].ends_with("” (p. 4).") == is_given
  expect revised[1].ends_with("” (4).") == is_given
}

test "a reading that has no year is n.d. in APA" {
  readings: List<Reading> = [Reading { ..lee, author: "García Márquez, Gabriel", year: "" }]
  expect quoted(sadly, readings: readings)
    == ["Sadly, {curly} (García Márquez, n.d.).", "Sadly, {curly} (García Márquez)."]
  expect quoted("García Márquez (n.d.) says {expel}.", readings: readings, page: "4")[0]
    == "García Márquez (n.d.) says {curly} (p. 4)."
  expect quoted("So {expel} (García Márquez, n.d.).", readings: readings, page: "4")
    == ["So {curly} (García Márquez, n.d., p. 4).", "So {curly} (García Márquez 4)."]
}

test "an organization is cited whole, though its short name will do in her sentence" {
  saved_earlier = Reading { ..lee, author: who.author, author_kind: :as_typed }
  expect quoted(sadly, readings: [each(who, saved_earlier)])[0]
    == "Sadly, {curly} (World Health Organization, 2020)."
  expect quoted("The WHO says {expel}.", readings: [who], page: "4")[1]
    == "The WHO says {curly} (4)."
}

test "a citation that follows the words is completed, and not doubled" {
  expect quoted("So {expel} (Lee).") == ["So {curly} (Lee, 2020).", "So {curly} (Lee)."]
  expect quoted("So {expel} (Lee 4).") == ["So {curly} (Lee, 2020, p. 4).", "So {curly} (Lee 4)."]
  expect quoted("So {expel} (see Lee, 2020{each("", ", p. 9")}).", page: "4")
    == ["So {curly} (see Lee, 2020, p. 4).", "So {curly} (see Lee 4)."]
}

test "a name or a year that isn't the reading's is never written over" {
  expect quoted("So {expel} (Lee and Smith).")[0] == "So {curly} (Lee, 2020) (Lee and Smith)."
  expect quoted("So {expel} (Lee, 2011, p. 4).", readings: [Reading { ..lee, year: "" }])[0]
    == "So {curly} (Lee, n.d.) (Lee, 2011, p. 4)."
  joint = Reading { ..lee, id: 2, author: "Lee and Rao", text: "Fish graze." }
  expect quoted("So {expel} (Lee and Rao 9).", readings: [lee, joint], page: "4")[1]
    == "So {curly} (Lee 4) (Lee and Rao 9)."
}

test "a page in MLA's form is kept by both choices, unless another is typed" {
  reading = each(lee, Reading { ..who, author: "Centers for Disease Control" })
  draft = each(
    "{reading.author} says {expel} (4).",
    "So {expel} ({reading.author} 4).",
    "So {expel} (4).",
  )
  extent = each(Extent.matched_words, :whole_sentence)
  kept = quoted(draft, readings: [reading], extent: extent)[1]
  typed = quoted(draft, readings: [reading], page: "7", extent: extent)[1]
  expect kept.count("4") == 1 and kept.count(reading.author) == 1
  expect typed == kept.replace("4", "7")
}

test "in MLA, readings that would share a citation add their titles" {
  readings: List<Reading> = [lee, grazers]
  expect quoted(sadly, readings: readings, page: "4")
    == ["Sadly, {curly} (Lee, 2020, p. 4).", "Sadly, {curly} (Lee, “Reefs” 4)."]
  expect quoted("Lee says {expel}{each("", " (4)")}.", readings: readings, page: "4")[1]
    == "Lee says {curly} (Lee, “Reefs” 4)."
  expect quoted("In “Reefs”, Lee says {expel}.", readings: readings, page: "4")[1]
    == "In “Reefs”, Lee says {curly} (4)."
  expect quoted("So {expel} ({each("Lee, ", "")}“Reefs” 9).", readings: readings, page: "4")
    == ["So {curly} (Lee, 2020, p. 4).", "So {curly} (Lee, “Reefs” 4)."]
  expect quoted("So {expel} (Lee, “Reefs” 4).", readings: readings, extent: :whole_sentence)[1]
    .ends_with("tissues” (Lee, “Reefs” 4).")
}

test "a citation says more than its style asks, if it would otherwise be taken for another's" {
  joint = Reading { ..grazers, author: "Lee and Rao" }
  expect quoted(sadly, readings: [lee, joint], page: "2019")[1]
    == "Sadly, {curly} (Lee, “Reefs” 2019)."
  expect quoted("Lee (2019) says {expel}.", readings: [Reading { ..lee, title: "" }, grazers])[1]
    == "Lee (2019) says {curly} (Lee, 2020)."
}

table Frame | text: Str {
  bare      | "So #."
  named     | "Lee says # (4)."
  dated     | "Unlike Rao (2019), Lee (2020) says #."
  misdated  | "So # (Lee, 2019, p. 7). We agree."
  mistitled | "So # (Lee, “Reefs” 7)."
  marked    | "Rao says “#.” Then we left."
  miscited  | "Lee (2019) says “#” (Lee, “Reefs”)."
  block     | "Rao:\n> #.\nWe agree."
}

table Page | text: Str {
  blank    | ""
  plain    | "4"
  long     | "2019"
  odd      | "slide 4"
}

test "whatever two readings are called, what Quote it writes gets a tick for the right one" (
  first: (Who, Work),
  second: (Who, Work),
  frame: Frame,
  page: Page,
  style: Style,
) {
  library = Library([
    reading_of(1, first.0, first.1, grazers.text),
    reading_of(2, second.0, second.1, lee.text),
  ])
  draft = frame.text.replace("#", expel)
  review = Review(draft, library, [])
  warning = review.warnings.first() else return
  target = Target(review, warning, library, style: style)
  for extent in extents_for(target, library) {
    revised = draft_after(target, extent, library, page: page.text)
    after = Review(revised, library, [])
    expect after.warnings == []
    expect lines_of(after, library.sources)
      .flat_map(line => line.notes)
      .has(:quoted_from(library.sources[1].reading.name()))
  }
}

test "Quote it's citation adds no warning, though a reading has it before the same words" (
  first: (Who, Work),
  second: (Who, Work),
  page: Page,
  style: Style,
  extent: Extent,
  is_named: Bool,
) {
  // Nothing tells the page that "slide 4" is a page.
  if page == :odd { return }
  readings: List<Reading> = [
    reading_of(1, first.0, first.1, grazers.text),
    reading_of(2, second.0, second.1, lee.text),
  ]
  draft = "{if is_named { "Lee (2020):" } else { "So" }} {expel}. Pale reefs crumble."
  revised = mended(draft, extent, readings: readings, style: style, page: page.text)
  echo = Reading { ..diaz, text: revised.replace(expel, "what") }
  expect review_of(revised, readings + [echo]).warnings == []
}

test "if two readings have the words, the tick is for the one that was quoted" {
  (author, year) = each(("Lee", "2019"), ("Lee and Rao", "2020"), ("Rao", "2018"))
  first = Reading { ..grazers, author, year, text: "Fish graze, and {expel} too." }
  library = Library([first, lee])
  draft = "{each("", "{author} ({year}) agrees that ")}sea heat soars and {expel}."

  // It's reviewed without the first reading, so that the warning is sure to be Lee's.
  target = target_in(draft, Library([lee]), style: each(Style.apa, :mla))
  revised = draft_after(target, each(:matched_words, :whole_sentence), library)
  expect Review(revised, library, []).quotations.any(quotation => {
    quotation.standing is :credited(passage) and passage.source == 1
  })
}

test "a citation in her sentence that lacks something is left there, with its page" {
  draft = "Lee (2020, p. 3) says {expel}."
  expect quoted(draft, readings: [Reading { ..lee, author: "Lee & Rao" }])[0]
    == "Lee (2020, p. 3) says {curly} (Lee & Rao, 2020)."
  expect quoted(draft, readings: [lee, grazers])[1]
    == "Lee (2020, p. 3) says {curly} (Lee, “Reefs”)."
}

test "in MLA, a page of four digits is kept, unless it's a reading's year" {
  page = each("1234", "1234–36")
  draft = each("So {expel} (Lee {page}).", "Lee says {expel} ({page}).")
  expect quoted(draft, extent: :whole_sentence)[1].ends_with("tissues” ({page}).")
  expect quoted("So {expel} (Lee 2020).", extent: :whole_sentence)[1].ends_with("tissues.”")
  expect quoted("So {curly} (Lee, “Grazers” {page}).", readings: [lee, grazers])
    .all(revised => revised.ends_with(" {page}).") and not revised.contains("Grazers"))
}

test "a page goes into a block's citation, or else into one beside it" {
  wrong = "Lee:\n> Coastal towns then lose their fishing boats."
  expect quoted("{wrong} (2020)", page: "9").map(revised => Text(revised.cut('(').1 else ""))
    == ["Lee, 2020, p. 9)", "Lee 9)"]
  library = Library([lee])
  target = target_in("{wrong} (Lee and Smith, 2020)", library)
  expect extents_for(target, library) == [:matched_words]
  expect quote(target, :matched_words, "9", library).added
    .ends_with("fishing income. (p. 9; Lee and Smith, 2020)")
}

// Quote it in APA, on a sentence that's all of a reading by Lee.
fn quoted_copy(text: Text) -> Text { quoted(text, readings: [Reading { ..lee, text }])[0] }

test quoted_copy {
  "Smith (2017) saw pale reefs die."        => "Smith (2017) “saw pale reefs die” (Lee, 2020)."
  "Pale reefs die young (Smith, 2017)."     => "“Pale reefs die young” (Lee, 2020) (Smith, 2017)."
  "Pale reefs die young (see Smith, 2017)." => "“Pale reefs die young (see Smith, 2017)” (Lee, 2020)."
  "(Smith, 2017, dissents) pale reefs die." => "“(Smith, 2017, dissents) pale reefs die” (Lee, 2020)."
  "Pale reefs (Lee, 2020, p. 9) die young." => "“Pale reefs (Lee, 2020, p. 9) die young” (Lee, 2020)."
}

test "a page that's cited with another year is dropped, unless the reading has no year" {
  (draft, words) = ("Sadly, {expel} (Lee, 1999, p. 7).", "When ocean temperatures rise, {expel}")
  expect mended(draft, :whole_sentence) == "According to Lee (2020), “{words}.”"
  expect mended(draft, :whole_sentence, readings: [Reading { ..lee, year: "" }])
    == "According to Lee (n.d.), “{words}” (p. 7)."
}
