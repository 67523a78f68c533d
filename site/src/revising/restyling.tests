import ../helpers {
  Who, Work, curly, diaz, expel, grazers, has_tick, in_apa, in_mla, jin, letters_of, mended,
  reading_of, review_of, sadly, saying, storms, team, titled, who,
}
import ../references/listing { reference_list }
import ../rules/library { Library }
import ../rules/sources { Reading }

fn plan(draft: Str, style: Style, readings: [Reading]) -> Restyling {
  library = Library(readings)
  Restyling(Review(draft, library, []), library.sources, style)
}

// The draft after the button, which then has nothing left to do, and can be undone.
fn put_into(style: Style, draft: Str, readings: List<Reading> = [jin, storms]) -> Text {
  planned = plan(draft, style, readings)
  revised = planned.revision().apply(draft) else panic("it was planned for this draft")
  expect (planned.count() == 0) == (revised == draft)
  expect plan(revised, style, readings).count() == 0
  expect planned.revision().reversed().apply(revised) == draft
  revised
}

fn stays(draft: Str, readings: List<Reading> = [jin, storms]) -> Bool {
  Style.all.all(style => put_into(style, draft, readings: readings) == draft)
}

fn are_twins(apa: Str, mla: Str, readings: List<Reading> = [jin, storms]) -> Bool {
  [apa, mla].all(draft => {
    put_into(:apa, draft, readings: readings) == apa
      and put_into(:mla, draft, readings: readings) == mla
  })
}

test "citations go into either style, with their pages" {
  expect are_twins(in_apa, in_mla)
  expect are_twins("So (Lee, n.d., p. 4).", "So (Lee 4).", readings: [Reading { ..jin, year: "" }])
  expect are_twins("So (Lee, in press).", "So (Lee).", readings: [
    Reading { ..jin, year: "in press" },
  ])
  expect are_twins("So (Lee et al., 2020).", "So (Lee et al.).", readings: [team])
  (apa, mla) = each(
    (", p. xii", " xii"),
    (", pp. 4-6", " 4-6"),
    (", p. 1234", " 1234"),
    (", para. 2", ", para. 2"),
    (", p. 4, para. 2", " 4, para. 2"),
  )
  expect are_twins("So (Lee, 2020{apa}).", "So (Lee{mla}).")
}

fn in_mla_style(draft: Text) -> Text { put_into(:mla, draft) }

test in_mla_style {
  "(Jin Lee, 2020, page 4)"       => "(Lee 4)"
  "(Lee, “Reefs” 4)"              => "(Lee 4)"
  "(Rao & Chen, p. 4)"            => "(Rao and Chen 4)"
  "So. (See also Lee, 2020.)"     => "So. (See also Lee.)"
  "So ( Lee, 2020 ;Rao & Chen )." => "So ( Lee ;Rao and Chen )."
  "So (Lee,\n2020, p.\u{a0}4)."   => "So (Lee 4)."
  "So (Rao and\nChen\u{a0}4)."    => "So (Rao and\nChen\u{a0}4)."
  "So :( it is (Lee, 2020)."      => "So :( it is (Lee)."
  "So (as is known (Lee, 2020))." => "So (as is known (Lee))."
  "Café (Lee, 2020)(Lee, 2020)"   => "Café (Lee)(Lee)"
}

test "her own stop is kept, and isn't doubled" {
  expect put_into(:mla, "(See Lee et al., 2020.)", readings: [team]) == "(See Lee et al.)"
  expect put_into(:apa, "(See Lee 4.)") == "(See Lee, 2020, p. 4.)"
}

test "each of several in one parenthesis counts, and someone else's is passed over" {
  other =
    each("Smith, 2017", "Smith 4", "see van Dijk et al., “On tides” 4", "hooks, 2000", "Lee, 1999")
  (apa, mla) = (
    "Reefs are fragile (see Lee, 2020; {other}; Rao & Chen, 2018).",
    "Reefs are fragile (see Lee; {other}; Rao and Chen).",
  )
  expect are_twins(apa, mla) and plan(apa, :mla, [jin, storms]).count() == 2
}

test "what isn't plainly a citation of one of her readings stays" {
  expect stays(
    each(
      "",
      "Reefs are fragile (Lee, 1999).",
      "Reefs are fragile (Smith, 2017, p. 2).",
      "Reefs are fragile (Lee & Smith, 2020).",
      "Reefs are fragile (Lee, 2020, is gloomy here).",
      "Reefs are fragile (Lee, 2020; a gloomy view).",
      "Reefs are fragile (Lee, 2020; 2021).",
      "Lee (2020) says that reefs are fragile (p. 4).",
      "Reefs are fragile (Lee,\n\n2020).",
      "Reefs are fragile (Lee, 2020, p. 4",
      "It's at https://sea.org/reefs_(Lee).",
      "Reefs die.\nWorks Cited\nOn reefs (Lee, 2020) and storms (Rao and Chen).",
      "() (;) (see) (see also)",
    )
  )
  expect stays(in_apa, readings: [])
}

test "an author's readings get their titles in MLA, and one that could be either stays" {
  readings: List<Reading> = [jin, storms, grazers]
  expect are_twins(
    "Fish help (Lee, 2019). Heat hurts (Lee, 2020, p. 4).",
    "Fish help (Lee, “Grazers”). Heat hurts (Lee, “Reefs” 4).",
    readings: readings,
  )
  expect stays("Heat hurts (Lee 7).", readings: readings)
}

test "one that would mean several readings afterwards, or lose its page, stays" {
  expect stays("So (Lee, “Reefs” 4).", readings: [jin, Reading { ..grazers, year: "2020" }])
  expect stays("So (Lee, 2019).", readings: [jin, Reading { ..grazers, title: each("", "Reefs") }])
  expect stays("So (Lee, 2020, p. {each("2020", "2018")}).")
  others = Reading { ..team, author: "Lee, Wu and Kim" }
  expect put_into(:apa, "So (Lee, Wu, & Kim 4).", readings: [team, others])
    == "So (Lee, Wu, & Kim 4)."
}

test "a title may have signs of its own" {
  title = each("Reefs; or, the Deep", "A reply to Rao (2019)", "Why?", "The “new” reefs", "2019")
  expect are_twins(
    "So (Lee, 2020, p. 4; Rao & Chen, 2018).",
    "So (Lee, “{title}” 4; Rao and Chen).",
    readings: [Reading { ..jin, title }, grazers, storms],
  )
  expect stays("So (Lee, 2020).", readings: [Reading { ..jin, title: "Reefs :)" }, grazers])
}

test "an organization's name stays short, or whole" {
  expect are_twins("Sleep matters (WHO, 2020, p. 3).", "Sleep matters (WHO 3).", readings: [who])
  author = each(who.author, "Lee Bros. Fishing, Inc.", "The World Bank", "Fish Trust (FT)")
  expect are_twins("So ({author}, 2020, para. 2).", "So ({author}, para. 2).", readings: [
    Reading { ..who, author },
  ])
}

test "a citation inside a quotation isn't hers, but the one after it is" {
  words = "Hot summers (Lee, 2020) kill young fish (Rao & Chen, 2018)"
  readings: List<Reading> = [jin, storms, Reading { ..diaz, text: "{words}." }]
  expect are_twins("So “{words}” (Diaz, 2021).", "So “{words}” (Diaz).", readings: readings)
  expect stays("Diaz says:\n> {words}.", readings: readings)
  expect are_twins("> {expel}. (Lee, 2020, p. 4)", "> {expel}. (Lee 4)")
}

const joint = Reading { ..grazers, author: "Jin Lee and Priya Rao" }

test "a citation gets its title if its quotation would lose the credit, as it does from Quote it" {
  lead = "So (Lee, 2020). Unlike Lee and Rao (2019), she says"
  readings: List<Reading> = [jin, joint, storms]
  expect are_twins(
    "{lead} {curly} (Lee, 2020, p. 4; Rao & Chen, 2018). So (Lee, 2020).",
    "{lead.replace(", 2020", "")} {curly} (Lee, “Reefs” 4; Rao and Chen). So (Lee).",
    readings: readings,
  )
  quoted = mended(
    "Unlike Lee and Rao (2019), she says {expel}.",
    :matched_words,
    readings: readings,
    style: :mla,
  )
  expect put_into(:mla, quoted, readings: readings) == quoted
  expect are_twins(
    "So {curly} (Lee, 2020; Lee & Rao, 2019).",
    "So {curly} (Lee; Lee and Rao).",
    readings: readings,
  )
}

test "it's left if no title would keep the credit, and the others are still changed" {
  draft = "Unlike Lee and Rao (2019), she says {curly} (Lee, 2020)."
  expect put_into(:mla, "{draft} So (Lee, 2020).", readings: [Reading { ..jin, title: "" }, joint])
    == "{draft} So (Lee)."
  expect stays("> {expel}. (Lee, 2020)", readings: [
    Reading { ..jin, title: "Reefs (new)" },
    grazers,
  ])
}

test "a citation of the wrong reading doesn't come to give credit" {
  revised = put_into(:mla, "So {curly} (Lee & Rao, 2019).", readings: [jin, joint])
  expect revised == "So {curly} (Lee and Rao, “Grazers”)."
    and not has_tick(revised, readings: [jin, joint])
}

test "a title that's cut short isn't a quotation whose credit has to be kept" {
  expect put_into(:apa, "So (Lee, “Why warming oceans” 4).", readings: [titled])
    == "So (Lee, 2020, p. 4)."
}

table Place | typed: Str {
  blank     | ""
  plain     | "4"
  range     | "14–16"
  roman     | "p. xii"
  long      | "1234"
  part      | "para. 2"
}

test "the button turns what Quote it writes in one style into what it writes in the other" (
  first: (Who, Work),
  second: (Who, Work),
  place: Place,
) {
  readings: List<Reading> = [
    reading_of(1, first.0, first.1, grazers.text),
    reading_of(2, second.0, second.1, jin.text),
  ]
  [apa, mla] = Style.all.map(style => {
    mended(sadly, :matched_words, readings: readings, style: style, page: place.typed)
  }) else panic("there are two styles")

  if may_be_confused(first, second) {
    expect [apa, mla].has(put_into(:apa, mla, readings: readings))
    expect [apa, mla].has(put_into(:mla, apa, readings: readings))
  } else {
    expect are_twins(apa, mla, readings: readings)
  }
}

// MLA gives no title to tell "Lee" from a "Lee, Jin (Ed.)" who was saved earlier.
fn may_be_confused(one: (Who, Work), other: (Who, Work)) -> Bool {
  if one.0 != other.0 {
    return one.0 is :alone | :earlier and other.0 is :alone | :earlier
  }

  one.1.year == other.1.year or one.1.title.is_empty() or other.1.title.is_empty()
}

table Bit         | text: Str {
  quotation       | " “#”"
  other_quotation | " 'graze on the seaweed'"
  block           | "\n> #. "
  words           | " and so"
  stop            | ". Then"
  paragraph       | ".\n\nSo"
  mention         | " Lee (2019)"
  joint_mention   | " Lee and Rao (2020)"
  stranger        | " (Smith, 2017)"
  page            | " (p. 4)"
  open            | " ("
  close           | ")"
  semicolon       | "; "
  opening_mark    | " “"
  closing_mark    | "”"
  list            | "\nReferences\n"
}

type Piece = bit(Bit) | cited(is_first: Bool, style: Style, place: Place, is_bracketed: Bool)

// A review of one endless sentence is slow.
type Jumble = List<Piece> where it.size <= 24

fn without_parentheses(text: Str) -> Text {
  var kept = "", depth = 0
  for char in text.chars {
    if char == '(' { depth += 1 }
    if depth == 0 { kept.push_char(char) }
    if char == ')' and depth > 0 { depth -= 1 }
  }

  kept
}

test "in any jumble, only parentheses change, credit is kept, and what's cited is listed" (
  first: (Who, Work),
  second: (Who, Work),
  pieces: Jumble,
  style: Style,
) {
  readings: List<Reading> = [
    reading_of(1, first.0, first.1, grazers.text),
    reading_of(2, second.0, second.1, jin.text),
  ]
  library = Library(readings)
  draft = "So"
    + pieces
      .map(piece => match piece {
        :bit(bit) => bit.text.replace("#", expel)
        :cited(is_first, written_in, place, is_bracketed) => {
          source = library.sources[if is_first { 0 } else { 1 }]
          inside = Form(source, library.sources, written_in).citation(page: place.typed)
          if is_bracketed { " ({inside})" } else { " {inside}" }
        }
      })
      .join("")
  revised = put_into(style, draft, readings: readings)
  expect without_parentheses(revised) == without_parentheses(draft)
  expect revised.cut_text("\nReferences\n").1 == draft.cut_text("\nReferences\n").1
  (before, after) = (Review(draft, library, []), Review(revised, library, []))
  expect after.quotations
      .filter(quotation => quotation.is_credited())
      .map(quotation => quotation.standing)
    == before.quotations
      .filter(quotation => quotation.is_credited())
      .map(quotation => quotation.standing)

  // The list can't tell an author's readings apart by "in press", or by a year that follows "Inc."
  // or "(Ed.)", whoever wrote the citation.
  if [first, second].any(((author, work)) => author is :earlier | :company or work == :untitled) {
    return
  }

  listed = reference_list(after, library.sources, style).map(entry => entry.source)
  for stretch in plan(draft, style, readings).stretches {
    if stretch.now == stretch.was { continue }
    cited = read_full(stretch.was, library.sources, style) else panic("it was changed")
    expect listed.has(cited.source)
  }
}

test "a citation that gets its year may pick out a reading, where the list had two that could be meant" {
  library = Library([team, Reading { ..jin, id: 2, author: "Priya Rao" }])
  draft = "So (Lee et al. 4). Rao agrees."
  revised = put_into(:apa, draft, readings: library.sources.map(source => source.reading))
  expect [draft, revised].map(
    text => reference_list(Review(text, library, []), library.sources, :apa).size
  ) == [2, 1]
}

const scraps: List<Text> = "Lee|Rao|Jin|J.| & | and | et al.|see |2020|2019|n.d.|4|xii|p. |–|Reefs|“|”|, | |.|;|(|)|\n|é".split(
  '|'
)
  .list()
  .map(scrap => Text(scrap))

type Scrap = Int where 0 <= it < scraps.size
type Scraps = List<Scrap> where it.size <= 16

test "whatever she types after a name, one press is enough, and Undo gives it back" (
  typed: (Scraps, Scraps),
  other: (Who, Work),
  style: Style,
) {
  draft = [typed.0, typed.1]
    .map(inside => "So {curly} (Lee{inside.map(at => scraps[at]).join("")}).")
    .join(" ")
  _ = put_into(style, draft, readings: [jin, reading_of(2, other.0, other.1, grazers.text)])
}

test "the button labels a page in Roman numerals, though Quote it doesn't" {
  expect put_into(:apa, "Heat hurts (Lee xii).") == "Heat hurts (Lee, 2020, p. xii)."
  expect put_into(:apa, "Heat hurts (Lee xii–xiv).") == "Heat hurts (Lee, 2020, pp. xii–xiv)."
  page = each("xii", "p. xii")
  expect mended(sadly, :matched_words, page: page) == "Sadly, {curly} (Lee, 2020, {page})."
}

test "a block's citation is left if the reading has it there, though it's hers for credit" {
  cited = jin.text.replace(".", " (Lee, 2020).")
  readings = saying(cited)
  expect letters_of(review_of("> {cited}", readings)).ends_with("Q..")
  expect stays("> {cited}", readings: readings)
}
