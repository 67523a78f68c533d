import ../helpers { curly, draft_after, expel, grazers, has_tick, lee, mended, rao }
import ../references/listing { reference_list }
import ../references/strangers { strangers_in }
import ../rules/library { Library }
import ../rules/review { Review }
import ../rules/sources { Reading }
import ../rules/styles { Style }
import ./quoting { extents_for, quote }

// The draft after Add the credit, with Q for the quotation.
fn credited(draft: Str, style: Style = :apa, page: Str = "", other: Reading = grazers) -> Text {
  readings: List<Reading> = [lee, other]
  revised =
    mended(draft.replace("Q", curly), :matched_words, readings: readings, style: style, page: page)
  expect has_tick(revised, readings: readings)
  revised.replace(curly, "Q")
}

test credited {
  "We know that Q (Lee, 2019, p. 7)."       => "We know that Q (Lee, 2020, p. 7)."
  "We know that Q (Lee, “Grazers” 4–6)."    => "We know that Q (Lee, 2020, pp. 4–6)."
  "So Q (see Rao, 2018; Lee, 2019, ch. 2)." => "So Q (see Rao, 2018; Lee, 2020, ch. 2)."
  "Lee says Q (2019, p. 7)."                => "Lee says Q (Lee, 2020, p. 7)."
  "Lee (2019, p. 7) says Q."                => "Lee (2020, p. 7) says Q."
  "Unlike Smith, Lee (2019) says Q (p. 7)." => "Unlike Smith, Lee (2020) says Q (p. 7)."
  "Lee (“Grazers”) says Q."                 => "Lee (2020) says Q."
  "According to Lee (2019):\n\nQ."          => "According to Lee (2020):\n\nQ."
  "Q.\n\n— Lee (2019)"                      => "Q.\n\n— Lee (2020)"
  "Lee (2019) studies fish. She says Q."    => "Lee (2019) studies fish. She says Q (Lee, 2020)."
  "We know that Q (Lee, 2011, 2019)."       => "We know that Q (Lee, 2020) (Lee, 2011, 2019)."
}

test "a corrected citation is in her style, and has a page that's typed in place of its own" {
  draft = "So Q ({each("Lee, 2019, p. 7", "Lee, “Grazers” 7", "Lee, Grazers 7")})."
  expect credited(draft, style: :mla) == "So Q (Lee, “Reefs” 7)."
  expect credited(draft, page: "4") == "So Q (Lee, 2020, p. 4)."
  expect credited("Lee (2019) says Q{each("", " (p. 7)")}.", page: "4")
    == "Lee (2020) says Q (p. 4)."
}

test "the wrong reading's co-authors are corrected too" {
  (author, subject) = each(("Lee and Rao", "Lee and Rao"), ("Lee, Rao and Chen", "Lee et al."))
  other = Reading { ..grazers, author }
  expect credited("So Q ({subject}, 2019, p. 7).", style: :mla, other: other) == "So Q (Lee 7)."
  expect credited("{subject} (2019) found Q.", other: other) == "Lee (2020) found Q."
}

test "a block's citation is corrected where it stands" {
  expect credited("> {expel}. (Lee, 2019, p. 7)") == "> {expel}. (Lee, 2020, p. 7)"
}

test "a citation that another credited quotation needs is left as it is" {
  draft = each(
    "So “parrotfish graze on” and Q# (Lee, 2019, p. 7).",
    "So Q# and “parrotfish graze on” (Lee, 2019, p. 7).",
    "Lee (2019) says “parrotfish graze on” (Lee, 2019, p. 7) and Q#.",
    "So Q# (Lee, 2019). She adds “parrotfish graze on”.",
  )
  expect credited(draft.replace("#", "")) == draft.replace("#", " (Lee, 2020)")
}

test "Quote it leaves a wrong citation, which may be for her own words" {
  expect credited("So {expel} (Lee, 2019, p. 7).") == "So Q (Lee, 2020) (Lee, 2019, p. 7)."
}

table Piece | text: Str {
  quotation | "“corals expel the algae”"
  other     | "“parrotfish graze on”"
  copied    | " coastal towns then lose their fishing income"
  name      | "Lee"
  partner   | " and Rao"
  others    | " et al."
  right     | "2020"
  wrong     | "2019"
  undated   | "n.d."
  title     | "“Reefs”"
  mistitle  | "“Grazers”"
  page      | "p. 4"
  number    | "7"
  cited     | " (Lee, 2019, p. 7)"
  dated     | " Lee (2019)"
  open      | "("
  close     | ")"
  comma     | ", "
  semicolon | "; "
  space     | " "
  stop      | ". "
  mark      | "”"
  block     | "\n> "
  heading   | "\nReferences\n"
}

type Pieces = List<Piece> where it.size <= 14

const shelf = Library([lee, grazers, Reading { ..rao, author: "Lee and Rao" }])

test "in any jumble of citations, each way to quote gets its tick, and the reading is listed" (
  pieces: Pieces,
  style: Style,
  has_page: Bool,
) {
  set_time_limit(120s)
  draft = pieces.map(piece => piece.text).join("")
  review = Review(draft, shelf, [])
  _ = strangers_in(review, shelf.sources)
  warning = review.warnings.last() else return
  position = warning.passage.source
  target = Target(review, warning, shelf, style: style)
  for extent in extents_for(target, shelf) {
    revised = draft_after(target, extent, shelf, page: if has_page { "9" } else { "" })
    after = Review(revised, shelf, [])
    expect after.quotations.any(quotation => {
      quotation.standing is :credited(passage) and passage.source == position
    })

    expect reference_list(after, shelf.sources, style).any(entry => entry.source == position)
  }
}

test "a citation that touches its quotation is changed without taking the quotation's mark" {
  expect credited("So (Qp. 4).") == "So (QLee, 2020, p. 4)."
  expect credited("Lee says Q(“Grazers” 4).") == "Lee says Q(Lee, 2020, p. 4)."
}

test "a title's citation can be corrected at the draft's very end, among stray marks" {
  expect credited(" Lee (2019)Q .  et al.(“Grazers”)“Grazers”")
    == " Lee (2019)Q .  et al.(Lee, 2020)“Grazers”"
}
