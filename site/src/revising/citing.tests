import ../helpers { curly, expel, has_tick, lee, mended, sadly, who }
import ../rules/sources { Reading }
import ../rules/styles { Style }
import ./quoting { Extent }

// The draft after Quote it in APA, and then in MLA.
fn quoted(
  draft: Str,
  readings: List<Reading> = [lee],
  page: Str = "",
  extent: Extent = :matched_words,
) -> List<Text> {
  Style.all.map(style => {
    revised = mended(draft, extent, readings: readings, style: style, page: page)
    expect has_tick(revised, readings: readings)
    revised
  })
}

fn by(author: Text) -> List<Reading> { [Reading { ..lee, author }] }

test "three authors are “et al.”, however they were entered" {
  author = each(
    "Jin Lee, Priya Rao and Mei Chen",
    "Lee, Jin; Rao, Priya; Chen, Mei",
    "Lee, J., Rao, P., & Chen, M.",
    "Lee, Rao & Chen",
    "Lee et al.",
  )
  expect quoted(sadly, readings: by(author), page: "4")
    == ["Sadly, {curly} (Lee et al., 2020, p. 4).", "Sadly, {curly} (Lee et al. 4)."]
}

test "a whole sentence is introduced by its authors, with “and”" {
  words = "“When ocean temperatures rise, {expel}”"
  expect quoted(sadly, readings: by("Jin Lee and Priya Rao"), page: "4", extent: :whole_sentence)
    == [
      "According to Lee and Rao (2020), {words} (p. 4).",
      "According to Lee and Rao, {words} (4).",
    ]
}

test "only the page is added if the sentence gives the rest, which in APA includes the year" {
  expect quoted("Lee says that {expel}.", readings: by("Jin Lee"), page: "4")
    == ["Lee says that {curly} (Lee, 2020, p. 4).", "Lee says that {curly} (4)."]
  expect quoted("Lee (2020) says that {expel}.", readings: by("Jin Lee"), page: "4")
    == ["Lee (2020) says that {curly} (p. 4).", "Lee (2020) says that {curly} (4)."]
}

test "the rest includes every author, or “et al.” for three" {
  (author, subject, is_given) = each(
    ("Jin Lee and Priya Rao", "Lee and Rao", true),
    ("Jin Lee and Priya Rao", "Jin Lee & Priya Rao", true),
    ("Jin Lee and Priya Rao", "Lee", false),
    ("Jin Lee and Priya Rao", "Unlike Lee, Rao", false),
    ("Jin Lee and Priya Rao", "Lee et al.", false),
    ("Lee, Rao and Chen", "Lee et al.", true),
    ("Lee, Rao and Chen", "Lee and colleagues", true),
    ("Lee, Rao and Chen", "Lee, Rao, and Chen", true),
    ("Lee, Rao and Chen", "Lee and Rao", false),
    ("Lee et al.", "Lee", false),
  )
  revised = quoted("{subject} (2020) found {expel}.", readings: by(author), page: "4")
  expect revised[0].ends_with("” (p. 4).") == is_given
  expect revised[1].ends_with("” (4).") == is_given
}

test "a reading that has no year is n.d. in APA" {
  readings: List<Reading> = [Reading { ..lee, author: "García Márquez, Gabriel", year: "" }]
  expect quoted(sadly, readings: readings)
    == ["Sadly, {curly} (García Márquez, n.d.).", "Sadly, {curly} (García Márquez)."]
  expect quoted("García Márquez (n.d.) says {expel}.", readings: readings, page: "4")[0]
    == "García Márquez (n.d.) says {curly} (p. 4)."
  expect quoted("So {expel} (García Márquez, n.d.).", readings: readings, page: "4")
    == ["So {curly} (García Márquez, n.d., p. 4).", "So {curly} (García Márquez 4)."]
}

test "an organization is cited whole, though its short name will do in her sentence" {
  saved_earlier = Reading { ..lee, author: who.author, author_kind: :as_typed }
  expect quoted(sadly, readings: [each(who, saved_earlier)])[0]
    == "Sadly, {curly} (World Health Organization, 2020)."
  expect quoted("The WHO says {expel}.", readings: [who], page: "4")[1]
    == "The WHO says {curly} (4)."
}

test "a citation that follows the words is completed, and not doubled" {
  expect quoted("So {expel} (Lee).") == ["So {curly} (Lee, 2020).", "So {curly} (Lee)."]
  expect quoted("So {expel} (Lee 4).") == ["So {curly} (Lee, 2020, p. 4).", "So {curly} (Lee 4)."]
  expect quoted("So {expel} (see Lee, 2020{each("", ", p. 9")}).", page: "4")
    == ["So {curly} (see Lee, 2020, p. 4).", "So {curly} (see Lee 4)."]
}

test "a name or a year that isn't the reading's is never written over" {
  expect quoted("So {expel} (Lee and Smith).")[0] == "So {curly} (Lee, 2020) (Lee and Smith)."
  expect quoted("So {expel} (Lee, 2011, p. 4).", readings: [Reading { ..lee, year: "" }])[0]
    == "So {curly} (Lee, n.d.) (Lee, 2011, p. 4)."
  joint = Reading { ..lee, id: 2, author: "Lee and Rao", text: "Fish graze." }
  expect quoted("So {expel} (Lee and Rao 9).", readings: [lee, joint], page: "4")[1]
    == "So {curly} (Lee 4) (Lee and Rao 9)."
}

test "a page in MLA's form is kept by both choices, unless another is typed" {
  reading = each(lee, Reading { ..who, author: "Centers for Disease Control" })
  draft = each(
    "{reading.author} says {expel} (4).",
    "So {expel} ({reading.author} 4).",
    "So {expel} (4).",
  )
  extent = each(Extent.matched_words, :whole_sentence)
  kept = quoted(draft, readings: [reading], extent: extent)[1]
  typed = quoted(draft, readings: [reading], page: "7", extent: extent)[1]
  expect kept.count("4") == 1 and kept.count(reading.author) == 1
  expect typed == kept.replace("4", "7")
}
