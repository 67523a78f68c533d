import ./quote_marks { quoted_spans }

fn split(text: Str) -> List<Text> {
  prose = Prose(text)
  sentences_of(prose, quoted_spans(prose)).map(span => Text(prose.excerpt(span)))
}

expect split("") == []

expect split("It works. Does it? Yes! it does. no capitals")
  == ["It works", "Does it", "Yes! it does", "no capitals"]

test "abbreviations, initials and numbers don't end a sentence" {
  expect split("Dr. A. Lee et al. (2020, p. 4) saw 3.5 more, e.g. Rats. Then").size == 2
}

test "a quotation stays in one sentence, along with its citation" {
  expect split("She says “It works. It sorts.” (Lee, 2020) I agree. (So do you.) Good")
    == ["She says “It works. It sorts.” (Lee, 2020", "I agree", "So do you", "Good"]
}

test "headings and list items are sentences, but wrapped lines aren't" {
  expect split("Why We Sleep\nIt helps\n- to rest\n- to learn\n\nthe end")
    == ["Why We Sleep", "It helps", "to rest", "to learn", "the end"]
  expect split("This line was wrapped by the program that made the\nPDF, and it goes\non here").size
    == 1
}

test "any text can be divided" (text: Text) { _ = split(text) }

expect split("Ask J. A. Lee about vitamin D. It helps.")
  == ["Ask J. A. Lee about vitamin D", "It helps"]

test "however two sentences are set apart, and whatever apostrophes they have, they're two" {
  first = each(
    "We left",
    "In the '90s we left",
    "In the ‘90s we left",
    "Why the Town That We Grew Up in Lost All Its Boats",
  )
  second = each("Nobody stayed", "Our parents' boat sank", "Our parents’ boat sank")
  between = each(". ", ".  ", ".\n", "\n", " \n", "\n\n", "\n- ", "! ")
  expect split(first + between + second) == [first, second]
  expect split(first + each(". ", ".  ", ".\u{a0} ") + second.lower_ascii())
    == [first, second.lower_ascii()]
  expect split(first + each("\n2. ", "\n 10) ") + second)[0] == first
}

test "a line that was wrapped before a name or a year goes on" {
  expect split("Yes. This line was wrapped by a program that came from\nOslo").size == 2
  expect split("This line was wrapped by a program that came from cold,\nNorwegian hands").size == 1
  expect split("It was so. And this line was wrapped by a program called\nAcrobat").size == 2
  expect split("This line was wrapped by a program that was made in\n1995. It works").size == 2
}

// Time that grows with the square of the length runs past the limit, and otherwise about a second.
test "a long transcript that has no full stops is divided in good time" {
  set_time_limit(30s)
  expect split("so we went{each("\n", ", ", " (", ") ", " “")}".repeat(60_000)).size == 1
}

test "the stop in “n.d.” or “et al.” neither ends a sentence nor hides its end" {
  cited = each("(Lee, n.d.)", "(Lee et al.)")
  expect split("It works {cited}. It sorts.")[1] == "It sorts"
  expect split("It works {cited} Tom says.").size == 1
  expect split("She says “It works.” {cited}{each(" ", "\n")}I agree.")[1..] == ["I agree"]
}
