import ./quote_marks { quoted_spans }

fn split(text: Str) -> List<Text> {
  prose = Prose(text)
  sentences_of(prose, quoted_spans(prose)).map(span => Text(prose.excerpt(span)))
}

expect split("") == []

expect split("It works. Does it? Yes! it does. no capitals")
  == ["It works", "Does it", "Yes! it does", "no capitals"]

test "abbreviations, initials and numbers don't end a sentence" {
  expect split("Dr. A. Lee et al. (2020, p. 4) saw 3.5 more, e.g. Rats. Then").size == 2
}

test "a quotation stays in one sentence, along with its citation" {
  expect split("She says “It works. It sorts.” (Lee, 2020) I agree. (So do you.) Good")
    == ["She says “It works. It sorts.” (Lee, 2020", "I agree", "So do you", "Good"]
}

test "headings and list items are sentences, but wrapped lines aren't" {
  expect split("Why We Sleep\nIt helps\n- to rest\n- to learn\n\nthe end")
    == ["Why We Sleep", "It helps", "to rest", "to learn", "the end"]
  expect split("This line was wrapped by the program that made the\nPDF, and it goes\non here").size
    == 1
}

test "any text can be divided" (text: Text) { _ = split(text) }

expect split("Ask J. A. Lee about vitamin D. It helps.")
  == ["Ask J. A. Lee about vitamin D", "It helps"]
