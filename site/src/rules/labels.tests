import ../display/lines { lines_of }
import ../helpers { expel, lee, long_title, q, review_of, sadly, titled, who }
import ./library { Library }
import ./review { Review }
import ./sources { Reading }

// The numbers of quoted and copied words, and of notes.
fn tally(draft: Str, readings: List<Reading> = [titled]) -> (Int, Int, Int) {
  library = Library(readings)
  review = Review(draft, library, [])
  (
    review.categories.count(category => category == :quoted),
    review.categories.count(category => category is :copied | :close),
    lines_of(review, library.sources).sum(line => line.notes.size),
  )
}

test "a title in a citation is neither quotation nor copying, and gets no note" {
  cited = each("Lee, “#” 4", "Lee, # 4", "see Jin Lee, 2020, *#*", "“#”", "Rao 4; Lee, \"#\"")
  citation = "({cited.replace("#", long_title)})"
  expect tally("Lee says {q} {citation}.") == (9, 0, 1)
  expect tally("I agree {citation}.", readings: [each(titled, Reading { ..titled, text: "So." })])
    == (0, 0, 0)
}

test "the same words are copied in a sentence, an aside or someone else's citation" {
  draft = each("I know #.", "I do (#).", "I do (Lee knows #).", "I do (Smith, # 4).", "(Lee) # 4")
  expect tally(draft.replace("#", long_title)) == (0, 8, 0)
}

test "words that follow a title in its citation are checked as usual" {
  expect tally("So (Lee, “{long_title}”: coastal towns then lose their fishing income).")
    == (0, 7, 0)
}

test "a citation among a reading's exact words is part of the quotation" {
  text = "We showed before (Lee, “Reefs” 4) that corals die."
  expect tally("Lee says “{text}”", readings: [Reading { ..lee, text }]) == (9, 0, 1)
}

test "a title's own stops and length don't part a citation from its quotation" {
  title = each(
    "Why? A study. Part two",
    "Reefs (again)",
    "{long_title}, and why so few of them (or us) survive it",
  )
  draft =
    "Rao says “corals expel the algae.” (Lee, “{title}”{each("", " 4")}){each(" ", "\n")}I agree."
  review = review_of(draft, [Reading { ..lee, title }])
  expect review.sentences.size == 2 and review.sentences[1].size() == 2
}

const entry = "Lee, J. (2020). {long_title}. Ocean Press."

test "a title in her own list isn't copying, but it is without the heading" {
  expect tally("I like reefs.\nReferences\n{entry}") == (0, 0, 0)
  expect tally("I like reefs.\n{entry}") == (0, 8, 0)
  expect tally("I like reefs.\nReferences\n{entry}\n{sadly}") == (0, 9, 0)
}

test "a heading is a line that says just References, Works Cited or Bibliography" {
  (heading, is_heading) = each(
    ("Works Cited", true),
    ("  BIBLIOGRAPHY\r", true),
    ("## References:", true),
    ("**Works cited**", true),
    ("My references", false),
    ("References matter", false),
    ("references.", false),
    ("Works\nCited", false),
    ("> References", false),
  )
  expect tally("{each("", "I dive.\n", "I dive.\n\n")}{heading}\n{entry}").1
    == if is_heading { 0 } else { 8 }
}

test "however an entry is written or wrapped, its authors, title and publisher are passed over" {
  (author, publisher) = ("Jin Lee, Priya Rao and Mei Chen", "Journal of Warm Shallow Seas")
  text = "{author}\n{long_title}\n{publisher}, 2020"
  written = each(
    "{author}. “{long_title}.” {publisher}, 2020.",
    "- Lee, Jin, et al. \"{long_title}\", *{publisher}*",
    "> {author} 2020 {long_title} {publisher}",
    "Lee, J., Rao, P., &\nChen, M. (2020).\n{long_title}.\n{publisher}.",
    "Lee, J. (2020). {long_title.replace(" make", "\nMake")}. In {publisher}.",
    "Lee, J. (2020). {long_title}. Second edition.\n    {publisher}.",
  )
  reading = Reading { ..titled, author, published_in: publisher, text }
  expect tally("Works Cited\n{written}", readings: [reading]) == (0, 0, 0)
}

test "an organization's long name is passed over in its entry" {
  author = "Centers for Disease Control and Prevention"
  readings: List<Reading> = [Reading { ..who, author, text: "By the {author}." }]
  expect tally("References\n{author}. (2020). Reefs.", readings: readings) == (0, 0, 0)
}

test "a part of the title is checked as usual, and so is all of it in someone else's entry" {
  expect tally("References\nLee, J. (2020). Why warming oceans make corals.") == (0, 5, 0)
  expect tally("References\n{entry}\n{each("Smith, A. (2017). ", "")}{long_title}.") == (0, 8, 0)
}

test "a note on an entry is checked as usual, even where it has the title's word" {
  readings: List<Reading> = [Reading { ..lee, title: "Algae" }]
  expect tally("References\nLee. Algae. She shows that {expel}.", readings: readings) == (0, 9, 0)
  expect tally("References\nLee{each(". Algae. She", "")} says {q}.", readings: readings)
    == (9, 0, 1)
}

test "a title that has a reading's debris in it is still found" {
  title =
    each("Calix[4]arene cages hold small warm molecules", "Tiny or- chards feed many wild bees")
  readings: List<Reading> = [Reading { ..lee, title, text: title }]
  expect tally("References\nLee. “{title}.”", readings: readings) == (0, 0, 0)
}
