import ../display/lines { lines_of }
import ../helpers { lee, long_title, q, titled }
import ./library { Library }
import ./review { Review }
import ./sources { Reading }

// The numbers of quoted and copied words, and of notes.
fn tally(draft: Str, readings: List<Reading> = [titled]) -> (Int, Int, Int) {
  library = Library(readings)
  review = Review(draft, library, [])
  (
    review.categories.count(category => category == :quoted),
    review.categories.count(category => category is :copied | :close),
    lines_of(review, library.sources).sum(line => line.notes.size),
  )
}

test "a title in a citation is neither quotation nor copying, and gets no note" {
  cited = each("Lee, “#” 4", "Lee, # 4", "see Jin Lee, 2020, *#*", "“#”", "Rao 4; Lee, \"#\"")
  citation = "({cited.replace("#", long_title)})"
  expect tally("Lee says {q} {citation}.") == (9, 0, 1)
  expect tally("I agree {citation}.", readings: [each(titled, Reading { ..titled, text: "So." })])
    == (0, 0, 0)
}

test "the same words are copied in a sentence, an aside or someone else's citation" {
  draft = each("I know #.", "I do (#).", "I do (Lee knows #).", "I do (Smith, # 4).", "(Lee) # 4")
  expect tally(draft.replace("#", long_title)) == (0, 8, 0)
}

test "words that follow a title in its citation are checked as usual" {
  expect tally("So (Lee, “{long_title}”: coastal towns then lose their fishing income).")
    == (0, 7, 0)
}

test "a citation among a reading's exact words is part of the quotation" {
  text = "We showed before (Lee, “Reefs” 4) that corals die."
  expect tally("Lee says “{text}”", readings: [Reading { ..lee, text }]) == (9, 0, 1)
}

test "a title's own stops and length don't part a citation from its quotation" {
  title = each("Why? A study. Part two", "{long_title}, and why so few of them (or us) survive it")
  draft =
    "Rao says “corals expel the algae.” (Lee, “{title}”{each("", " 4")}){each(" ", "\n")}I agree."
  review = Review(draft, Library([Reading { ..lee, title }]), [])
  expect review.sentences.size == 2 and review.sentences[1].size() == 2
}
