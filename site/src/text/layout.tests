import ../helpers {
  corals, letters_of, mended, originals, pressed, review_of, reworded, saying, sentences_in,
}

const vaccine = "The MMR vaccine leads to autism in small children or damages their development."

const link =
  "Journal of Adolescent Health, 68(2), 201–210. https://doi.org/10.1016/j.jah.2021.01.004"

test "a reading's wrapped line doesn't end its sentence, even before a capital" {
  opening = each(
    "We found no evidence that the\n",
    "We found no evidence that giving\ninfants the ordinary combined\n",
  )
  reading = "{opening}MMR vaccine causes autism in young\nchildren or harms their development."
  expect originals(vaccine, saying(reading)) == [reading]
  expect pressed(vaccine, readings: saying(reading))
    == "According to Lee (2020), “{reading.replace("\n", " ")}”"
}

test "a heading or a link on the line above isn't quoted" {
  above = each("Results", "2. Results", link)
  expect pressed(reworded, readings: saying("{above}\n{corals}"))
    == "According to Lee (2020), “{corals}”"
}

fn double_spaced(text: Str) -> Text { text.replace("\n", "\n\n") }

test "a double-spaced reading doesn't hide a close paraphrase" {
  readings =
    saying("When ocean temperatures rise,\n\ncorals expel the algae that\n\nlive in their tissues.")
  expect letters_of(review_of(reworded, readings)) == "P".repeat(13)
  expect pressed(reworded, readings: readings) == "According to Lee (2020), “{corals}”"
}

test "a double-spaced reading's wraps and headings are what they'd be without the blank lines" {
  reading = "We found no evidence that the\nMMR vaccine causes autism in young\nchildren or harms their development."
  expect originals(vaccine, saying(double_spaced(reading))) == [double_spaced(reading)]
  expect pressed(vaccine, readings: saying(double_spaced(reading)))
    == pressed(vaccine, readings: saying(reading))
  above = each("Results", "2. Results", link)
  expect pressed(reworded, readings: saying("{above}\n\n{corals}"))
    == "According to Lee (2020), “{corals}”"
}

// Any space may be a wrap. At a "~", a sentence's first line would look just like a heading.
table Said | text: Str {
  denied   | "We found no evidence that giving the ordinary~MMR vaccine causes autism."
  opened   | "The MMR vaccine was tested in Oslo, Bergen and Lund by J. Brown."
  titled   | "There is no sign that Sen. Brown or Gov. Will~Ruiz misled~Dr. Wu."
  counted  | "In the worst year the number of dead reefs rose to 12."
  pointed  | "Nobody has shown (in Table 1) that warm water helps the U.S. Navy."
  signed   | "The water fell to -3 or .5 degrees."
  asked    | "Divers ask “why now?” and wait... and then sell shells, fins, etc., to tourists."
  listed   | "It is not true that (a) heat helps or (b) light harms, as Acme, Inc., has said."
}

type Page = List<Said> where 1 <= it.size <= 3
type Wraps = List<Bool> where it.size == 60

fn on_one_line(said: Said) -> Text { said.text.replace("~", " ") }

fn wrapped(page: Page, wraps: Wraps, line_break: Str) -> Text {
  var text = "", spaces = 0
  for said in page {
    var is_first_line = text.is_empty() or text.ends_with(line_break)
    for char in "{said.text} ".chars {
      if char is not (' ' | '~') {
        text.push_char(char)
        continue
      }

      is_wrap = wraps[spaces] and not (char == '~' and is_first_line)
      text += if is_wrap { line_break } else { " " }
      is_first_line = is_first_line and not is_wrap
      spaces += 1
    }
  }

  text
}

test "wherever a reading is wrapped, it has the same sentences, warnings and quotations" (
  page: Page,
  wraps: Wraps,
) {
  (plain, pasted) =
    (page.map(on_one_line).join(" "), wrapped(page, wraps, each("\n", " \r\n", "\n  ")))
  expect sentences_in(pasted) == page.map(said => Text(on_one_line(said).trim_suffix(".")))

  words = on_one_line(page[0]).words().list()
  draft = "“{words[words.size - 7..].join(" ")}”"
  expect review_of(plain, saying(pasted)).warnings == review_of(plain, saying(plain)).warnings
  expect mended(draft, :whole_sentence, readings: saying(pasted))
    == "According to Lee (2020), “{on_one_line(page[0]).replace("“", "‘").replace("”", "’")}”"
}

test "wherever a heading stands, it's no part of the sentence under it" {
  heading = each(
    "Results",
    "Results:",
    "RESULTS AND DISCUSSION",
    "## Results",
    "2. Results",
    "2.1. Results",
    "IV. Results",
    "Table 1. Coral cover",
    "Appendix A",
    "Who We Are",
    "Why warming oceans make corals expel their algae",
    "Reefs in Peril\nJin Lee",
    "- a list's last item",
    link,
    "It can be read\nat www.reefs.org/about",
  )
  above = each("", "Seas warm.\n", "Seas warm\n\n")
  expect sentences_in("{above}{heading}\n{corals}").last() == corals.trim_suffix(".")
}

test "a list's items stand alone, however they're wrapped or end" {
  (first, second, third) =
    each(("-", "-", "-"), ("•", "•", "•"), ("◦", "◦", "◦"), ("1.", "2.", "3."), ("1)", "2)", "3)"))
  (space, ending) = (each(" ", "\n"), each("", ",", ", and"))
  found = sentences_in(
    "Reefs are{space}harmed by\n{first} Warm{space}water{ending}\n{second} Bright{space}light{ending}\n{third} Mud"
  )
  words: List<Text> = ["Reefs", "water", "light", "Mud"]
  expect found.all(sentence => words.count(word => sentence.contains(word)) <= 1)
}

// Each capital or number in these comes after a small word, a comma or a title.
const spaced_out: List<Text> = [
  "We found no evidence that the MMR vaccine, Oslo's or any other, causes autism in 12 years.",
  "The MMR trial was led by Sen. Brown and Dr. Wu (see the Oslo report) from 2019.",
  "Divers ask “why now?” and wait... then sell shells, fins, etc., to tourists.",
  "It fell to 12.",
]

test "wherever a reading has a blank line in a sentence, it has the same sentences and warnings" (
  wraps: Wraps,
) {
  (plain, blank) = (spaced_out.join(" "), each("\n\n", "\r\n\r\n", " \n \n\n"))
  pasted = List
    .filled_by(plain.count(" ") + 1, at => {
      plain.words().list()[at] + if wraps[at] { blank } else { " " }
    })
    .join("")
  expect sentences_in(pasted) == spaced_out.map(text => Text(text.trim_suffix(".")))
  expect review_of(plain, saying(pasted)).warnings == review_of(plain, saying(plain)).warnings
}

test "a word may be broken over a blank line" {
  readings = saying(corals.replace("temperatures", "tempera-{each("\n\n", " \r\n\r\n")}tures"))
  expect letters_of(review_of(corals, readings)) == "C".repeat(13)
  expect pressed(reworded, readings: readings) == "According to Lee (2020), “{corals}”"
}

test "a blank line still ends a finished sentence, a heading or an item" {
  (above, below) = each(
    ("Seas warm.", "mRNA decays"),
    ("Do seas warm?", "pH falls"),
    ("Seas warm (Smith).", "pH falls"),
    ("Seas warm in the U.S.", "Corals die"),
    ("A heading that\ntakes two lines", "Corals die"),
    ("Appendix A", "Corals die"),
    ("See www.reefs.org/about", "Corals die"),
    ("– warm water", "– bright light"),
    ("a) warm water", "b) bright light"),
    ("- warm water, and", "- bright light"),
    ("1) warm water,", "2) bright light"),
  )
  expect sentences_in("{above}\n\n{below}") == sentences_in(above) + sentences_in(below)
}

test "a blank line in her draft ends its sentence, whatever is around it" {
  draft = "I dive{each("", ",", " in the")}\n\nseas near home."
  expect review_of(draft, saying(corals)).sentences.size == 2
}

test "a heading that ends with a small word is joined to every line down to a full stop" {
  rest = "{corals.trim_suffix(".")}\nTowns lose their income"
  slide = "What bleaching is\n{rest}"
  expect originals(reworded, saying(slide)) == [slide]
  expect pressed(reworded, readings: saying(slide))
    == "According to Lee (2020), “{slide.replace("\n", " ")}.”"
  heading = each("What bleaching is.", "Bleaching")
  expect pressed(reworded, readings: saying("{heading}\n{rest}"))
    == "According to Lee (2020), “{corals}”"
}
