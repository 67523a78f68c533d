fn tidied(text: Text, context: Str = "") -> Text { tidy(Wording { stretches: [text] }, context) }

test "a word that a PDF broke over two lines is quoted whole" {
  expect tidied("long-\nterm photo-\nsynthesis, 1990-\n95", context: "my long-term plan")
    == "long-term photosynthesis, 1990-95"
  expect tidied("photo{each("-\r\n", "‐\n", "‑\n", "\u{ad}\n")}synthesis") == "photosynthesis"
  expect tidied("blood–\nbrain") == "blood–brain"
}

test "a hyphen that's left before a footnote is a dash, and breaks no word" {
  prose = Prose("well-[3]known", debris: Set.of([5, 6, 7]))
  expect tidy(prose.wording(0, prose.text.size), "") == "well - known"
}
