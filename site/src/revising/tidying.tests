import ../helpers { has_tick, mended, undated }

fn tidied(text: Text, context: Str = "") -> Text { tidy(Wording { stretches: [text] }, context) }

test "a word that a PDF broke over two lines is quoted whole" {
  expect tidied("long-\nterm photo-\nsynthesis, 1990-\n95", context: "my long-term plan")
    == "long-term photosynthesis, 1990-95"
  expect tidied("photo{each("-\r\n", "‐\n", "‑\n", "\u{ad}\n")}synthesis") == "photosynthesis"
  expect tidied("blood–\nbrain") == "blood–brain"
}

test "a hyphen that's left before a footnote is a dash, and breaks no word" {
  prose = Prose("well-[3]known", debris: Set.of([5, 6, 7]))
  expect tidy(prose.wording(0, prose.text.size), "") == "well - known"
}

test "unwrapping a line neither gives a number a minus nor takes one away" {
  wrap =
    each("(so) )", "so ", "5", "⁻", "Ca²⁺") + each("-", "–") + "\n" + each("5", "-5", "₂", "rich")
  readings = [undated("Diaz", "Fruit growers earn incomes {wrap} near rivers.")]
  expect has_tick(mended(readings[0].text, :whole_sentence, readings: readings), readings: readings)
}

test "a hyphen and two spaces break no word, even after Quote it has tidied them" {
  readings = [undated("Diaz", "Fruit growers earn incomes from or-  chards, or- chards.")]
  expect mended("Fruit growers earn incomes.", :whole_sentence, readings: readings)
    == "According to Diaz (n.d.), “Fruit growers earn incomes from or - chards, orchards.”"
}
