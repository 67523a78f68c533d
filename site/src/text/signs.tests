import ../helpers { has_tick, mended, undated }

// A way to write a number, and the plainest way to write the same.
fn any_number(digits: Str) -> (Text, Text) {
  (written, plain) = each(
    ("#", "#"),
    ("-#", "-#"),
    ("–#", "-#"),
    ("−#", "-#"),
    ("$#", "$#"),
    ("₹#", "₹#"),
    ("−$#", "-$#"),
    ("#%", "#%"),
    ("-#%", "-#%"),
    ("#€", "#€"),
  )
  (written.replace("#", digits), plain.replace("#", digits))
}

test "wherever a number is in a quotation, the tick is given just for the reading's signs" {
  set_time_limit(120s)
  digits = each("5", ".05")
  (theirs, ours) = (any_number(digits), any_number(digits))
  readings = [
    undated(
      "Rao",
      "The bees' so-called 'winter scores' fell to {theirs.0} across northern valleys today.",
    ),
  ]
  draft = each(
    `Rao says "scores fell to # across northern valleys".`,
    `Rao says "# across northern valleys today".`,
    `Rao says "winter scores fell to #".`,
    `Rao says "so-called 'winter scores' fell to # across northern valleys".`,
    `Rao says 'the bees' so-called winter scores fell to # across'.`,
    `Rao says "the bees … # across northern valleys today".`,
    "Rao:\n> winter scores fell to\n> # across northern valleys",
  ).replace("#", ours.0)
  expect has_tick(draft, readings: readings) == (ours.1 == theirs.1)
  if ours.1 == theirs.1 { return }
  revised = mended(draft, :matched_words, readings: readings)
  expect has_tick(revised, readings: readings) and revised.contains(theirs.0)
}

fn any_comparison() -> Text { each("", "<", ">", "≤", "≥", "=") }

test "however a comparison is spaced or wrapped, the tick is given just for the reading's" {
  set_time_limit(120s)
  (theirs, ours) = (any_comparison(), any_comparison())
  spaced = each(" # ", "# ", "\n# ", " #\n").replace("#", theirs)
  readings = [undated("Rao", "The gap was significant at p{spaced}.05 in both large trials.")]
  draft = each(
    `Rao says "the gap was significant at p # .05 in both large trials".`,
    `Rao says "the gap was significant at p #.05 in both large trials".`,
    "Rao:\n> the gap was significant at p #\n> .05 in both large trials",
    "Rao:\n> the gap was significant at p\n> # .05 in both large trials",
    "Rao:\n>> the gap was significant at p\n>> # .05 in both large trials",
  ).replace("#", ours)
  expect has_tick(draft, readings: readings) == (ours == theirs)
  if ours == theirs { return }
  expect has_tick(mended(draft, :matched_words, readings: readings), readings: readings)
}

test "a comparison beside a cut may be left out with it, but not changed" {
  (theirs, ours) = (any_comparison(), any_comparison())
  readings = [
    undated("Rao", "The gap was significant at p {theirs} .05 in both large trials this year."),
  ]
  draft = each(
    `Rao says "the gap … # .05 in both large trials".`,
    `Rao says "at p [value] # .05 in both large trials".`,
    `Rao says "the gap was significant at p # ... this year".`,
    `Rao says "the gap was significant at p # [a limit] in both".`,
  ).replace("#", ours)
  expect has_tick(draft, readings: readings) == (ours == theirs or ours == "")
  if ours == theirs or ours == "" { return }
  revised = mended(draft, :matched_words, readings: readings)
  expect has_tick(revised, readings: readings) and revised.contains(theirs)
}

test "a dash between two words or numbers isn't a minus" {
  (first, last) = each(("5", "9"), ("5%", "9%"), ("$5", "$9"), ("-5", "-9"), ("(five)", "9"))
  dashes: List<Text> = ["-", "–", "−", " - ", " –\n", "—", "--"]
  (theirs, ours) = (dashes[each(0..dashes.size)], dashes[each(0..dashes.size)])
  if last == "-9" and (theirs == "-" or ours == "-") { return }  // "--" is a dash too.
  readings = [undated("Rao", "Scores of {first}{theirs}{last} are usual here.")]
  expect has_tick("Rao says “of {first}{ours}{last} are usual”.", readings: readings)
  expect has_tick("Rao says “{last} are usual”.", readings: readings)
  revised =
    mended("Scores of {first}{ours}{last} are usual here.", :matched_words, readings: readings)
  expect has_tick(revised, readings: readings)
}

expect has_tick("Rao says “5 points in all”.", readings: [
  undated("Rao", "It fell----5 points in all."),
])

test "a block's > isn't a sign, in the draft or in the reading" {
  margins: List<Text> = ["", "> ", ">", " > ", ">> ", "> > "]
  (theirs, ours) = (margins[each(0..margins.size)], margins[each(1..margins.size)])
  readings = [
    undated("Rao", "{theirs}9 scores fell to\n{theirs}5 points in\n{theirs}northern valleys."),
  ]
  block = "Rao writes\n{ours}9 scores fell to\n{ours}5 points in\n{ours}northern valleys."
  expect has_tick(block, readings: readings)
  expect has_tick("Rao says “fell to 5 points in northern”.", readings: readings)
  expect not has_tick("Rao says “fell to > 5 points in northern”.", readings: readings)
  revised =
    mended("Scores fell to 5 points in northern valleys.", :whole_sentence, readings: readings)
  expect revised == "According to Rao (n.d.), “9 scores fell to 5 points in northern valleys.”"
}
