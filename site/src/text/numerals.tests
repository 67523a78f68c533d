import ../helpers { by_jin, has_tick, pressed }

fn is_ticked(reading: Text, quoted: Str) -> Bool {
  has_tick("Lee says “{quoted}” (p. 4).", readings: by_jin(reading))
}

const gas = "The dissolved gas that harms reefs is CO₂"

test "a quotation that changes a number gets no tick" {
  (reading, theirs, ours) = each(
    ("The water holds 10⁶ cells per litre", "10⁶", "10⁹"),
    ("The water holds 10⁶ cells per litre", "10⁶", "106"),
    ("The water holds 10⁶ cells per litre", "10⁶", "10"),
    ("The dose was set at 10⁻³ grams", "10⁻³", "10³"),
    ("Then add ¼ cup of salt", "¼", "¾"),
    ("Each child was given .5 mg of the drug", ".5", "5"),
    (gas, "CO₂", "CO"),
  )
  expect is_ticked(reading, reading)
  expect not is_ticked(reading, reading.replace(theirs, ours))
}

test "a plain digit will do for a lowered one" { expect is_ticked(gas, gas.replace("₂", "2")) }

test "Quote it doesn't cut a formula" {
  expect pressed(
    "I read that the dissolved gas that harms reefs is CO₂, which worries me.",
    readings: by_jin(gas),
  ) == "I read that “the dissolved gas that harms reefs is CO₂” (Lee, 2020), which worries me."
}

test "raised footnote numbers aren't quoted" {
  expect pressed(
    "Corals eject the algae that reside in their tissues.",
    readings: by_jin("Corals expel the algae¹² that live in their tissues.³"),
  ) == "According to Lee (2020), “Corals expel the algae that live in their tissues.”"
}
