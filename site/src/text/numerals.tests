import ../helpers { has_tick, mended, pressed, remarks, saying }
import ./prose { Prose }

fn is_ticked(reading: Text, quoted: Str) -> Bool {
  has_tick("Lee says “{quoted}” (p. 4).", readings: saying(reading))
}

const gas = "The dissolved gas that harms reefs is CO₂"

test "a quotation that changes a number gets no tick" {
  (reading, theirs, ours) = each(
    ("The water holds 10⁶ cells per litre", "10⁶", "10⁹"),
    ("The water holds 10⁶ cells per litre", "10⁶", "106"),
    ("The water holds 10⁶ cells per litre", "10⁶", "10"),
    ("The dose was set at 10⁻³ grams", "10⁻³", "10³"),
    ("Then add ¼ cup of salt", "¼", "¾"),
    ("Each child was given .5 mg of the drug", ".5", "5"),
    (gas, "CO₂", "CO"),
  )
  expect is_ticked(reading, reading)
  expect not is_ticked(reading, reading.replace(theirs, ours))
}

test "a plain digit will do for a lowered one" { expect is_ticked(gas, gas.replace("₂", "2")) }

test "Quote it doesn't cut a formula" {
  expect pressed(
    "I read that the dissolved gas that harms reefs is CO₂, which worries me.",
    readings: saying(gas),
  ) == "I read that “the dissolved gas that harms reefs is CO₂” (Lee, 2020), which worries me."
}

// No two of these are the same number.
const numbers: List<Text> = """
  10 106 10⁶ 10⁹ 10⁻⁶ 10⁶⁶ 10₆ 10⁶% 10⁷–10⁸ 5 .5 -.5 -5 $.5 $5 1 1½ 1¼ ½ ¼ -½ ½% ⅞ ¹\u{2044}₂ ¹\u{2044}₄
  CO CO₂ CO₃ H₂O H₂O₂ m m² m³ m₂ m⁻² kg⁻¹d¹ kg¹d⁻¹ SO₄²⁻ SO₄² Ca(OH)₂ Ca(OH)₃ ¹⁴C ¹²C mol⁻¹ mol
  """.words()
  .list()
  .map(word => Text(word))

test "wherever a number is in a quotation, the tick is given just for the reading's number" {
  set_time_limit(120s)
  (theirs, ours) = (numbers[each(0..numbers.size)], numbers[each(0..numbers.size)])
  readings = saying("The winter scores fell to {theirs} across northern valleys today.")
  draft = each(
    `Lee says "winter scores fell to # across northern valleys".`,
    "Lee says “The winter … to # across”.",
    "Lee:\n> winter scores fell to\n> # across northern valleys",
  )
  expect has_tick(draft.replace("#", ours), readings: readings) == (ours == theirs)
}

test "at either end of a quotation, a number can't be changed or cut short" {
  (theirs, ours) = each(
    ("10⁶", "10"),
    ("10⁻³", "10³"),
    (".5", "5"),
    ("5", ".5"),
    ("1½", "1"),
    ("1½", "½"),
    ("¼", "¾"),
    ("CO₂", "CO"),
    ("m²", "m"),
    ("¹⁴C", "C"),
  )
  readings = saying("The winter scores fell to {theirs} across northern valleys today.")
  draft = each(
    "Lee says “# across northern valleys”.",
    `Lee says "winter scores fell to #".`,
    "Lee says “The winter ... # across northern valleys”.",
    "Lee says “The winter scores fell to # … today”.",
    "Lee says “winter scores … # … valleys today”.",
  )
  expect has_tick(draft.replace("#", theirs), readings: readings)
  expect not has_tick(draft.replace("#", ours), readings: readings)
}

test "whatever the number and wherever it stands, Quote it and its kin write all of it" {
  set_time_limit(120s)
  number = numbers[each(0..numbers.size)]
  words = each(
    "winter scores fell to # across northern valleys",
    "# fell across cold northern valleys today",
    "cold winter scores slowly fell to #",
  )
  reading = words.replace("#", number)
  readings = saying("Seas warm. {reading}.".replace(". w", ". W").replace(". c", ". C"))
  copied = pressed("So {reading}, sadly.", readings: readings)
  expect copied == "So “{reading}” (Lee, 2020), sadly."
  wrong = Prose(number).words.map(_ => Text("7⁷")).join(" ")
  corrected = pressed("Lee (2020) says “{words.replace("#", wrong)}”.", readings: readings)
  expect corrected == "Lee (2020) says “{reading}”."
  whole = mended("So {reading}.", :whole_sentence, readings: readings)
  expect whole.contains(number)
  expect [copied, corrected, whole].all(draft => remarks(draft, readings: readings) == ["tick"])
}

test "after a letter, plain digits will do for raised or lowered ones, either way round" {
  (set, typed) = each(
    ("H₂O", "H2O"),
    ("C₆H₁₂O₆", "C6H12O6"),
    ("C₆H₁₂O₆", "C₆H12O₆"),
    ("km²", "km2"),
    ("CO₂-rich", "CO2-rich"),
    ("Ca²⁺", "Ca2+"),
    ("L⁻¹", "L-1"),
    ("COVID-19", "COVID19"),
  )
  (theirs, ours) = each((set, typed), (typed, set))
  expect is_ticked("We saw {theirs} there", "saw {ours} there")
  expect not is_ticked("We saw L⁻¹ there", "saw L1 there")
}

test "a changed exponent or point doesn't hide a copied run" {
  readings = saying("The dose was set at {each("10⁻³", "10½", ".10")} grams.")
  expect remarks("The dose was set at 10 grams.", readings: readings) == ["copied"]
}

test "a plain minus before raised digits is theirs, even if the line is wrapped there" {
  (base, minus) = (each("10", "m"), each("-", "–", "−", "-\n", "–\n"))
  readings = saying("Fruit growers earn {base}{minus}² near rivers.")
  expect has_tick("Lee says “earn {base}⁻² near”.", readings: readings)
  expect not has_tick("Lee says “earn {base}{each("²", "", "⁻³")} near”.", readings: readings)
  expect has_tick(mended(readings[0].text, :whole_sentence, readings: readings), readings: readings)
}
