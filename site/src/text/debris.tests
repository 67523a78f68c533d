import ../helpers { by_jin, has_tick, pressed, remarks }

const numbered = "Corals expel the algae that live in their tissues.12 Coastal towns then lose their fish,4–6 as p.12 of the report shows."

test "a footnote's number without brackets doesn't spoil a quotation" {
  draft = "Lee says “live in their tissues. Coastal towns then lose their fish, as p.12 of the report shows” (p. 4)."
  expect remarks(draft, readings: by_jin(numbered)) == ["tick"]
  expect remarks(draft.replace("tissues.", "tissues.12"), readings: by_jin(numbered)) == ["tick"]
  expect not has_tick(draft.replace("p.12", "p."), readings: by_jin(numbered))
}

test "nor does it hide the end of the sentence that's quoted" {
  expect pressed("Corals eject the algae that reside in their tissues.", readings: by_jin(numbered))
    == "According to Lee (2020), “Corals expel the algae that live in their tissues.”"
}
