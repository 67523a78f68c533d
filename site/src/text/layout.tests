import ../helpers { by_jin, corals, originals, pressed, reworded }

const vaccine = "The MMR vaccine leads to autism in small children or damages their development."

const link =
  "Journal of Adolescent Health, 68(2), 201–210. https://doi.org/10.1016/j.jah.2021.01.004"

test "a reading's wrapped line doesn't end its sentence, even before a capital" {
  opening = each(
    "We found no evidence that the\n",
    "We found no evidence that giving\ninfants the ordinary combined\n",
  )
  reading = "{opening}MMR vaccine causes autism in young\nchildren or harms their development."
  expect originals(vaccine, by_jin(reading)) == [reading]
  expect pressed(vaccine, readings: by_jin(reading))
    == "According to Lee (2020), “{reading.replace("\n", " ")}”"
}

test "nor does a title before a name" {
  reading = "There is no evidence that Sen. Brown misled the voters about the cost of the new law."
  draft = "Brown deceived the voters about the price of the new statute."
  expect pressed(draft, readings: by_jin(reading)) == "According to Lee (2020), “{reading}”"
}

test "a heading or a link on the line above isn't quoted" {
  above = each("Results", "2. Results", link)
  expect pressed(reworded, readings: by_jin("{above}\n{corals}"))
    == "According to Lee (2020), “{corals}”"
}
