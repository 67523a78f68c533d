import ../helpers { pressed, remarks }

test "Correct the quotation mends the words where they stand, though one outside matches too" {
  draft = each(
    "Sadly, corals “expel the algae which live in their tissues,” says Lee (2020), my tutor.",
    "Lee (2020) says “corals expel the algae which live” in their tissues, sadly.",
    "> “Corals expel the algae which live in their tissues,” Lee (2020) warns.",
  )
  expect remarks(draft)[0] == "misquoted"
  expect pressed(draft) == draft.replace("which", "that")
  expect remarks(pressed(draft)) == ["tick"]
}
