import ../helpers { corals, undated }

const shelf = Library([undated("Lee", corals)])

test "whatever comes before an attempt, it's cleared just when it's her own" {
  before =
    each("", "I dive", "When Ocean Temperatures Rise") + each("\n", "\n\n", ". ", "? ", "!” ")
  review = Review("{before}Corals expel the algae that live in their tissues.", shelf, [])
  target = Target(review, review.warnings[review.warnings.size - 1], shelf)
  copied = each("Corals", "corals", "“corals", "(corals") + " expel the algae that live in them."
  expect warnings_for(target, copied, shelf, []).size == 1
  expect warnings_for(target, each("Reefs go white.", "reefs go white."), shelf, []) == []
}
