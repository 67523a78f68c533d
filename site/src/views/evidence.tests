test "no explanation denies a swap or a move that's drawn under it" {
  (concern, has_swaps, is_reordered) = (each(Concern.all), each(false, true), each(false, true))
  said = explanation(concern, has_swaps, is_reordered)
  expect not (is_reordered and said.contains("the source’s order"))
  expect not (has_swaps and said.starts_with("These are the source’s"))
}
