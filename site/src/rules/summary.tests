fn percents(categories: [Category]) -> List<Text> {
  shares_of(categories).map(share => share.percent_text(categories.size))
}

expect percents([]) == ["0%", "0%", "0%", "0%", "0%"]
expect percents([:unmatched, :quoted, :close]) == ["33%", "0%", "34%", "0%", "33%"]

test "one copied word in a thousand still shows" {
  var categories = List.filled(999, Category.unmatched)
  categories.push(:copied)
  expect percents(categories) == ["0%", "<1%", "0%", "0%", ">99%"]
}
