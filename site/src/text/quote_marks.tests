fn quoted(text: Str) -> List<Text> {
  prose = Prose(text)
  quoted_spans(prose).map(span => Text(prose.excerpt(span)))
}

test "every style of quotation mark is found" {
  (open, close) = each(("\"", "\""), ("“", "”"), ("'", "'"), ("‘", "’"), ("« ", " »"), ("“", "\""))
  expect quoted("She says {open}sleep isn't idle,{close} and {open}it works{close}.")
    == ["sleep isn't idle", "it works"]
  expect quoted("{open}All of it{close}") == ["All of it"]
}

test "a nested quotation belongs to the one around it" {
  expect quoted(`He wrote "the "replay" is fast" once.`) == [`the "replay" is fast`]
  expect quoted("He wrote “the ‘replay’ is fast” once.") == ["the ‘replay’ is fast"]
}

test "apostrophes aren't quotation marks" {
  expect quoted("In the '90s, “the bees' dance” was news.") == ["the bees' dance"]
  expect quoted("The students' notes and the teachers' notes") == []
  expect quoted("She saw 'the bees' dance' there.") == ["the bees' dance"]
  expect quoted("She saw 'the bees' and the wasps' nest.") == ["the bees"]
  expect quoted(`In "the '90s and after" it grew.`) == ["the '90s and after"]
}

test "a mark that's left open quotes nothing" {
  expect quoted("She says “sleep is\n\n”") == []
  expect quoted(`She says "sleep is not idle`) == []
  expect quoted("She says \"sleep is\n\nnot idle\" here") == []
  expect quoted(`She says "sleep and then "rest" too`) == ["rest"]
  expect quoted(`An empty "" pair`) == []
}

expect quoted(`She says:"sleep" and—"rest" and "... dream"`) == ["sleep", "rest", "dream"]

expect quoted("She writes:\n> Sleep works.\n> It sorts.\nI agree, as 3 > 2.")
  == ["Sleep works.\n> It sorts"]

expect quoted("> It (sleep) is the bees' (Lee, 2020).") == ["It (sleep) is the bees"]
