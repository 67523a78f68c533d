test "the forms of a word share a stem" {
  forms = each(
    "store stores stored storing",
    "study studies studied studying",
    "stop stopped stopping",
    "memory memories memory's",
    "process processes processed",
    "quick quickly",
    "use used using",
    "consolidate consolidation consolidated",
    "organize organised organization organizing",
    "behavior behaviours",
    "child children children's",
    "sleep slept sleeping",
    "need needed",
  )
    .words()
    .list()
  expect forms.all(form => stem_of(form) == stem_of(forms[0]))
}

test "words that only look alike don't" {
  (one, other) = each(
    ("thing", "the"),
    ("bed", "be"),
    ("early", "ear"),
    ("four", "for"),
    ("1900", "190"),
    ("comment", "come"),
  )
  expect stem_of(one) != stem_of(other)
}

test "any text has a stem" (text: Text) { _ = stem_of(text) }
