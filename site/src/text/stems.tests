test "the forms of a word share a stem" {
  forms = each(
    "store stores stored storing",
    "study studies studied studying",
    "stop stopped stopping",
    "memory memories memory's",
    "process processes processed",
    "quick quickly",
    "use used using",
    "consolidate consolidation consolidated",
    "organize organised organization organizing",
    "behavior behaviours",
    "child children children's",
    "sleep slept sleeping",
    "need needed",
    "waste wastes wasted wasting",
    "last lasts lasted lasting",
    "gas gases",
    "case cases",
    "fix fixes fixed fixing",
    "judge judged judgment",
    "ship shipped shipment",
    "quote quoted quoting",
    "write writing wrote written",
    "win wins winning won",
    "bias biases biased",
    "lens lenses lens's",
    "phobia phobias",
    "diagnosis diagnoses diagnose diagnosed",
    "synthesis syntheses synthesize synthesised",
    "stimulus stimuli",
    "nucleus nuclei",
    "bacterium bacteria",
  )
    .words()
    .list()
  expect forms.all(form => forms.all(other => stem_of(form).matches(stem_of(other))))
}

test "words that only look alike don't" {
  (one, other) = each(
    ("thing", "the"),
    ("bed", "be"),
    ("early", "ear"),
    ("four", "for"),
    ("1900", "190"),
    ("comment", "come"),
    ("basis", "bass"),
    ("thesis", "these"),
    ("lens", "len"),
  )
  expect not stem_of(one).matches(stem_of(other))
}

test "any text has a stem" (text: Text) { _ = stem_of(text) }
