import ../text/prose { Prose }

fn originals_of(sentence: Str, texts: [Text]) -> List<Text> {
  library = Library(texts.map(text => Reading { id: 0, author: "Lee", text }))
  tokens = tokens_of(Prose(sentence).words)
  library.originals(tokens, List.filled(tokens.size, true)).map(original => {
    Text(library.sources[original.passage.source].prose.excerpt(original.passage.span))
  })
}

fn numbered_words(start: Int, end: Int) -> Text {
  List.filled_by(end - start, i => "w{start + i}").join(" ")
}

expect originals_of("Warm water drives the algae out of corals.", []) == []

test "of two close originals, the closer is chosen" {
  texts: List<Text> = [
    "Hot water drives tiny algae out of reefs.",
    "Fish left. Warm water drives the algae out of corals.",
  ]
  expect originals_of("Warm water drives the algae out of corals.", each(texts, texts.reversed()))
    == ["Warm water drives the algae out of corals"]
}

test "a sentence that's stitched from two readings has two originals" {
  texts: List<Text> = [
    "Warm water drives the algae out of corals.",
    "Coastal towns lose their fishing income.",
  ]
  expect originals_of(
    "Warm water drives the algae out of them, so coastal towns lose their fishing income.",
    texts,
  ) == ["Warm water drives the algae out of corals", "Coastal towns lose their fishing income"]
}

test "four words are found anywhere in a reading that has no full stops" {
  start = each(0..197)
  expect originals_of("So {numbered_words(start, start + 4)} it is", [numbered_words(0, 200)]).size
    == 1
}

test "a borrowed shape is found among many sentences that share more of the words" {
  frame = "Sleep is not so much a pause in the work of learning as the shift in which that work is finished"
  others =
    "Revision and cramming reward effort. The clock rules a race. Habit beats effort. ".repeat(20)
  draft = "Revision is not so much a race against the clock of cramming as the habit in which that effort is rewarded."
  expect originals_of(draft, ["{others}{frame}."]) == [frame]
}
