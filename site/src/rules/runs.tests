import ../helpers { letters_of, review_of, undated }
import ./interruptions { left_without }
import ./review { Review }
import ./sources { Reading }

const terse = "Seas warm. Corals starve. Fish leave. It is so. The towns suffer. Nobody wins."

fn readings_of(texts: [Text]) -> List<Reading> { texts.map(text => undated("Lee", text)) }

// The words of each warning.
fn warned(draft: Str, listed: [Text] = []) -> List<Text> {
  checked = review_of(draft, readings_of(["Corals starve often.", terse]), terms: listed)
  checked.warnings.map(
    warning => warning.links.map(link => checked.draft.words[link.draft].key).join(" ")
  )
}

test "a copied passage is warned of, though each of its sentences is too short to be" {
  expect warned(terse)
    == ["seas warm", "corals starve", "fish leave", "it is so", "the towns suffer", "nobody wins"]
  expect warned("Seas warm. Fish leave. Nobody wins.") == []
}

test "moving the full stops doesn't hide a run" {
  expect warned("Sadly seas warm, corals starve, fish leave us.")
    == ["seas warm corals starve fish leave"]
  expect warned("- Seas\n- Warm\n- Corals\n- Starve") == ["seas", "warm", "corals", "starve"]
}

test "a run is long at a weight of eight, and a term adds nothing to that" {
  expect warned("We starve, fish leave, it is sad.") == ["starve fish leave it is"]
  expect warned("We starve, fish leave, it seems.") == []
  expect warned("Seas warm, corals starve.", ["coral"]) == []
  expect warned("Seas warm, corals starve, fish die.", ["coral"]) == ["seas warm starve fish"]
}

test "one word that happens to carry a run into another sentence is let be" {
  expect warned("I feel warm. Corals starve, fish leave, it is so. The end.")
    == ["corals starve fish leave it is so"]
}

test "an exact quotation ends a run, and an inexact one doesn't" {
  expect warned("Seas “warm. Corals starve. Fish” leave (Lee).") == []
  expect warned("Seas “warm. Corals starve. Fish” leave.") == ["warm corals starve fish"]
  expect review_of("“Seas warm. Corals starve. Fish die” (Lee).", readings_of([terse])).warnings
      .map(warning => warning.concern)
    == [:misquoted]
}

test "a run is found when other sentences crowd its own off the shortlist" {
  crowd = "So it is that he pears, plums, limes, figs, dates. ".repeat(6)
    + "Figs fall. Limes rot. Plums dry. Pears keep. ".repeat(3)
  copies = "Some figs limes plums pears rot. ".repeat(30)
  checked = review_of("So it is that he sold dates, figs, limes, plums, pears.", readings_of([
    crowd,
    copies,
  ]))
  expect checked.categories[7..].all(category => category == :copied)
}

test "a reading that has no full stops isn't shown whole" {
  transcript = List.filled_by(500, i => "w{i}").join(" ")
  expect review_of("W200 w201. W202 w203.", readings_of([transcript])).warnings
      .map(warning => warning.passage.span)
    == [Span { start: 170, end: 232 }, Span { start: 172, end: 234 }]
}

table Sample | weight: Int {
  ebb        | 2
  flow       | 2
  the        | 1
  tide       | 0
}

type Samples = List<(Sample, Bool)> where it.size <= 24

// The Bool says whether a full stop follows.
fn text_of(words: [(Sample, Bool)]) -> Text {
  words.map(((word, stops)) => word.name + if stops { ". " } else { " " }).join("")
}

test "a long stretch of a reading is warned of, wherever the reading's full stops are" (
  before: Samples,
  taken: Samples,
  after: Samples,
  own: Samples,
) {
  if taken.sum(word => word.0.weight) < 8 { return }
  draft = text_of(own) + text_of(taken).replace(".", "")
  checked = review_of(
    draft,
    readings_of([text_of(after), text_of(before + taken + after)]),
    terms: ["tide"],
  )
  expect not checked.categories[own.size..].has(:unmatched)

  linked = checked.warnings.flat_map(warning => warning.links.map(link => link.draft))
  expect Set.of(linked).size == linked.size
  for warning in checked.warnings {
    expect checked.sentences.any(sentence => warning.links.all(link => sentence.has(link.draft)))
  }
}

fn any_citation() -> Text {
  each("(Lee, 2020, p. 4)", "(Lee 4)", "(Smith and Wu, 2017; Lee, n.d.)", "(Lee et al.)")
}

test "a citation that she puts into a run doesn't end it" {
  cited = any_citation()
  expect warned("Sadly seas warm {cited}, corals starve.") == ["seas warm corals starve"]
  expect warned("Seas warm {cited}. Corals starve {cited}.") == ["seas warm", "corals starve"]
  expect warned("Seas warm {cited}. Corals {cited} die.") == []
  expect warned("Seas warm {cited}. Fish leave.") == []
}

test "nor do a citation's other words, though an aside does" {
  library = Library([Reading { id: 0, author: "Lee", title: "Reefs", text: terse }])
  (inside, is_citation) = each(
    (each("Lee", "see also Lee, 2020", "Lee, “Reefs” 4", "“Reefs”", "Lee; e.g., Wu, 2018"), true),
    (each("also", "Lee knows", "see below", "Figure 4"), false),
  )
  expect letters_of(Review("Seas warm ({inside}). Corals starve.", library, [])).replace(".", "")
    == if is_citation { "CCCC" } else { "" }
}

test "a run may have one of the reading's citations, and one of hers" {
  reading = "Seas warm (Wu, 2018) and corals starve."
  checked =
    review_of("Seas {any_citation()} warm (Wu, 2018) and corals starve.", readings_of([reading]))
  expect letters_of(checked).replace(".", "") == "CCCCC"
}

test "wherever her citations are, the other words are judged as they'd be without them" (
  reading: Samples,
  own: Samples,
  cited: Set<u8>,
) {
  (texts, words) = ([text_of(reading)], own + reading)
  var draft = ""
  for at, (word, stops) in words {
    // After a bracket, a new sentence is known by its capital.
    draft += word.name.upper_ascii()
    if cited.has(u8(at)) { draft += " (Smith and Wu, 2017)" }
    draft += if stops { ". " } else { " " }
  }

  checked = review_of(draft, readings_of(texts), terms: ["tide"])
  expect left_without(checked.citing, checked.categories.size).map(at => checked.categories[at])
    == review_of(text_of(words), readings_of(texts), terms: ["tide"]).categories
}
