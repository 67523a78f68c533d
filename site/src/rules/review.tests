import ../helpers { letters, okafor, on_sleep, review_of }
import ./sources { Reading }
import ./warnings { Concern }

fn concerns(draft: Str) -> List<Concern> {
  review_of(draft, [okafor]).warnings.map(warning => warning.concern)
}

expect letters("") == ""
expect letters("Sadly, tired students recall far less. I nap.") == ".CCCCC.."
expect letters("Sadly, weary pupils remember far less.") == ".PPPPP"
expect letters(`Sadly, "tired students recall far less" (Okafor).`) == ".QQQQQ."

test "credit without quotation marks is still copying" {
  expect letters("Tired students recall far less (Okafor).") == "CCCCC."
}

test "quotation marks without credit are warned of, unless they hold just a word or two" {
  expect concerns(`It goes "to the neocortex. Tired students" lose out.`) == [:uncredited]
  expect concerns(`We are all "tired students" now.`) == []
}

test "a quotation that isn't exact isn't counted as quoted" {
  draft = `"Tired students remember far less" (Okafor).`
  expect concerns(draft) == [:misquoted] and letters(draft) == "PPPPP."
}

test "a quotation from a source that wasn't given is only unmatched" {
  expect letters(`"To sleep, perchance to dream" (Shakespeare).`) == "......"
}

test "any stretch of a reading is quoted once it has marks and credit" {
  prose = Prose(on_sleep)
  start = each(0..prose.words.size)
  end = each(start + 1..prose.words.size + 1)
  expect letters("Look: “{prose.excerpt(Span { start, end })}” (Okafor).")
    == ".{"Q".repeat(end - start)}."
}

table Piece | text: Str {
  run       | "tired students recall far less"
  swap      | "the hippocampus repeats the experiences"
  name      | "(Okafor)"
  space     | " "
  stop      | ". "
  open      | " “"
  close     | "” "
  straight  | "\""
  single    | "'"
  dots      | " … "
  bracket   | "["
  block     | "\n> "
  paragraph | "\n\n"
}

fn text_of(pieces: [Piece]) -> Text { pieces.map(piece => piece.text).join("") }

test "in any jumble, a warning stays in one sentence and no word has two" (pieces: List<Piece>) {
  review = review_of(text_of(pieces), [okafor], terms: ["hippocampus"])
  linked = review.warnings.flat_map(warning => warning.links.map(link => link.draft))
  expect Set.of(linked).size == linked.size
  for warning in review.warnings {
    expect review.sentences.any(sentence => warning.links.all(link => sentence.has(link.draft)))
  }
}

test "an earlier review never changes the answer" (
  before: List<Piece>,
  added: Piece,
  at: u8,
  had_term: Bool,
  had_reading: Bool,
) {
  var after = copy before
  after.insert(Int(at) % (before.size + 1), added)
  old_library = Library([
    Reading { id: 1, author: "Okafor", text: if had_reading { on_sleep } else { "Other." } },
  ])
  earlier = Review(text_of(before), old_library, if had_term { ["tired students"] } else { [] })
  library = Library([okafor])
  expect Review(text_of(after), library, [], earlier: earlier.searched).warnings
    == review_of(text_of(after), [okafor]).warnings
}
