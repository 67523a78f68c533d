import ../rules/library { Library }
import ../rules/sources { Reading }
import ../text/prose { Prose }
import ./comparison { Side }
import ./tints { tint_draft }

const shelf = Library([
  Reading {
    id: 1,
    author: "Lee",
    text: "Seas warm. “Corals starve.” Fish leave. Coastal towns then lose their income.",
  },
  Reading { id: 2, author: "Okafor", text: "Naps help. Tired students recall far less (40%)." },
])

table Piece | text: Str {
  run       | " tired students recall far less"
  swap      | " seaside cities then forfeit their revenue"
  terse     | " seas warm corals starve"
  more      | " fish leave coastal"
  name      | " (Lee)"
  own       | " café"
  stop      | "."
  open      | " “so"
  close     | "”"
  straight  | "\""
  dots      | " …"
  block     | "\n>"
  paragraph | "\n\n"
}

fn keys_in(text: Str) -> List<Text> { Prose(text).words.map(word => word.key) }

fn text_of(side: Side) -> Text { side.fragments.map(fragment => fragment.text).join("") }

fn highlighted(side: Side) -> List<Text> {
  side.fragments
    .filter(fragment => fragment.thread is not none)
    .flat_map(fragment => keys_in(fragment.text))
}

test "in any jumble, each warning is laid out once, with just the words that it matched" (
  pieces: List<Piece>,
) {
  review = Review(pieces.map(piece => piece.text).join(""), shelf, ["fish"])
  lines = lines_of(review, shelf.sources)
  expect lines.flat_map(line => line.findings.map(finding => finding.warning))
    == List.filled_by(review.warnings.size, i => i)

  for line in lines {
    for finding in line.findings {
      (warning, shown) = (review.warnings[finding.warning], finding.comparison)
      source = shelf.sources[warning.passage.source]
      expect text_of(shown.draft) == line.text.map(piece => piece.text).join("")
      expect shown.reading_name == source.reading.author
      expect source.reading.text.contains(text_of(shown.source))
      expect highlighted(shown.draft)
        == warning.links.map(link => review.draft.words[link.draft].key)
      expect highlighted(shown.source) == warning.links
        .sorted_by(link => link.source)
        .map(link => source.prose.words[link.source].key)
    }
  }
}

test "in any jumble, each word is tinted with its own category" (pieces: List<Piece>) {
  review = Review(pieces.map(piece => piece.text).join(""), shelf, ["fish"])
  tinted = tint_draft(review)
  expect tinted.map(piece => piece.text).join("") == review.draft.text
  expect tinted.flat_map(piece => keys_in(piece.text).map(_ => piece.category)) == review.categories
}

test "a quotation gets a tick just when every part of it is the reading's" {
  (is_real_first, is_real_last) = (each(true, false), each(true, false))
  made_up = each("sharks", "hungry sharks", "three hungry sharks")
  first = if is_real_first { "coastal towns" } else { made_up }
  last = if is_real_last { "their income" } else { made_up }
  words = first + each(" … ", " [so] ", " [...] ") + last
  review = Review(each("Lee: “{words}”.", "Lee:\n> {words}"), shelf, [])
  notes = lines_of(review, shelf.sources).flat_map(line => line.notes)
  expect notes.any(note => note is :quoted_from(_)) == (is_real_first and is_real_last)
  expect not notes.is_empty() or not review.categories.has(:quoted)
}
