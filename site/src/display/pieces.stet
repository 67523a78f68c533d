// Cuts a text into plain and highlighted pieces, for a view to draw one after another.
import ../text/prose { Prose }
import ../text/span { Span }

// `highlight` is the position of the span that this piece is the text of.
pub data Piece { text: Text, highlight: Int? }

// Cuts up the bytes from `start` to `end`. The highlights have to be in order, and among those.
pub fn pieces_of(prose: Prose, start: Int, end: Int, highlights: [Span]) -> List<Piece> {
  require 0 <= start <= end <= prose.text.size

  // Highlighting never adds, drops or changes a letter.
  claim result.flat_map(piece => piece.text.bytes) == prose.text.bytes[start..end]

  var pieces = List<Piece>(), done = start
  for position, span in highlights {
    invariant pieces.flat_map(piece => piece.text.bytes) == prose.text.bytes[start..done]

    (from, to) = (prose.words[span.start].start, prose.words[span.end - 1].end)
    pieces.push(Piece { text: prose.text[done..from], highlight: none })
    pieces.push(Piece { text: prose.text[from..to], highlight: position })
    done = to
  }

  pieces.push(Piece { text: prose.text[done..end], highlight: none })
  pieces
}
