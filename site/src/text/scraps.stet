// A stretch of a text that's no part of its wording: a footnote, or the break in a word.

// `start` and `end` count bytes.
pub data Scrap { start: Int, end: Int }

pub fn bytes_of(debris: [Scrap]) -> Set<Int> {
  var bytes = Set<Int>()
  for scrap in debris {
    for at in scrap.start..scrap.end { bytes.add(at) }
  }

  bytes
}
