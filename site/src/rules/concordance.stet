// Every place at which the sources have each phrase of four words. Unlike the search's index, this
// ranks nothing and leaves nothing out.
import ../text/prose { Word }
import ./sources { Source }

// No shorter run weighs enough to be called copied.
pub const phrase_size = 4

// The position of a source, and of a word in it.
pub data Place { source: Int, at: Int }

pub type Concordance { places_by_phrase: Map<u32, List<Place>> }

pub fn Concordance.new(sources: [Source]) -> Concordance {
  var concordance = Concordance { places_by_phrase: Map() }
  for position, source in sources {
    for at in 0..=source.prose.words.size - phrase_size {
      concordance.add(phrase_at(source.prose.words, at), Place { source: position, at })
    }
  }

  concordance
}

fn Concordance.add(edit self, phrase: u32, place: Place) {
  @places_by_phrase.get_or_insert(phrase, []).push(place)
}

// Where the sources have the phrase that begins at this one of the `words`. A few other places
// may be among them.
pub fn Concordance.places(self, words: [Word], at: Int) -> [Place] {
  @places_by_phrase.get(phrase_at(words, at)) else []
}

// A hash is quicker to make and to look up than the phrase's text.
fn phrase_at(words: [Word], at: Int) -> u32 {
  var hash: u32 = 0
  for position in at..at + phrase_size {
    for byte in words[position].key.bytes { hash = hash *% 31 +% u32(byte) }
  }

  hash
}
