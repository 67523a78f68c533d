// Every place at which the sources have each phrase of four words. Unlike the search's index, this
// ranks nothing and leaves nothing out.
import ../text/prose { Word }
import ./sources { Source }

// No shorter run weighs enough to be called copied.
pub const phrase_size = 4

// The position of a source, and of a word in it.
pub data Place { source: Int, at: Int }

pub type Concordance { places_by_phrase: Map<u32, List<Place>> }

pub spec fn Concordance.is_complete(self, sources: [Source]) -> Bool {
  every position, source in sources {
    @lists(source.prose.words, position, source.prose.words.size)
  }
}

// It has each of a source's phrases that begins before `end`.
spec fn Concordance.lists(self, words: [Word], source: Int, end: Int) -> Bool {
  every place: Place {
    if place.source == source and 0 <= place.at < end and place.at + phrase_size <= words.size {
      @has(phrase_at(words, place.at), place)
    }
  }
}

spec fn Concordance.has(self, phrase: u32, place: Place) -> Bool {
  @places_by_phrase.get(phrase) is some(places) and places.has(place)
}

pub fn Concordance.new(sources: [Source]) -> Concordance {
  claim result.is_complete(sources)

  var concordance = Concordance { places_by_phrase: Map() }
  for position, source in sources {
    for at in 0..source.prose.words.size + 1 - phrase_size {
      invariant concordance.is_complete(sources[..position])
      invariant concordance.lists(source.prose.words, position, at)

      concordance.add(phrase_at(source.prose.words, at), Place { source: position, at })
    }
  }

  concordance
}

fn Concordance.add(edit self, phrase: u32, place: Place) {
  claim @has(phrase, place)
  claim every other: u32 {
    every known: Place {
      if (old self).has(other, known) { @has(other, known) }
    }
  }

  @places_by_phrase.get_or_insert(phrase, []).push(place)
}

// Where the sources have the phrase that begins at this one of the `words`. A few other places
// may be among them.
pub fn Concordance.places(self, words: [Word], at: Int) -> [Place] {
  @places_by_phrase.get(phrase_at(words, at)) else []
}

// A hash is quicker to make and to look up than the phrase's text.
fn phrase_at(words: [Word], at: Int) -> u32 {
  mix(mix(mix(mix(0, words[at].key), words[at + 1].key), words[at + 2].key), words[at + 3].key)
}

fn mix(before: u32, key: Str) -> u32 {
  var hash = before
  for byte in key.bytes { hash = hash *% 31 +% u32(byte) }
  hash
}
