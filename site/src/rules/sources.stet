// The readings that a student has given, and the search for exact words in them.
import json { Json }
import ../text/prose { Prose, Word }
import ../text/sentences { sentences_of }
import ../text/span { Span }

pub data Reading { key id: Int, author: Text, year: Text = "", title: Text = "", text: Text }
pub Reading is Json

// As in "Okafor (2021)".
pub fn Reading.name(self) -> Text {
  if @year.is_empty() { @author } else { "{@author} ({@year})" }
}

// A reading that has been divided into words and sentences.
pub data Source { reading: Reading, prose: Prose, sentences: List<Span> }

pub fn Source.new(reading: Reading) -> Source {
  prose = Prose(reading.text)
  Source { reading, sentences: sentences_of(prose), prose }
}

// Widens a span to whole sentences.
pub fn Source.sentences_around(self, span: Span) -> Span {
  touched = @sentences.filter(sentence => sentence.overlaps(span))
  Span { start: touched[0].start, end: touched[touched.size - 1].end }
}

// Some words of a source, which is given by its position in the list of sources.
pub data Passage { source: Int, span: Span }

pub spec fn is_repeated_at(phrase: [Word], words: [Word], start: Int) -> Bool {
  0 <= start
    and start + phrase.size <= words.size
    and every at in 0..phrase.size { phrase[at].key == words[start + at].key }
}

// Where `words` first has the phrase, word for word.
pub fn find_phrase(phrase: [Word], words: [Word]) -> Int? {
  claim match result {
    some(start) => is_repeated_at(phrase, words, start)
    none => every start in 0..=words.size { not is_repeated_at(phrase, words, start) }
  }

  for start in 0..=words.size - phrase.size {
    if repeats(phrase, words, start) { return start }
  }

  none
}

fn repeats(phrase: [Word], words: [Word], start: Int) -> Bool {
  require 0 <= start and start + phrase.size <= words.size
  claim result == is_repeated_at(phrase, words, start)

  for at in 0..phrase.size {
    if phrase[at].key != words[start + at].key { return false }
  }

  true
}
