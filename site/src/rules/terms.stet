// Finds the technical terms that a student has listed, which she's free to use as they are.
import unicode
import ../text/debris { debris_in }
import ../text/plain_text { may_join_words }
import ../text/plurals { plurals_and_singulars }
import ../text/prose { Prose, Word }
import ../text/scraps { bytes_of }

// Each part of a term doubles the ways to hyphenate it.
const most_hyphenated_parts = 5

pub data Term { words: List<TermWord> }

// `other_number` has the ways in which the word's plural, or its singular, might be spelled.
pub data TermWord { listed: Word, other_number: List<Text> }

pub fn Term.new(text: Str) -> Term {
  claim result.words.map(word => word.listed) == Prose(text).words

  Term {
    words: Prose(text).words.map(word => {
      spellings = plurals_and_singulars(word.key)
      TermWord { listed: word, other_number: spellings + spellings.map(bare => "{bare}'s") }
    }),
  }
}

// Each listed term as it was typed, and then with its hyphens put in or left out. Most of those
// aren't among the `words`, and would only slow down every later search.
pub fn terms_of(listed: [Text], words: [Word]) -> List<Term> {
  claim every at in 0..words.size {
    if is_spelled_out(listed, words, at) { is_listed(result, words, at) }
  }

  respelled = listed.flat_map(text => respellings(text)).map(text => Term(text))
  listed.map(text => Term(text))
    + respelled.filter(term => any start in 0..words.size { occurs(term, words, start) })
}

// The number in "calix[4]arene" is passed over if a reading has it, as a footnote's would be.
fn respellings(text: Str) -> List<Text> {
  var spellings = hyphenations(text)
  debris = debris_in(text)
  if not debris.is_empty() {
    spellings.push(Prose(text, debris: bytes_of(debris)).words.map(word => word.key).join(" "))
  }

  spellings
}

fn hyphenations(text: Str) -> List<Text> {
  parts = Prose(unicode.split_where(text, may_join_words).join(" ")).words.map(word => word.key)

  // "A-level" isn't "a level".
  if not (2 <= parts.size <= most_hyphenated_parts) or parts[0] == "a" { return [] }
  var spellings: List<Text> = [parts[0]]
  for part in parts[1..] {
    spellings = spellings.map(start => "{start} {part}") + spellings.map(start => "{start}-{part}")
  }

  spellings
}

// A term's plural, or any other form of it, is still the term.
pub spec fn is_term_at(term: Term, words: [Word], start: Int) -> Bool {
  0 <= start and start + term.words.size <= words.size and every at in 0..term.words.size {
    term.words[at].listed.key == words[start + at].key
      or term.words[at].listed.stem.matches(words[start + at].stem)
      or term.words[at].other_number.has(words[start + at].key)
  }
}

pub spec fn is_listed(terms: [Term], words: [Word], at: Int) -> Bool {
  any term in terms {
    any start in 0..=at {
      is_term_at(term, words, start) and at < start + term.words.size
    }
  }
}

// The plainest case, which rests on no idea of a word's forms: a term is there just as it was
// typed.
pub spec fn is_spelled_out(listed: [Text], words: [Word], at: Int) -> Bool {
  any text in listed {
    any start in 0..=at {
      has_keys_at(Prose(text).words, words, start) and at < start + Prose(text).words.size
    }
  }
}

spec fn has_keys_at(typed: [Word], words: [Word], start: Int) -> Bool {
  0 <= start
    and start + typed.size <= words.size
    and every at, word in typed { word.key == words[start + at].key }
}

// Whether the word at `at` is part of one of the terms.
pub fn is_in_term(terms: [Term], words: [Word], at: Size) -> Bool {
  claim result == is_listed(terms, words, at)

  for term in terms {
    for start in max(0, at + 1 - term.words.size)..=at {
      if occurs(term, words, start) { return true }
    }
  }

  false
}

fn occurs(term: Term, words: [Word], start: Int) -> Bool {
  claim result == is_term_at(term, words, start)

  if start < 0 or start + term.words.size > words.size { return false }
  for at, word in term.words {
    if not word.covers(words[start + at]) { return false }
  }

  true
}

fn TermWord.covers(self, word: Word) -> Bool {
  @listed.stem.matches(word.stem) or @listed.key == word.key or @other_number.has(word.key)
}
