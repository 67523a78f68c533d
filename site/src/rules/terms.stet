// Finds the technical terms that a student has listed, which she's free to use as they are.
import ../text/prose { Prose, Word }

pub data Term { words: List<Word> }

pub fn Term.new(text: Str) -> Term { Term { words: Prose(text).words } }

// A term's plural, or any other form of it, is still the term.
pub spec fn is_term_at(term: Term, words: [Word], start: Int) -> Bool {
  0 <= start and start + term.words.size <= words.size and every at in 0..term.words.size {
    term.words[at].key == words[start + at].key
      or term.words[at].stem.matches(words[start + at].stem)
  }
}

pub spec fn is_listed(terms: [Term], words: [Word], at: Int) -> Bool {
  any term in terms {
    any start in 0..=at {
      is_term_at(term, words, start) and at < start + term.words.size
    }
  }
}

// Whether the word at `at` is part of one of the terms.
pub fn is_in_term(terms: [Term], words: [Word], at: Size) -> Bool {
  claim result == is_listed(terms, words, at)

  for term in terms {
    for start in max(0, at + 1 - term.words.size)..=at {
      if occurs(term, words, start) { return true }
    }
  }

  false
}

fn occurs(term: Term, words: [Word], start: Int) -> Bool {
  claim result == is_term_at(term, words, start)

  if start < 0 or start + term.words.size > words.size { return false }
  for at, word in term.words {
    if not word.stem.matches(words[start + at].stem) and word.key != words[start + at].key {
      return false
    }
  }

  true
}
