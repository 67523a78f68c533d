// What the page knows of English: which words only hold a sentence together, and which can stand
// in for each other.
import ../text/prose { Word }
import ../text/stems { Stem, stem_of }

const grammar_words: Set<Text> = set_of_words("""
  a about above across after again against all along also although am among amongst an and another
  any are around as at be because been before being below beneath between both but by can can't
  cannot could despite did didn't do does doesn't don't down during each either even ever every few
  fewer for from furthermore had has have having he hence her here him his how however i if in
  inside instead into is isn't it it's its itself just least less many may me merely might more
  moreover most much must my neither never nevertheless no nor not of off on once one ones only onto
  or other others our out over own per rather several shall she should simply since so some still
  such than that the their them themselves then there therefore these they this those though
  through throughout thus to too toward towards under unless until up upon us very was we were what
  when whenever where whereas whether which while who whom whose why will with within without would
  yet you your
  """)

// Everyone writes these, so sharing one with a source shows nothing.
const stock_phrases_by_first_word: Map<Text, List<List<Text>>> = read_phrases("""
  according to, a great deal of, a large number of, a number of, as a result, as well as,
  at the end of, at the same time, a wide range of, due to, for example, for instance,
  for the first time, in addition, in contrast, in fact, in order to, in other words,
  in recent years, in terms of, in the case of, in the long run, in the united states,
  it is important to note that, it is important to, it should be noted that, more likely to,
  one of the most important, on the other hand, play an important role in,
  plays an important role in, research has shown that, studies have shown that, the fact that
  """)

// Each line of the file is a group of words that can mean the same.
const thesaurus: Str = embed "synonyms.txt"
const senses_by_root: Map<Text, List<Sense>> = read_thesaurus()

type Sense { stem: Stem, meaning: Int }

pub type Role =
  | content      // It carries meaning.
  | grammar      // It gives the sentence its shape.
  | stock        // It's part of a phrase that belongs to nobody.
  | attribution  // It's a name, a year or a page with which a draft gives credit.

// A word as it's compared. Its `meanings` are the lines of the thesaurus that it's on.
pub data Token { key: Text, stem: Stem, role: Role, meanings: List<Int> }

// A word of "et al.", "and colleagues" or "and others", which stands for authors who aren't named.
pub fn stands_for_others(key: Str) -> Bool { key is "et" | "al" | "colleagues" | "others" }

fn set_of_words(text: Str) -> Set<Text> { Set.of(text.words().list().map(word => Text(word))) }

fn read_phrases(text: Str) -> Map<Text, List<List<Text>>> {
  var phrases = Map<Text, List<List<Text>>>()
  for phrase in text.split(',') {
    keys = phrase.words().list().map(word => Text(word))
    phrases.get_or_insert(keys[0], []).push(keys)
  }

  phrases
}

fn read_thesaurus() -> Map<Text, List<Sense>> {
  var senses = Map<Text, List<Sense>>()
  for meaning, line in thesaurus.lines() {
    for word in line.words() {
      stem = stem_of(word)
      senses.get_or_insert(stem.root, []).push(Sense { stem, meaning })
    }
  }

  senses
}

fn meanings_of(stem: Stem) -> List<Int> {
  senses = senses_by_root.get(stem.root) else return []
  senses.filter_map(sense => if sense.stem.matches(stem) { sense.meaning } else { none })
}

pub fn is_grammar(key: Str) -> Bool { grammar_words.has(key) }

pub spec fn is_stock(words: [Word], at: Int) -> Bool {
  any start in 0..min(at + 1, words.size) { has_stock_phrase(words, start, at) }
}

// Whether a stock phrase begins at `start`, and goes on as far as `last`.
spec fn has_stock_phrase(words: [Word], start: Int, last: Int) -> Bool {
  first = words.get(start) else return false
  phrases = stock_phrases_by_first_word.get(first.key) else return false
  any phrase in phrases {
    last < start + phrase.size <= words.size
      and every i, key in phrase { words[start + i].key == key }
  }
}

spec fn are_fair_roles(tokens: [Token], words: [Word]) -> Bool {
  tokens.size == words.size and every at, token in tokens {
    if token.role == :stock {
      is_stock(words, at)
    } else {
      token.role == if is_grammar(words[at].key) { Role.grammar } else { Role.content }
    }
  }
}

pub fn tokens_of(words: [Word]) -> List<Token> {
  // No word is made light of unless one of the lists above says so.
  claim are_fair_roles(result, words)

  var tokens = words.map(token_of)
  for start, word in words {
    invariant are_fair_roles(tokens, words)

    phrases = stock_phrases_by_first_word.get(word.key) else continue
    for phrase in phrases {
      if not begins_with(words[start..], phrase) { continue }
      for at in start..start + phrase.size {
        prove has_stock_phrase(words, start, at)
        tokens[at].role = :stock
      }
    }
  }

  tokens
}

fn token_of(word: Word) -> Token {
  claim result.role == if is_grammar(word.key) { Role.grammar } else { Role.content }

  Token {
    key: word.key,
    stem: word.stem,
    role: if is_grammar(word.key) { :grammar } else { :content },
    meanings: meanings_of(word.stem),
  }
}

fn begins_with(words: [Word], phrase: [Text]) -> Bool {
  claim result == (phrase.size <= words.size and every at, key in phrase { words[at].key == key })

  if words.size < phrase.size { return false }
  for at, key in phrase {
    if words[at].key != key { return false }
  }

  true
}
