import ../rules/terms { Term, is_in_term }
import ../text/prose { Prose }
import ./vocabulary { tokens_of }

// Each strand as its words, with "~" for a form, "=" for a synonym and "/" for a stand-in.
fn aligned(draft: Str, source: Str) -> List<Text> {
  (ours, theirs) = (tokens_of(Prose(draft).words), tokens_of(Prose(source).words))
  align(ours, theirs, List.filled(ours.size, true)).map(
    strand => strand.links
      .map(link => {
        (one, other) = (ours[link.draft].key, theirs[link.source].key)
        match link.likeness {
          :copied | :same => "{one}"
          :form => "{one}~{other}"
          :synonym => "{one}={other}"
          :stand_in => "{one}/{other}"
        }
      })
      .join(" ")
  )
}

expect aligned("", "Anything") == [] and aligned("Anything", "") == []
expect aligned("Cats purr", "Rivers flood") == []

test "forms, synonyms and stand-ins are told apart" {
  expect aligned("The mind stored odd memories", "The brain stores new memories")
    == ["the mind=brain stored~stores odd/new memories"]
}

test "a word that's added or dropped doesn't break a strand" {
  expect aligned("Corals expel their tiny algae", "Corals often expel their algae")
    == ["corals expel their algae"]
}

test "clauses that were swapped are both found" {
  expect aligned("Corals expel algae when oceans warm", "When seas warm, corals expel algae")
    == ["corals expel algae", "when oceans=seas warm"]
}

type Sample = the | of | brain | mind | stores | stored | cat

test "no word is linked twice, and only free words are linked" (
  draft: List<(Sample, Bool)>,
  source: List<Sample>,
) {
  ours = tokens_of(Prose(draft.map(word => word.0.name).join(" ")).words)
  theirs = tokens_of(Prose(source.map(word => word.name).join(" ")).words)
  links = align(ours, theirs, draft.map(word => word.1)).flat_map(strand => strand.links)
  expect links.all(link => draft[link.draft].1)
  expect Set.of(links.map(link => link.draft)).size == links.size
  expect Set.of(links.map(link => link.source)).size == links.size
}

fn token(word: Str) -> Token { tokens_of(Prose(word).words)[0] }

// Each list has the forms of one word. They match one another, as terms too, and no other list's.
fn expect_separate_words(words: [List<Text>]) {
  all = words.flatten()
  for forms in words {
    for one in forms {
      for other in all {
        is_form = likeness(token(one), token(other)) is some(:same | :form)
        is_term = is_in_term([Term(one)], Prose(other).words, 0)
        expect (one, other, is_form, is_term) == (one, other, forms.has(other), forms.has(other))
      }
    }
  }
}

test "any short word and that word with an e are different words, in all their forms" {
  last = each("b", "d", "g", "l", "m", "n", "p", "r", "t")
  word = "{each("c", "n", "pl", "st", "scr")}{each("a", "i", "o", "u")}{last}"
  if word == "cam" { return }  // "came" is a form of "come", and has no forms of its own.
  expect_separate_words([
    [word, "{word}s", "{word}'s", "{word}{last}ed", "{word}{last}ing"],
    ["{word}e", "{word}es", "{word}e's", "{word}ed", "{word}ing"],
  ])
}

test "a final e also tells apart short words that never double a letter" {
  word = each("past", "suit", "sing", "lung", "bath", "aid", "quit", "cast")
  expect_separate_words([[word, "{word}s"], ["{word}e", "{word}es"]])
}

test "a short word doesn't get the synonyms of that word with an e" {
  word = each("not", "stat", "rat", "sit", "scar", "rag", "cur", "grad", "plan", "her", "cut")
  expect not token(word).meanings.any(meaning => token("{word}e").meanings.has(meaning))
}
