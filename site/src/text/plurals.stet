// Guesses how a noun's plural or singular is spelled. No list of words could have every technical
// term, so this goes by endings. Most wrong guesses aren't words at all, and so do no harm.
import ../matching/vocabulary { is_grammar }

// A singular's ending, its plural's, and the fewest letters that have to come before them.
const endings: List<(Text, Text, Int)> = [
  ("", "s", 2), ("s", "ses", 2), ("x", "xes", 2), ("z", "zes", 2), ("z", "zzes", 2),
  ("ch", "ches", 2), ("sh", "shes", 1), ("o", "oes", 3), ("y", "ies", 2),
  ("lf", "lves", 1), ("eaf", "eaves", 1), ("oaf", "oaves", 1), ("oof", "ooves", 1),
  ("arf", "arves", 2), ("thief", "thieves", 0), ("ife", "ives", 1),
  ("man", "men", 0), ("child", "children", 0), ("person", "people", 0), ("foot", "feet", 0),
  ("tooth", "teeth", 0), ("goose", "geese", 0), ("mouse", "mice", 0), ("louse", "lice", 0),
  ("ox", "oxen", 0),
  ("sis", "ses", 2), ("xis", "xes", 1), ("stis", "stes", 2), ("itis", "itides", 2),
  ("us", "i", 3), ("corpus", "corpora", 0), ("genus", "genera", 0), ("viscus", "viscera", 0),
  ("um", "a", 2), ("ion", "ia", 5), ("enon", "ena", 3), ("aton", "ata", 3), ("zoon", "zoa", 2),
  ("hedron", "hedra", 2), ("taxon", "taxa", 0), ("a", "ae", 3), ("ma", "mata", 3),
  ("ex", "ices", 2), ("ix", "ices", 3), ("nx", "nges", 3), ("eau", "eaux", 2),
]

// `key` is a word in lower case, which may be either the singular or the plural.
pub fn plurals_and_singulars(key: Str) -> List<Text> {
  var guesses = List<Text>()
  for (singular, plural, shortest) in endings {
    for (from, to) in [(singular, plural), (plural, singular)] {
      root = key.strip_suffix(from) else continue
      if root.size >= shortest { guesses.push(root + to) }
    }
  }

  // "its" isn't the plural of "IT", nor "uses" of "US", nor "needless" of "needles".
  guesses.filter(guess => {
    not is_grammar(key) and not is_grammar(guess) and not differ_by_double_s(key, guess)
  })
}

fn differ_by_double_s(one: Str, other: Str) -> Bool {
  one.ends_with("s") and other.ends_with("s") and (one == "{other}s" or other == "{one}s")
}
