// A light stemmer for English, which gives "store", "stored" and "storing" the same stem.
// A stem is only ever compared with another, so it needn't be a real word.

// Each group begins with the plain form.
const irregular_forms = """
  analysis analyses, arise arose arisen, become became, begin began begun, break broke broken,
  bring brought, build built, buy bought, catch caught, child children, choose chose chosen,
  come came, crisis crises, criterion criteria, deal dealt, die died dies dying, draw drew drawn,
  drive drove driven, eat ate eaten, fall fell fallen, feed fed, feel felt, fight fought,
  find found, fly flew flown, foot feet, forget forgot forgotten, get got gotten, give gave given,
  go goes going went gone, grow grew grown, hear heard, hide hid hidden, hold held,
  hypothesis hypotheses, keep kept, know knew known, lead led, learn learnt, leave left, lose lost,
  make made, man men, mean meant, meet met, mouse mice, pay paid, person people,
  phenomenon phenomena, rise rose risen, run ran, say said, see saw seen, seek sought, sell sold,
  send sent, show shown, shrink shrank shrunk, sleep slept, speak spoke spoken, spend spent,
  stand stood, take took taken, teach taught, tell told, think thought, tooth teeth,
  understand understood, use used uses using, wake woke woken, win won, woman women,
  write wrote written
  """

const plain_forms: Map<Text, Text> = read_irregular_forms()

// The first ending that fits is replaced, in each of these lists in turn.
const plurals: List<(Text, Text)> = [
  ("ies", "y"), ("ss", "ss"), ("us", "us"), ("is", "is"), ("s", ""),
]

const tenses: List<(Text, Text)> = [("ied", "y"), ("eed", "eed"), ("ed", ""), ("ing", "")]

const derivations: List<(Text, Text)> = [
  ("ically", "ic"), ("ical", "ic"), ("ily", "y"), ("ably", "able"), ("ly", ""), ("ness", ""),
  ("ment", ""), ("ization", "is"), ("isation", "is"), ("ize", "is"), ("iz", "is"), ("tion", "t"),
  ("our", "or"),
]

fn read_irregular_forms() -> Map<Text, Text> {
  var plain = Map<Text, Text>()
  for group in irregular_forms.split(',') {
    forms = group.words().list()
    for form in forms { plain[form] = forms[0] }
  }

  plain
}

// `key` is a word in lower case.
pub fn stem_of(key: Str) -> Text {
  bare = key.trim_suffix("'s")
  var stem: Text = plain_forms.get(bare) else bare
  replace_ending(edit stem, plurals, 3)
  replace_ending(edit stem, tenses, 3)
  replace_ending(edit stem, derivations, 4)

  // An ending drops a silent e, as in "storing", or doubles a letter, as in "stopped".
  if stem.size > 3 and stem.ends_with("e") { stem.truncate(stem.size - 1) }
  if stem.size > 3 and ends_in_double_letter(stem) { stem.truncate(stem.size - 1) }
  stem
}

// Leaves the word alone if it would end up with fewer than `shortest` bytes.
fn replace_ending(edit word: Text, endings: [(Text, Text)], shortest: Int) {
  for (ending, replacement) in endings {
    if word.ends_with(ending) and word.size - ending.size + replacement.size >= shortest {
      word = word.trim_suffix(ending) + replacement
      return
    }
  }
}

fn ends_in_double_letter(word: Str) -> Bool {
  last = word[word.size - 1]
  last is 'a'..='z' and last == word[word.size - 2]
}
