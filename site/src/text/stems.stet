// A light stemmer for English, which gives "store", "stored" and "storing" stems that match.
// A stem is only ever compared with another, so it needn't be a real word.

// "car" and "care" have one root, so a short word also says whether its plain form ends in e.
// That's none for a longer word, and where the spelling doesn't show it, as in "pasted".
pub data Stem { root: Text, has_final_e: Bool? }

pub fn Stem.matches(self, other: Stem) -> Bool {
  @root == other.root
    and (@has_final_e is none or other.has_final_e is none or @has_final_e == other.has_final_e)
}

// Each group begins with the plain form.
const irregular_forms = """
  analysis analyses, arise arose arisen, become became, begin began begun, break broke broken,
  bring brought, build built, buy bought, catch caught, child children, choose chose chosen,
  come came, crisis crises, criterion criteria, deal dealt, die died dies dying, draw drew drawn,
  drive drove driven, eat ate eaten, fall fell fallen, feed fed, feel felt, fight fought,
  find found, fly flew flown, foot feet, forget forgot forgotten, get got gotten, give gave given,
  go goes going went gone, grow grew grown, hear heard, hide hid hidden, hold held,
  hypothesis hypotheses, keep kept, know knew known, lead led, learn learnt, leave left, lose lost,
  make made, man men, mean meant, meet met, mouse mice, pay paid, person people,
  phenomenon phenomena, rise rose risen, run ran, say said, see saw seen, seek sought, sell sold,
  send sent, show shown, shrink shrank shrunk, sleep slept, speak spoke spoken, spend spent,
  stand stood, take took taken, teach taught, tell told, think thought, tooth teeth,
  understand understood, use used uses using, wake woke woken, win won, woman women,
  write wrote written
  """

const latin_and_greek_plurals = """
  appendix appendices, bacterium bacteria, corpus corpora, cortex cortices, curriculum curricula,
  fungus fungi, genus genera, index indices, locus loci, matrix matrices,
  mitochondrion mitochondria, nucleus nuclei, radius radii, spectrum spectra, stimulus stimuli,
  stratum strata, thesis theses, vertex vertices
  """

// These only look like plurals.
const singulars_in_s: List<Text> = ["alias", "atlas", "bias", "canvas", "lens", "pancreas"]

const plain_forms: Map<Text, Text> = read_irregular_forms()

// The first ending that fits is replaced, in each of these lists in turn.
const plurals: List<(Text, Text)> = [
  ("ies", "y"), ("ss", "ss"), ("us", "us"), ("is", "is"), ("s", ""),
]

const tenses: List<(Text, Text)> = [("ied", "y"), ("eed", "eed"), ("ed", ""), ("ing", "")]

const derivations: List<(Text, Text)> = [
  ("ically", "ic"), ("ical", "ic"), ("ily", "y"), ("ably", "able"), ("ly", ""), ("ness", ""),
  ("ment", ""), ("ization", "is"), ("isation", "is"), ("ize", "is"), ("iz", "is"), ("tion", "t"),
  ("our", "or"),
]

const consonants = ascii_set("bcdfghjklmnpqrstvwxz")

// After one vowel, these are doubled in "planned" and "hopping", and not in "planed" and "hoping".
const doubling_consonants = ascii_set("bdfgklmnprtvz")

// The e of these may be the word's, as in "cases", or the plural's, as in "gases".
const unclear_plurals: List<Text> = ["ses", "xes", "zes", "ches", "shes", "oes"]

fn read_irregular_forms() -> Map<Text, Text> {
  var plain = Map<Text, Text>()
  for group in "{irregular_forms}, {latin_and_greek_plurals}".split(',') {
    forms = group.words().list()
    for form in forms { plain[form] = forms[0] }
  }

  plain
}

// `key` is a word in lower case.
pub fn stem_of(key: Str) -> Stem {
  bare = key.trim_suffix("'s")
  word: Text = plain_forms.get(bare) else bare
  var root = word
  if not singulars_in_s.has(word) { replace_ending(edit root, plurals, 3) }
  replace_ending(edit root, tenses, 3)
  replace_ending(edit root, derivations, 4)
  has_final_e = final_e_of(word, root)

  // An ending drops a silent e, as in "storing", or doubles a letter, as in "stopped".
  if root.size > 3 and root.ends_with("e") { root.truncate(root.size - 1) }
  if root.size > 3 and ends_in_double_letter(root) { root.truncate(root.size - 1) }

  // "diagnosis" gets the root of "diagnoses". A shorter one would take "basis" for "bass".
  if root.size > 6 and root.ends_with("sis") { root.truncate(root.size - 2) }
  Stem { root, has_final_e }
}

// `base` is what's left of the word without its endings. It's short if it has one run of vowels.
fn final_e_of(word: Str, base: Str) -> Bool? {
  vowels = base.trim_suffix("e").trim_chars(consonants)
  if vowels.bytes.any(byte => consonants.has(byte)) { return none }
  if unclear_plurals.any(plural => word.ends_with(plural)) { return none }
  if base.ends_with("e") { return true }

  ending = word.trim_prefix(base)
  if ending is "" | "s" or ends_in_double_letter(base) { return false }
  would_double = vowels.size == 1
    and vowels[0] == base[base.size - 2]
    and doubling_consonants.has(base[base.size - 1])
  if would_double and ending is "ed" | "ing" | "ings" { true } else { none }
}

// Leaves the word alone if it would end up with fewer than `shortest` bytes.
fn replace_ending(edit word: Text, endings: [(Text, Text)], shortest: Int) {
  for (ending, replacement) in endings {
    if word.ends_with(ending) and word.size - ending.size + replacement.size >= shortest {
      word = word.trim_suffix(ending) + replacement
      return
    }
  }
}

fn ends_in_double_letter(word: Str) -> Bool {
  last = word[word.size - 1]
  last is 'a'..='z' and last == word[word.size - 2]
}
