// Knows which words have a full stop of their own.
import unicode
import ../matching/vocabulary { is_grammar }
import ./prose { Prose }

// Many a short form is a word too, so how far its stop is trusted depends on its kind.
// - `never_ends`: the stop doesn't end a sentence, whatever follows.
// - `before_name`: it doesn't end one if a name follows, as in "Sen. Brown".
// - `before_number`: a number that touches it isn't a footnote, as in "No.10".
// - `is_kept`: it stays inside the marks of a quotation that ends with it.
table Shortening | never_ends: Bool | before_name: Bool | before_number: Bool | is_kept: Bool {
  usual          | true             | false             | true                | true
  courtesy       | true             | true              | true                | true
  office         | false            | true              | false               | false
  numbered       | false            | false             | true                | false
  month          | false            | false             | true                | false
  closing        | false            | false             | false               | true
}

table keys_of(kind: Shortening) -> Str {
  :usual    => "al approx cf ch fig jr p para pp st vol vs"
  :courtesy => "dr mr mrs ms prof"
  :office   => "sen gov rep gen rev"
  :numbered => "no nos figs eq eqs sec ref refs chap vols pg paras ca"
  :month    => "jan feb apr jun jul aug sep sept oct nov dec"
  :closing  => "etc inc ltd sr"
}

const shortenings: Map<Text, Shortening> = read_shortenings()

fn read_shortenings() -> Map<Text, Shortening> {
  var kinds = Map<Text, Shortening>()
  for kind in Shortening.all {
    for key in keys_of(kind).words() { kinds[key] = kind }
  }

  kinds
}

// Whether the sentence goes on past a full stop after this word. A single letter is an initial, or
// the end of something like "e.g.", unless the next word can't be a name, as in "vitamin D. It".
pub fn is_abbreviation(prose: Prose, at: Int) -> Bool {
  key = prose.words[at].key
  if shortenings.get(key)?.never_ends == true or precedes_name(prose, at) { return true }
  if key.size > 1 or key[0].is_digit() { return false }
  next = prose.words[at + 1].key
  prose.gap_before(at) == "." or next.size == 1 or not is_grammar(next)
}

// Whether a full stop that belongs to this word follows it, as in "U.S." or "et al.". The "fig."
// of "a ripe fig." doesn't.
pub fn has_own_stop(prose: Prose, at: Int) -> Bool {
  key = prose.words[at].key
  is_dotted = key.size == 1 and not key[0].is_digit() and at > 0 and prose.gap_before(at) == "."
  is_listed = shortenings.get(key)?.is_kept == true and prose.spelling(at) is not ("fig" | "ms")
  prose.gap_before(at + 1).starts_with(".") and (is_dotted or is_listed or precedes_name(prose, at))
}

// As in "Sen. Brown", but not "a sales rep. Brown" or "Amartya Sen. He".
pub fn precedes_name(prose: Prose, at: Int) -> Bool {
  if shortenings.get(prose.words[at].key)?.before_name != true { return false }
  next = prose.words.get(at + 1)?.key else return false
  is_initial = next.size == 1 and prose.gap_before(at + 2).starts_with(".")
  prose.is_capitalized(at) and (not is_grammar(next) or is_initial or next is "will" | "may")
}

// Whether the full stop between a word and a number is the word's own, as in "p.12". It is in
// "BA.2 spread" too, since no sentence begins there.
pub fn is_shortened_before_number(word: Str, rest: Str) -> Bool {
  key = unicode.lower(word)
  word.char_count() == 1
    or shortenings.get(key)?.before_number == true
    or key != word and rest.trim_start().first_chars(1).char_list().any(unicode.is_lower)
}
