// Reads the people in an author's field, such as "Jin Lee and Priya Rao" or "Lee, J., & Rao, P.".
import unicode
import ../matching/vocabulary { stands_for_others }
import ./citations { is_year }
import ./numerals { without_raised_end }
import ./plain_text { is_plain_hyphen }
import ./prose { Prose }

// Each part is as it was typed. Any of the words in `known_as` gives credit.
pub data Author { surname: Text, given: Text = "", suffix: Text = "", known_as: List<Text> }

// `has_others` stands for "et al.".
pub data Authors { named: List<Author>, has_others: Bool = false }

pub fn Authors.are_many(self) -> Bool { @has_others or @named.size >= 3 }

// The words between two dividers. Only a piece that `follows_comma` can be part of the name before.
type NamePiece { words: List<Text> = [], suffix: Text = "", follows_comma: Bool = false }

// There's always at least one.
pub fn authors_of(typed: Str) -> Authors {
  var named = List<Author>(), has_others = false
  for part in typed.split(';') {
    (pieces, ends_with_others) = name_pieces_of(part, is_one_name: typed.has(';'))
    has_others = has_others or ends_with_others
    named += if typed.has(';') { one_author(pieces) } else { several_authors(pieces) }
  }

  if named.is_empty() {
    named.push(Author { surname: typed, known_as: surnames_in(typed) })
  }

  Authors { named, has_others }
}

// Also says whether there was an "et al.". That leaves an empty piece if a divider came before it.
fn name_pieces_of(text: Str, is_one_name: Bool) -> (List<NamePiece>, Bool) {
  spaced = text.replace(",", " , ").replace("&", " & ").replace("et.al", "et al")
  var pieces: List<NamePiece> = [NamePiece {}], has_others = false
  for word in unicode.words(spaced) {
    key = joined_key(word)
    if word == "," or not is_one_name and (word == "&" or key == "and") {
      if pieces.last()?.words == [] and pieces.size > 1 { _ = pieces.pop() }
      pieces.push(NamePiece { follows_comma: word == "," })
      continue
    }

    named = pieces.find_last_where(piece => not piece.words.is_empty())
    if is_suffix(word) and named is some(at) {
      pieces[at].suffix = word
    } else if stands_for_others(key) and key != "al" and not is_initials(word) {
      // Without its "et", Al is a given name.
      has_others = true
    } else if not has_others and not is_aside(word) {
      pieces[pieces.size - 1].words.push(word)
    }
  }

  if pieces.last()?.words == [] and not has_others { _ = pieces.pop() }
  (pieces, has_others)
}

// "J.R." and "SR" are initials.
fn is_suffix(word: Str) -> Bool {
  word.trim_suffix(".") is "Jr" | "jr" | "Sr" | "sr" | "II" | "III" | "IV"
}

// A title, a year or "(Ed.)" is no part of a name. But "Ed" is, and so are initials such as "M.S.".
fn is_aside(word: Str) -> Bool {
  key = joined_key(word)
  if word is "Ed" | "Md" or key != "" and word != "MD" and is_initials(word) { return false }
  key is "" | "and" | "ed" | "eds" or is_year(key) or is_honorific(key)
}

fn is_honorific(key: Str) -> Bool { key is "dr" | "prof" | "mr" | "mrs" | "ms" | "phd" | "md" }

fn joined_key(word: Str) -> Text { Prose(word).words.map(part => part.key).join("") }

fn one_author(pieces: [NamePiece]) -> List<Author> {
  filled = pieces.filter(piece => not piece.words.is_empty())
  if filled.is_empty() { [] } else { [author_of(filled)] }
}

fn several_authors(pieces: [NamePiece]) -> List<Author> {
  if pieces is [first, second]
      and second.follows_comma
      and (first.words.size == 1 or second.words.size == 1) {
    return one_author(pieces)
  }

  var names = List<List<NamePiece>>()
  for piece in pieces {
    if piece.words.is_empty() { continue }
    if piece.follows_comma and not names.is_empty() and piece.words.all(word => is_initials(word)) {
      names[names.size - 1].push(piece)
    } else {
      names.push([piece])
    }
  }

  names.map(name => author_of(name))
}

// As in "J", "J.-P." or "JK". Three capitals with a vowel are likelier to be "LEE" or "WHO".
pub fn is_initials(word: Str) -> Bool {
  parts = unicode.split_where(word, char => char == '.' or is_plain_hyphen(char))
  parts.all(part => unicode.grapheme_count(part) <= 1)
    or word.char_list().all(unicode.is_upper)
      and (word.char_count() == 2
        or word.char_count() == 3 and word.bytes.find_in(ascii_set("AEIOU")) is none)
}

// The `pieces` are one name's, with commas between them.
fn author_of(pieces: [NamePiece]) -> Author {
  name = pieces[0].words.join(" ")
  suffix = pieces.map(piece => piece.suffix).last_where(word => not word.is_empty()) else ""
  known_as = surnames_in(name)
  if pieces.size > 1 {
    given = pieces[1..].flat_map(piece => piece.words).join(" ")
    return Author { surname: name, given, suffix, known_as }
  }

  prose = Prose(name)
  found = surnames(prose)
  at = found.last_where(word => not is_initials(prose.spelling(word))) else found[found.size - 1]
  around = "{name[..prose.words[at].start]} {name[prose.words[at].end..]}"
  given = unicode.words(around).filter(word => not joined_key(word).is_empty()).join(" ")
  Author { surname: without_raised_end(prose.spelling(at)), given, suffix, known_as }
}

pub fn surnames_in(text: Str) -> List<Text> {
  names = Prose(text)
  surnames(names).map(at => Text(names.spelling(at)))
}

// The last word of each name in "Dr. Amara N. Okafor Jr. & Lee, J. et al.", leaving out initials.
fn surnames(names: Prose) -> List<Int> {
  var found = List<Int>(), is_in_name = false
  for at, word in names.words {
    follows_initial = at > 0 and names.words[at - 1].key.size == 1
    gap = names.gap_before(at)
    if word.key == "and" or not (gap.is_blank() or follows_initial and gap.trim() == ".") {
      is_in_name = false
    }

    if word.key.size == 1 or is_beside_name(word.key) { continue }

    // Either word may be the surname in "Lee JK" and "Wei LI".
    is_unclear = word.key.size <= 3 and names.spelling(at) == word.key.upper_ascii()
    if is_in_name and not is_unclear { _ = found.pop() }
    found.push(at)
    is_in_name = true
  }

  // An author such as "X" has nothing but an initial to go by.
  if found.is_empty() and not names.words.is_empty() { found.push(names.words.size - 1) }
  found
}

fn is_beside_name(key: Str) -> Bool {
  is_year(key)
    or is_honorific(key)
    or stands_for_others(key)
    or key is "and" | "ed" | "eds" | "jr" | "sr" | "ii" | "iii" | "iv"
}

// As in "J.-P. K.". A word such as "van" is kept whole, if the surname has a capital.
pub fn Author.initials(self) -> Text {
  has_capital = @surname.char_list().any(unicode.is_upper)
  unicode.words(@given.replace(".", ". ").replace(". -", ".-"))
    .map(word => {
      if has_capital and word.char_list().all(unicode.is_lower) { return Text(word) }
      if word.char_list().all(unicode.is_upper) and is_initials(word) {
        return word.char_list().map(letter => "{letter}.").join(" ")
      }

      unicode.split_where(word, is_plain_hyphen)
        .map(part => unicode.split_prefix_where(part, char => not unicode.is_letter(char)).1)
        .filter(part => not part.is_empty())
        .map(part => "{unicode.first_graphemes(part, 1)}.")
        .join("-")
    })
    .filter(initial => not initial.is_empty())
    .join(" ")
}
