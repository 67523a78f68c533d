// Who wrote a reading, and where a draft names them.
import ../matching/vocabulary { stands_for_others }
import ../text/abbreviations { is_abbreviation }
import ../text/authors { Author, Authors, authors_of, surnames_in }
import ../text/citations { is_in_parentheses }
import ../text/prose { Prose, Word }
import ../text/span { Span }
import ./sources { Reading, Source }

pub type Byline {
  pub readonly authors: Authors,
  // Any of these gives credit, and so does an organization's short name.
  names: List<Prose>,
  short_name: Prose,
  // Each person's surname, and all else that may stand beside them. An organization has neither.
  surnames: List<Prose>,
  other_words: Prose,
  typed: Prose,
  // What Quote it writes for an organization, or for an author who was saved earlier.
  cited_whole: Prose,
}

// A mention of some authors. Its `core` goes from the first surname to the last, or to "et al.".
pub data Naming { words: Span, core: Span, has_all: Bool }

pub fn Byline.new(reading: Reading) -> Byline {
  is_organization = reading.author_kind == :organization
  authors = if is_organization {
    Authors { named: [Author { surname: reading.author, known_as: whole_names(reading.author) }] }
  } else {
    authors_of(reading.author)
  }

  names = if reading.author_kind == :as_typed {
    surnames_in(reading.author)
  } else {
    authors.named.flat_map(author => author.known_as)
  }

  short_name = Prose(if is_organization { reading.short_name[..] } else { "" })
  people: List<Author> = if is_organization { [] } else { authors.named }
  Byline {
    authors,
    names: names.map(name => Prose(name)),
    short_name,
    surnames: people.map(person => Prose(person.surname)),
    other_words: Prose(people.map(one => "{one.given} {one.initials()} {one.suffix}").join(" ")),
    typed: Prose("{reading.author} {short_name.text}"),
    cited_whole: Prose(if reading.author_kind == :people { "" } else { reading.author[..] }),
  }
}

// A name is still whole if "and" is written for &, or if it has lost its "The".
fn whole_names(name: Str) -> List<Text> {
  bare = name.trim_prefix("The ")
  kept = if bare.has(' ') { bare } else { name }
  var names = List<Text>()
  for spelling in [Text(kept), kept.replace("&", " and "), kept.replace(" and ", " & ")] {
    if not names.has(spelling) { names.push(spelling) }
  }

  names
}

// Each place at which the words `within` name an author. An organization's name may go on past
// them, since a full stop in it can be taken for a sentence's.
pub fn Byline.places(self, draft: Prose, within: Span, except: Span = nowhere) -> List<Span> {
  var places = List<Span>()
  for name in @names {
    places += places_of(name, draft, within).filter(place => has_its_capital(name, draft, place))
  }

  places += places_of(@short_name, draft, within).filter(place => {
    every at, _ in @short_name.words {
      draft.spelling(place.start + at).trim_suffix("'s").trim_suffix("’s")
        == @short_name.spelling(at).trim_suffix("'s").trim_suffix("’s")
    }
  })

  places.filter(place => not place.overlaps(except))
}

const nowhere = Span { start: 0, end: 0 }

pub fn Byline.is_named(self, draft: Prose, within: Span, except: Span = nowhere) -> Bool {
  not @places(draft, within, except: except).is_empty()
}

fn places_of(name: Prose, draft: Prose, within: Span) -> List<Span> {
  size = name.words.size
  if size == 0 or within.size() == 0 { return [] }
  var places = List<Span>()
  for start in max(0, within.start + 1 - size)..min(within.end, draft.words.size + 1 - size) {
    is_there = every at, word in name.words { is_same(draft.words[start + at], word) }
    if is_there { places.push(Span { start, end: start + size }) }
  }

  places
}

fn is_same(ours: Word, theirs: Word) -> Bool {
  ours.name_key().trim_suffix("'s") == theirs.name_key().trim_suffix("'s")
}

// "young people" doesn't credit someone called Young, but "(young, 2020)" does.
fn has_its_capital(name: Prose, draft: Prose, place: Span) -> Bool {
  not name.is_capitalized(0)
    or draft.gap_before(place.start).ends_with("(")
    or any at in place.start..place.end { draft.is_capitalized(at) }
}

// The whole mention that one of the `places` is part of, such as "Jin Lee and Priya Rao".
pub fn Byline.naming(self, draft: Prose, place: Span) -> Naming {
  if @surnames.is_empty() { return Naming { words: place, core: place, has_all: true } }
  var words = place, core = place
  for at in reverse 0..place.start {
    if not joins_names(draft, at + 1) or not @may_name(draft, at) { break }
    if draft.words[at].key != "and" { words.start = at }
    if @is_surname(draft, at) { core.start = at }
  }

  for at in place.end..draft.words.size {
    if not joins_names(draft, at) or not @may_name(draft, at) { break }
    if draft.words[at].key != "and" { words.end = at + 1 }
    if @is_surname(draft, at) or @is_for_others(draft, at) { core.end = at + 1 }
  }

  given = draft.words[core.start..core.end]
  are_given = @surnames.map(name => name.words.all(part => given.any(word => is_same(word, part))))

  // "Unlike Lee, Rao says" isn't a list.
  is_list = given.any(word => word.key == "and") or draft.excerpt(core).has('&')
  has_all = if @is_for_others(draft, core.end - 1) {
    are_given[0]
  } else {
    not are_given.has(false) and not @authors.has_others and (are_given.size == 1 or is_list)
  }

  Naming { words, core, has_all }
}

// All the words that name the authors at one of the `places`. Unlike a naming, it has an "et al."
// however few they are, and an organization's "The".
pub fn Byline.names_around(self, draft: Prose, place: Span) -> Span {
  var words = @naming(draft, place).words
  while words.start < place.start
      and (@is_for_others(draft, words.start) or draft.words[words.start].key == "and") {
    words.start += 1
  }

  for whole in places_of(@cited_whole, draft, place) { words = words.joined(whole) }
  if draft.words[words.end..] is [et, al, ..] and et.key == "et" and al.key == "al" {
    words.end += 2
  }

  // The full stop in "et al.'s" makes a word of the s.
  if draft.words.get(words.end)?.key == "s" and draft.gap_before(words.end) is ".'" | ".’" {
    words.end += 1
  }

  words
}

// The words with which a citation names all the authors, and nobody else, from `start` on.
pub fn Byline.full_naming(self, cited: Prose, start: Int) -> Span? {
  place = try @places(cited, Span { start, end: cited.words.size })
    .min_by(place => { (place.start, -place.end) })

  if places_of(@cited_whole, cited, place).first() is some(whole) { return whole }
  names = @naming(cited, place).words
  if @surnames.is_empty() or @are_just_ours(cited, names) { names } else { none }
}

fn Byline.are_just_ours(self, cited: Prose, names: Span) -> Bool {
  (positions, keys) = (List.filled_by(names.size(), at => names.start + at), @surname_keys())
  given = positions.map(at => Text(cited.words[at].name_key())).filter(key => keys.has(key))
  are_all = if @is_for_others(cited, names.end - 1) {
    given.first() == keys.first()
  } else {
    given.sorted() == keys.sorted() and not @authors.has_others
  }

  // The Jin of "Lee & Jin" is a co-author, even if that's Lee's given name.
  has_list = positions.any(at => cited.words[at].key == "and") or cited.excerpt(names).has('&')
  are_all and (not has_list or keys.size > 1 or @authors.has_others)
}

// The last word of each person's surname.
fn Byline.surname_keys(self) -> List<Text> {
  @surnames.filter_map(name => if name.words is [.., last] { Text(last.name_key()) } else { none })
}

// Two people who share a surname are one author.
pub fn Byline.has_same_surnames(self, other: Byline) -> Bool {
  not @surnames.is_empty()
    and @surname_keys() == other.surname_keys()
    and @authors.has_others == other.authors.has_others
}

pub fn Byline.is_short_name(self, draft: Prose, names: Span) -> Bool {
  places_of(@short_name, draft, names).has(names)
}

// Whether these `names` are more than a lone surname or a short name.
pub fn Byline.is_unmistakable(self, draft: Prose, names: Span) -> Bool {
  if not @surnames.is_empty() { return names.size() > 1 }
  @names.any(name => places_of(name, draft, names).any(place => names.covers(place)))
}

// Whether what comes before a word could be inside a list of names.
fn joins_names(draft: Prose, at: Int) -> Bool {
  gap = draft.gap_before(at)
  not draft.follows_blank_line(at)
    and gap.char_list().all(char => char is ' ' | '\u{a0}' | '\r' | '\n' | ',' | '&' | '.' | '-')
    and (not gap.has('.') or is_abbreviation(draft, at - 1))
}

fn Byline.may_name(self, draft: Prose, at: Int) -> Bool {
  draft.words[at].key == "and"
    or @is_surname(draft, at)
    or has_word(@other_words, draft, at)
    or @is_for_others(draft, at)
}

fn Byline.is_surname(self, draft: Prose, at: Int) -> Bool {
  @surnames.any(name => has_word(name, draft, at))
}

fn Byline.is_for_others(self, draft: Prose, at: Int) -> Bool {
  @authors.are_many() and stands_for_others(draft.words[at].key)
}

fn has_word(name: Prose, draft: Prose, at: Int) -> Bool {
  any part, word in name.words {
    is_same(draft.words[at], word) and (draft.is_capitalized(at) or not name.is_capitalized(part))
  }
}

// Whether a word could be part of the authors' names, however they're written.
pub fn Byline.has_part(self, draft: Prose, at: Int) -> Bool {
  @typed.words.any(word => is_same(draft.words[at], word)) or @may_name(draft, at)
}

// Whether a name is better taken for these authors than for the `other` ones. "Lee and Rao" is for
// their joint reading and not for Lee's own, and "(Lee)" is the other way round. A bare "Lee" may
// be either.
pub fn Byline.outdoes(self, other: Byline, draft: Prose, name: Span) -> Bool {
  ours = @naming(draft, @places(draft, name).first() else return false)
  theirs = other.naming(draft, other.places(draft, name).first() else return false)
  if not ours.has_all or not ours.core.covers(theirs.core) { return false }
  if not theirs.words.covers(ours.core) { return true }
  not theirs.has_all
    and (ours.core.size() > 1
      or draft.gap_before(ours.words.end).ends_with("(")
      or is_in_parentheses(draft, name.start))
}

pub fn Byline.is_outdone(self, draft: Prose, name: Span, sources: [Source]) -> Bool {
  sources.any(source => source.byline.outdoes(self, draft, name))
}
