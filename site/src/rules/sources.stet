// The readings that a student has given, and the search for exact words in them.
import json { Json }
import ../text/debris { debris_in }
import ../text/numerals { are_set_alike }
import ../text/prose { Prose, Word }
import ../text/scraps { bytes_of }
import ../text/sentences { sentences_of }
import ../text/span { Span }
import ./bylines { Byline }
import ./titles { Phrase }

// A reading that was saved before authors were read has its own written `as_typed`.
pub type AuthorKind = as_typed | people | organization
pub AuthorKind is Json

pub data Reading {
  key id: Int,
  author: Text,
  author_kind: AuthorKind = :as_typed,
  short_name: Text = "",
  year: Text = "",
  title: Text = "",
  published_in: Text = "",
  text: Text,
}

pub Reading is Json

// As in "Okafor (2021)".
pub fn Reading.name(self) -> Text {
  if @year.is_empty() { @author } else { "{@author} ({@year})" }
}

// A reading that has been divided into words and sentences.
pub type Source {
  pub readonly reading: Reading,
  pub readonly byline: Byline,
  pub readonly title: Phrase,
  pub readonly prose: Prose,
  pub readonly sentences: List<Span>,
  scrap_keys: Set<Text>,
}
  claim every sentence in @sentences { 0 <= sentence.start and sentence.end <= @prose.words.size }

pub fn Source.new(reading: Reading) -> Source {
  debris = debris_in(reading.text)
  prose = Prose(reading.text, debris: bytes_of(debris))
  scrap_keys = Set.of(debris.map(scrap => prose.key_of_scrap(scrap)))
  Source {
    reading,
    byline: Byline(reading),
    title: Phrase(reading.title),
    sentences: sentences_of(prose, layout: :pasted),
    prose,
    scrap_keys,
  }
}

// The bytes of the readings' debris that a draft has kept. Whatever else looks like it is her own.
pub fn kept_debris(draft: Str, sources: [Source]) -> Set<Int> {
  claim if every source in sources { source.scrap_keys.is_empty() } { result.is_empty() }

  if sources.all(source => source.scrap_keys.is_empty()) { return Set() }
  possible = debris_in(draft, is_draft: true)
  if possible.is_empty() { return Set() }
  prose = Prose(draft, debris: bytes_of(possible))
  bytes_of(possible.filter(scrap => {
    key = prose.key_of_scrap(scrap)
    sources.any(source => source.scrap_keys.has(key))
  }))
}

// Widens a span to whole sentences.
pub fn Source.sentences_around(self, span: Span) -> Span {
  claim result.covers(span)
  claim result.start >= min(span.start, 0) and result.end <= max(span.end, @prose.words.size)

  var around = span
  for sentence in @sentences {
    if sentence.overlaps(span) { around = around.joined(sentence) }
  }

  around
}

// Some words of a source, which is given by its position in the list of sources.
pub data Passage { source: Int, span: Span }

// Whether `original` has the draft's `phrase` word for word, beginning at `start`.
pub spec fn is_repeated_at(draft: [Word], phrase: Span, original: [Word], start: Int) -> Bool {
  0 <= phrase.start <= phrase.end <= draft.size
    and 0 <= start
    and start + (phrase.end - phrase.start) <= original.size
    and every at in phrase.start..phrase.end {
      draft[at].key == original[start + (at - phrase.start)].key
    }
}

// Whether it has the phrase's signs too.
pub spec fn is_exact_at(draft: [Word], phrase: Span, original: [Word], start: Int) -> Bool {
  is_repeated_at(draft, phrase, original, start) and has_signs_at(draft, phrase, original, start)
}

// A comparison at either end may be left out, but not changed.
spec fn has_signs_at(draft: [Word], phrase: Span, original: [Word], start: Int) -> Bool {
  opaque
  every at in phrase.start..phrase.end {
    (ours, theirs) = (draft[at].signs, original[start + (at - phrase.start)].signs)
    ours.prefix == theirs.prefix
      and ours.suffix == theirs.suffix
      and are_set_alike(ours.settings, theirs.settings)
      and (at == phrase.start or ours.before == theirs.before)
      and (at > phrase.start or theirs.before.ends_with(ours.lead))
      and (at < phrase.end - 1 or theirs.after.starts_with(ours.trail))
  }
}

// Whether it has each of the `parts` at its place in `starts`, and each after the one before.
pub spec fn are_repeated_at(draft: [Word], parts: [Span], original: [Word], starts: [Int]) -> Bool {
  starts.size == parts.size and every i, part in parts {
    is_exact_at(draft, part, original, starts[i])
      and (i == 0 or starts[i - 1] + (parts[i - 1].end - parts[i - 1].start) <= starts[i])
  }
}

// Where `original` has these parts of the draft, word for word and in their order. Taking the
// first place for each leaves the most room for the rest.
pub fn find_parts(draft: [Word], parts: [Span], original: [Word]) -> List<Int>? {
  claim match result {
    some(starts) => are_repeated_at(draft, parts, original, starts)
    none => every starts: List<Int> { not are_repeated_at(draft, parts, original, starts) }
  }

  var found = List<Int>(), from = 0
  for done, part in parts {
    invariant are_repeated_at(draft, parts[..done], original, found)
    invariant every starts: List<Int> {
      if done < parts.size and are_repeated_at(draft, parts, original, starts) {
        from <= starts[done]
      }
    }

    start = try find_phrase(draft, part, original, from)
    found.push(start)
    from = start + part.size()
  }

  found
}

fn find_phrase(draft: [Word], phrase: Span, original: [Word], from: Int) -> Int? {
  require 0 <= phrase.start <= phrase.end <= draft.size and from >= 0
  claim if result is some(start) {
    start >= from and is_exact_at(draft, phrase, original, start)
  }

  claim every start in from..(result else original.size + 1) {
    not is_exact_at(draft, phrase, original, start)
  }

  for start in from..=original.size - phrase.size() {
    if repeats(draft, phrase, original, start) and keeps_signs(draft, phrase, original, start) {
      return start
    }
  }

  none
}

// Whether the sources have these words, but nowhere with the draft's signs.
pub fn has_wrong_signs(draft: [Word], phrase: Span, sources: [Source]) -> Bool {
  var is_repeated = false
  for source in sources {
    original = source.prose.words
    for start in 0..=original.size - phrase.size() {
      if not repeats(draft, phrase, original, start) { continue }
      if keeps_signs(draft, phrase, original, start) { return false }
      is_repeated = true
    }
  }

  is_repeated
}

fn keeps_signs(draft: [Word], phrase: Span, original: [Word], start: Int) -> Bool {
  require 0 <= phrase.start <= phrase.end <= draft.size
  require 0 <= start and start + (phrase.end - phrase.start) <= original.size
  claim result == has_signs_at(draft, phrase, original, start)

  shift = start - phrase.start
  for at in phrase.start..phrase.end {
    (ours, theirs) = (draft[at].signs, original[at + shift].signs)
    if ours.prefix != theirs.prefix or ours.suffix != theirs.suffix { return false }
    if not are_set_alike(ours.settings, theirs.settings) { return false }
    if at == phrase.start and not theirs.before.ends_with(ours.lead) { return false }
    if at > phrase.start and ours.before != theirs.before { return false }
    if at == phrase.end - 1 and not theirs.after.starts_with(ours.trail) { return false }
  }

  true
}

fn repeats(draft: [Word], phrase: Span, original: [Word], start: Int) -> Bool {
  require 0 <= phrase.start <= phrase.end <= draft.size
  require 0 <= start and start + (phrase.end - phrase.start) <= original.size
  claim result == is_repeated_at(draft, phrase, original, start)

  shift = start - phrase.start
  for at in phrase.start..phrase.end {
    if draft[at].key != original[at + shift].key { return false }
  }

  true
}
