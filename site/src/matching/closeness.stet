// Decides whether a sentence follows another too closely, or only shares its subject.
import ./alignment { Link, Strand, align }
import ./vocabulary { Token }

pub type Kind =
  | copied    // Most of what matches is word for word.
  | reworded  // The source's phrases are still there, with words swapped or moved.
  | shape     // New words have been put into the source's frame.

// The links are in the draft's order.
pub data Closeness { kind: Kind, links: List<Link> }

// A run is copied at this weight, where a content word weighs 2 and a grammar word 1. So
// "the effects of the war" is too common to count, and "fragile traces of the day" isn't.
pub const least_run_weight = 8

pub type Weight = Int where 0 <= it <= 2

// A rewording keeps at least this many content words in their phrases, and this share of the
// shorter sentence's content words in all.
const least_kept_in_phrases = 4
const least_percent_kept = 55

// One clause is enough, however long its sentence, if it has this many words in the source's order.
const least_clause_size = 7

// A borrowed shape keeps this many grammar words in order, and covers this share of the shorter
// sentence. Some of them have to be less usual than those that every sentence has.
const least_frame_words = 5
const least_unusual_frame_words = 2
const least_percent_framed = 70
const usual_words: List<Text> = ["a", "an", "and", "in", "is", "of", "the", "to", "was"]

// Returns none if the sentence isn't too close. Only its `free` words are compared.
pub fn compare(draft: [Token], source: [Token], free: [Bool]) -> Closeness? {
  var strands = align(draft, source, free)
  for edit strand in strands { mark_copied_runs(edit strand.links, draft, source) }

  own = free_tokens(draft, free)
  shorter = min(own.size, source.size)
  is_wholly_close = keeps_content(strands, draft, min(content_size(own), content_size(source)))
  strands.retain(strand => {
    has_copied_run(strand)
      or is_reworded_clause(strand, draft)
      or is_frame(strand, draft, shorter)
      or is_wholly_close and kept_content(strand, draft) > 0
  })

  if strands.is_empty() { return none }

  links = strands.flat_map(strand => strand.links).sorted_by(link => link.draft)
  is_mostly_copied = links.count(link => link.likeness == :copied) * 4 >= links.size * 3
  is_reworded = is_wholly_close or strands.any(strand => is_reworded_clause(strand, draft))
  has_frame = strands.any(strand => is_frame(strand, draft, shorter))
  Closeness { kind: kind_of(is_mostly_copied, is_reworded, has_frame), links }
}

pub fn free_tokens(draft: [Token], free: [Bool]) -> List<Token> {
  var tokens = List<Token>()
  for at, token in draft {
    if free[at] and token.role != :attribution { tokens.push(token) }
  }

  tokens
}

table kind_of(is_mostly_copied: Bool, is_reworded: Bool, has_frame: Bool) -> Kind {
  false | true  | _    => :reworded
  false | false | true => :shape
  _     | _     | _    => :copied
}

// For choosing the closest of several originals.
pub fn Closeness.strength(self) -> Int {
  @links.sum(link => match link.likeness {
    :copied => 4
    :same | :form => 3
    :synonym => 2
    :stand_in => 1
  })
}

fn mark_copied_runs(edit links: List<Link>, draft: [Token], source: [Token]) {
  var start = 0
  for end in 1..=links.size {
    if end < links.size and continues_run(links[end - 1], links[end], draft, source) { continue }
    if links[start..end].sum(link => weight(draft[link.draft])) >= least_run_weight {
      for at in start..end { links[at].likeness = :copied }
    }

    start = end
  }
}

// A citation doesn't end a run, whether the source has all of it there, some or none.
fn continues_run(last: Link, next: Link, draft: [Token], source: [Token]) -> Bool {
  between = draft[last.draft + 1..next.draft]
  last.likeness == :same
    and next.likeness == :same
    and between.all(token => token.role == :attribution)
    and source[last.source + 1..next.source].all(
      theirs => between.any(ours => ours.key == theirs.key)
    )
}

pub fn weight(token: Token) -> Weight {
  match token.role {
    :content => 2
    :grammar => 1
    :stock | :attribution => 0
  }
}

fn has_copied_run(strand: Strand) -> Bool { strand.links.any(link => link.likeness == :copied) }

fn content_size(tokens: [Token]) -> Int { tokens.count(token => token.role == :content) }

fn kept_content(strand: Strand, draft: [Token]) -> Int {
  strand.links.count(link => draft[link.draft].role == :content and link.likeness != :stand_in)
}

// Two sentences on one subject share words too, but scattered, and not in phrases.
fn keeps_content(strands: [Strand], draft: [Token], possible: Int) -> Bool {
  kept = strands.map(strand => kept_content(strand, draft))
  in_phrases = kept.filter(count => count > 1).sum()
  in_phrases >= least_kept_in_phrases and kept.sum() * 100 >= possible * least_percent_kept
}

fn is_reworded_clause(strand: Strand, draft: [Token]) -> Bool {
  strand.links.size >= least_clause_size and kept_content(strand, draft) >= least_kept_in_phrases
}

fn is_frame(strand: Strand, draft: [Token], shorter: Int) -> Bool {
  frame = strand.links
    .filter(link => draft[link.draft].role == :grammar and link.is_word_for_word())
    .map(link => draft[link.draft].key)
  frame.size >= least_frame_words
    and frame.count(key => not usual_words.has(key)) >= least_unusual_frame_words
    and strand.links.size * 100 >= shorter * least_percent_framed
}
