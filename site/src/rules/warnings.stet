// A warning, and what it takes for one to be backed by a source's actual words.
import ../matching/alignment { Link }
import ../text/prose { Word }
import ../text/span { Span }
import ./sources { Passage, Source }

pub type Concern = copied | reworded | shape | uncredited | misquoted

// The passage is what the page shows. The links are in the draft's order.
pub data Warning { concern: Concern, passage: Passage, links: List<Link> }

// The passage is in a source that was given, each word that's warned of is tied to a word of that
// passage, and whatever is called word for word really is.
pub spec fn is_backed(warning: Warning, draft: [Word], sources: [Source]) -> Bool {
  if not (0 <= warning.passage.source < sources.size) { return false }
  original = sources[warning.passage.source].prose.words
  shown = warning.passage.span
  0 <= shown.start
    and shown.end <= original.size
    and warning.links.size > 0
    and every link in warning.links {
      0 <= link.draft < draft.size
        and shown.start <= link.source < shown.end
        and if link.likeness is :copied | :same {
          draft[link.draft].key == original[link.source].key
        }
    }
}

pub fn Warning.has_evidence(self, draft: [Word], sources: [Source]) -> Bool {
  claim result == is_backed(self, draft, sources)

  source = sources.get(@passage.source) else return false
  original = source.prose.words
  if @passage.span.start < 0 or @passage.span.end > original.size { return false }
  for link in @links {
    if not (0 <= link.draft < draft.size) or not @passage.span.has(link.source) { return false }
    if link.is_word_for_word() and draft[link.draft].key != original[link.source].key {
      return false
    }
  }

  not @links.is_empty()
}

pub fn Warning.links_in(self, words: Span) -> List<Link> {
  @links.filter(link => words.has(link.draft))
}

pub fn Warning.words_in(self, span: Span) -> Int { @links.count(link => span.has(link.draft)) }
