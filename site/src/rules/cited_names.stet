// Works out where the name in a citation begins, whether or not it's a reading's.
import ../matching/vocabulary { is_grammar }
import ../text/citations { Citation }
import ../text/prose { Prose }
import ../text/span { Span }
import ./sources { Source }

pub fn cited_name(draft: Prose, cited: Citation, sentence: Span, sources: [Source]) -> Span {
  whole_name(draft, without_lead(draft, cited, sources), sentence)
}

pub fn is_known(draft: Prose, name: Span, sources: [Source]) -> Bool {
  sources.any(source => source.byline.is_named(draft, name))
}

// A name is known by its capitals, so it takes in the first words of "Unlike Lee, Smith (2017)".
fn without_lead(draft: Prose, cited: Citation, sources: [Source]) -> Span {
  name = cited.name
  if cited.has_name_inside(draft) { return name }
  var start = name.start
  for at in name.start + 1..name.end {
    rest = Span { start: at, end: name.end }
    is_list = draft.excerpt(rest).contains("and ") or draft.excerpt(rest).has('&')
    follows_lead = draft.gap_before(at).has(',')
        and (not is_list or is_known(draft, Span { start, end: at }, sources))
      or at == start + 1 and is_opener(draft.words[start].key)
    if follows_lead and draft.words[at].key.size > 1 and draft.is_capitalized(at) { start = at }
  }

  Span { start, end: name.end }
}

fn is_opener(key: Str) -> Bool {
  key is "unlike" | "like" | "following" | "compare" | "citing" | "using" | "later" | "today"
    or key is "recently" | "similarly" | "finally" | "indeed" | "likewise" | "meanwhile"
}

// And it leaves out the first words of "Centers for Disease Control" or "van Dijk".
fn whole_name(draft: Prose, name: Span, sentence: Span) -> Span {
  var start = name.start, is_linked = false
  for at in reverse sentence.start..name.start {
    key = draft.words[at].key
    if draft.gap_before(at + 1) != " " { break }
    if key is "of" | "for" | "on" {
      is_linked = true
    } else if key is "van" | "von" | "de" | "der"
        or is_linked and at > sentence.start and draft.is_capitalized(at) and not is_grammar(key) {
      start = at
    } else {
      break
    }
  }

  Span { start, end: name.end }
}
