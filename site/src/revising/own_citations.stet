// Finds the citations of her readings that a draft has in parentheses, and that are hers to change.
import unicode
import ../matching/vocabulary { stands_for_others }
import ../rules/asides { may_be_readings_aside }
import ../rules/full_citations { FullCitation, read_full, words_of_signal }
import ../rules/sources { Source }
import ../rules/styles { Style }
import ../text/citations { is_page_label, is_page_number, is_year }
import ../text/links { split_at_link }
import ../text/own_list { body_of }
import ../text/parentheses { parentheses_in }
import ../text/prose { Prose }
import ../text/quote_marks { marked_spans }
import ../text/span { Span }

// `start` and `end` count bytes, and have all that's between its brackets or semicolons.
pub data OwnCitation { start: Int, end: Int, cited: FullCitation }

pub spec fn is_read_from(own: OwnCitation, text: Str, sources: [Source], style: Style) -> Bool {
  text.slice(own.start, own.end) is some(was) and read_full(was, sources, style) == own.cited
}

// They're in order, and none overlaps another.
pub fn own_citations(draft: Prose, sources: [Source], style: Style) -> List<OwnCitation> {
  claim every own in result { is_read_from(own, draft.text, sources, style) }

  (body, marked) = (body_of(draft), marked_spans(draft))
  var found = List<OwnCitation>()
  for (start, end) in parentheses_in(draft.text) {
    words = words_between(draft, start, end)
    if words.end > body.end or start < (found.last()?.end else 0) { continue }
    if is_in_link(draft.text, start) or may_be_readings_aside(draft, words, marked, sources) {
      continue
    }

    found += citations_between(draft.text, start, end, sources, style).filter(own => {
      first = words_between(draft, own.start, own.end).start
      not marked.any(span => span.has(first))
    })
  }

  found
}

pub fn words_between(draft: Prose, start: Int, end: Int) -> Span {
  Span {
    start: draft.words.partition_point(word => word.start < start),
    end: draft.words.partition_point(word => word.start < end),
  }
}

fn is_in_link(text: Str, at: Int) -> Bool {
  split_at_link(unicode.split_suffix_where(text[..at], char => not char.is_space()).1) is not none
}

// There are none if the parenthesis has words that are in nobody's citation.
fn citations_between(
  text: Str,
  start: Int,
  end: Int,
  sources: [Source],
  style: Style,
) -> List<OwnCitation> {
  claim every own in result { is_read_from(own, text, sources, style) }

  // A title or a list of authors may have semicolons of its own.
  most = sources
      .map(source => source.reading.author.count(";") + source.reading.title.count(";"))
      .max()
    else return []
  parts = text[start..end].split(';').list()
  var found = List<OwnCitation>(), done = 0, at = start
  while done < parts.size {
    var taken = min(most + 1, parts.size - done), size = parts[done..done + taken].join(";").size
    var cited = read_full(text[at..at + size], sources, style)
    while cited is none and taken > 1 {
      invariant text.slice(at, at + size) is some(was) and read_full(was, sources, style) == cited

      taken -= 1
      size -= parts[done + taken].size + 1
      cited = read_full(text[at..at + size], sources, style)
    }

    if cited is some(full) {
      found.push(OwnCitation { start: at, end: at + size, cited: full })
    } else if not may_cite_someone(parts[done]) {
      return []
    }

    done += taken
    at += size + 1
  }

  found
}

// As in "Smith, 2017" or "see van Dijk, “On tides” 4", but not "a gloomy view" or "2017".
fn may_cite_someone(part: Str) -> Bool {
  cited = Prose(part)
  (start, titles) = (words_of_signal(cited), marked_spans(cited))
  first = cited.words.get(start) else return false
  if part.has('(') or first.key[0].is_digit() or is_page_label(first.key) { return false }
  every at in start..cited.words.size {
    key = cited.words[at].key
    cited.spelling(at).char_list().any(unicode.is_upper)
      or not cited.spelling(at).char_list().any(unicode.is_lower)
      or is_page_number(key)
      or is_page_label(key)
      or small_words.has(key)
      or stands_for_others(key)
      or at > start and titles.any(title => title.has(at))
      or at == start
        and cited.gap_before(at + 1).has(',')
        and cited.words.size == at + 2
        and is_year(cited.words[at + 1].key)
  }
}

// Those that a citation may have without a capital.
const small_words: List<Text> = """
  and of for on the van von de der da del di la le n d in press para paras ch chapter
  """.words()
  .list()
  .map(word => Text(word))
