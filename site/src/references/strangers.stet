// Finds the names and years that a draft cites, but that are no reading's.
import unicode
import ../rules/cited_names { cited_name, is_known }
import ../rules/credit { cites_title }
import ../rules/review { Review }
import ../rules/sources { Source }
import ../text/citations { citations_in, years_from }
import ../text/own_list { body_of }
import ../text/prose { Prose }
import ../text/quote_marks { quoted_spans }
import ../text/span { Span }

// As in "Smith (2017)", once each and in the draft's order.
pub fn strangers_in(review: Review, sources: [Source]) -> List<Text> {
  draft = review.draft
  (body, quoted) = (body_of(draft), quoted_spans(draft))
  var found = Map<Text, Text>()
  for sentence in review.sentences.filter(sentence => body.has(sentence.start)) {
    for cited in citations_in(draft, sentence) {
      if not cited.has_name_and_year(draft) or quoted.any(span => span.overlaps(cited.span)) {
        continue
      }

      name = cited_name(draft, cited, sentence, sources)
      if draft.is_label(name.end - 1) or is_known(draft, name, sources) { continue }
      if sources.any(source => cites_title(draft, cited, source.reading)) { continue }
      for year in years_from(draft, cited.year.start) {
        written = "{spelled(draft, name)} ({year})"
        _ = found.get_or_insert(unicode.lower(written).replace(" and ", " & "), written)
      }
    }
  }

  found.values()
}

fn spelled(draft: Prose, name: Span) -> Text {
  words = unicode.words(draft.excerpt(name)).join(" ")
  stop = if draft.gap_before(name.end).starts_with(".") { "." } else { "" }
  words.trim_suffix("'s").trim_suffix("’s") + stop
}
