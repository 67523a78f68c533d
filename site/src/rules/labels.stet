// Finds the names and titles that only say which reading is meant. Those are neither quotation nor
// copying.
import ../text/citations { is_year }
import ../text/own_list { entries_of }
import ../text/prose { Prose }
import ../text/quote_marks { marked_spans }
import ../text/span { Span }
import ./quotations { is_exact }
import ./sources { Source }
import ./styles { with_year_before_link }
import ./titles { Phrase, citation_starts, cited_title }

pub fn labels_in(draft: Prose, sources: [Source]) -> List<Span> {
  var found = List<Span>()
  for start in citation_starts(draft, Span { start: 0, end: draft.words.size }) {
    for source in sources {
      title = cited_title(draft, start, source) else continue
      if title.length != :shortened and not found.has(title.words) { found.push(title.words) }
    }
  }

  entries = entries_of(draft)
  for entry in entries {
    for source in sources { found += labels_in_entry(draft, entry, entries, source) }
  }

  outside_quotations(draft, found, sources)
}

// If the entry names the reading's author, these are its authors, title and "Published in". Only
// the first place counts for the last two, so a title such as "Corals" hides nothing after it.
fn labels_in_entry(draft: Prose, entry: Span, entries: [Span], source: Source) -> List<Span> {
  places = source.byline.places(draft, entry)
  if places.is_empty() { return [] }
  names = places.map(place => source.byline.naming(draft, place).words)
    + Phrase(source.reading.author).places(draft, entry)

  // A line may have been wrapped in the title, or just before or after it.
  ends_with_year = is_year(draft.words[entry.end - 1].key) and draft.gap_before(entry.end).has(')')
  title = source.title.places(
    draft,
    if ends_with_year { Span { ..entry, end: entry.end + 1 } } else { entry },
  ).first_where(words => not names.any(name => name.covers(words)))
  var reach = entry
  if title is some(words) {
    reach.end = max(entry.end, words.end + 1)
    if entries.first_where(other => other.has(words.end - 1)) is some(last) {
      reach = reach.joined(last)
    }
  }

  typed = Phrase(source.reading.published_in).places(draft, reach)
  with_year = Phrase(with_year_before_link(source.reading) else "").places(draft, reach)
  publisher = (with_year + typed).first_where(words => {
    not names.any(name => name.covers(words)) and not (title?.overlaps(words) else false)
  })

  names + [title, publisher].filter_map(words => words)
}

// A title that's among a reading's exact words is part of that longer quotation.
fn outside_quotations(draft: Prose, labels: [Span], sources: [Source]) -> List<Span> {
  if labels.is_empty() { return [] }
  longer = marked_spans(draft).filter(marked => {
    inside = labels.filter(label => label.overlaps(marked))
    not inside.is_empty()
      and (any at in marked.start..marked.end { not inside.any(label => label.has(at)) })
      and is_exact(draft, marked, sources)
  })

  labels.filter(label => not longer.any(marked => marked.overlaps(label)))
}
