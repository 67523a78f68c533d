// Finds the names and titles that only say which reading is meant. Those are neither quotation nor
// copying.
import ../text/prose { Prose }
import ../text/quote_marks { marked_spans }
import ../text/span { Span }
import ./quotations { is_exact }
import ./sources { Source }
import ./titles { citation_starts, cited_title }

pub fn labels_in(draft: Prose, sources: [Source]) -> List<Span> {
  var found = List<Span>()
  for start in citation_starts(draft, Span { start: 0, end: draft.words.size }) {
    for source in sources {
      title = cited_title(draft, start, source) else continue
      if title.length != :shortened and not found.has(title.words) { found.push(title.words) }
    }
  }

  outside_quotations(draft, found, sources)
}

// A title that's among a reading's exact words is part of that longer quotation.
fn outside_quotations(draft: Prose, labels: [Span], sources: [Source]) -> List<Span> {
  if labels.is_empty() { return [] }
  longer = marked_spans(draft).filter(marked => {
    inside = labels.filter(label => label.overlaps(marked))
    not inside.is_empty()
      and (any at in marked.start..marked.end { not inside.any(label => label.has(at)) })
      and is_exact(draft, marked, sources)
  })

  labels.filter(label => not longer.any(marked => marked.overlaps(label)))
}
