// What the page has to say about each sentence of a draft.
import ../rules/framing { framed_quotations }
import ../rules/proposals { least_quotation_size }
import ../rules/quotations { Quotation }
import ../rules/review { Review }
import ../rules/sources { Source, has_wrong_signs }
import ../text/quote_marks { quoted_spans }
import ../text/span { Span }
import ./comparison { Comparison }
import ./tints { Tinted, tint_sentence }

pub type Note =
  | quoted_from(Text)
  | quotation_not_found
  | part_not_found(Text)  // The rest of its quotation has passed.

// `warning` is a position in the review's warnings.
pub data Finding { warning: Int, comparison: Comparison }

// `position` is among the review's sentences.
pub data Line { position: Int, text: List<Tinted>, findings: List<Finding>, notes: List<Note> }

pub fn Line.is_notable(self) -> Bool { not @findings.is_empty() or not @notes.is_empty() }

pub fn lines_of(review: Review, sources: [Source]) -> List<Line> {
  marked = quoted_spans(review.draft)
  var lines = List<Line>()
  for position, sentence in review.sentences {
    lines.push(Line {
      position,
      text: tint_sentence(review, sentence),
      findings: findings_in(sentence, review, sources),
      notes: notes_on(marked.filter(span => sentence.has(span.start)), review, sources),
    })
  }

  lines
}

fn findings_in(sentence: Span, review: Review, sources: [Source]) -> List<Finding> {
  var findings = List<Finding>()
  for position, warning in review.warnings {
    if not sentence.has(warning.links[0].draft) { continue }
    findings.push(Finding {
      warning: position,
      comparison: Comparison(warning, review.draft, sentence, sources),
    })
  }

  findings
}

fn notes_on(marked: [Span], review: Review, sources: [Source]) -> List<Note> {
  var notes = List<Note>()
  for span in marked {
    var parts = review.quotations.filter(quotation => span.has(quotation.span.start))
    for inner in framed_quotations(span, parts, review.draft, sources) {
      parts.retain(
        part => part.is_credited() or inner.covers(part.span) or not inner.overlaps(part.span)
      )
    }

    for note in notes_on_parts(parts, review, sources) {
      if not notes.has(note) { notes.push(note) }
    }
  }

  notes
}

// The `parts` are what's between one pair of marks. However short a made-up one is, it costs the
// others their tick. So does one with a wrong sign, even if there's a good quotation inside it.
fn notes_on_parts(parts: [Quotation], review: Review, sources: [Source]) -> List<Note> {
  made_up = parts.filter(part => {
    part.standing is :not_found
      and (not review.categories[part.span.start..part.span.end].has(:quoted)
        or has_wrong_signs(review.draft.words, part.span, sources))
  })

  if not made_up.is_empty() and parts.any(part => part.is_credited()) {
    return made_up.map(part => Note.part_not_found(review.draft.excerpt(part.span)))
  }

  parts.filter_map(part => match part.standing {
    :credited(passage) => Note.quoted_from(sources[passage.source].reading.name())
    :not_found if part.span.size() >= least_quotation_size => Note.quotation_not_found
    else => none
  })
}
