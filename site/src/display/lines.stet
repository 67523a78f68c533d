// What the page has to say about each sentence of a draft.
import ../rules/proposals { least_quotation_size }
import ../rules/quotations { Quotation }
import ../rules/review { Review }
import ../rules/sources { Source }
import ../text/span { Span }
import ./comparison { Comparison }
import ./tints { Tinted, tint_sentence }

pub type Note = quoted_from(Text) | quotation_not_found

// `warning` is a position in the review's warnings.
pub data Finding { warning: Int, comparison: Comparison }

// `position` is among the review's sentences.
pub data Line { position: Int, text: List<Tinted>, findings: List<Finding>, notes: List<Note> }

pub fn Line.is_notable(self) -> Bool { not @findings.is_empty() or not @notes.is_empty() }

pub fn lines_of(review: Review, sources: [Source]) -> List<Line> {
  var lines = List<Line>()
  for position, sentence in review.sentences {
    lines.push(Line {
      position,
      text: tint_sentence(review, sentence),
      findings: findings_in(sentence, review, sources),
      notes: notes_on(sentence, review.quotations, sources),
    })
  }

  lines
}

fn findings_in(sentence: Span, review: Review, sources: [Source]) -> List<Finding> {
  var findings = List<Finding>()
  for position, warning in review.warnings {
    if not sentence.has(warning.links[0].draft) { continue }
    source = sources[warning.passage.source]
    findings.push(Finding {
      warning: position,
      comparison: Comparison(warning, review.draft, sentence, source),
    })
  }

  findings
}

fn notes_on(sentence: Span, quotations: [Quotation], sources: [Source]) -> List<Note> {
  var notes = List<Note>()
  for quotation in quotations {
    if not sentence.has(quotation.span.start) { continue }
    note: Note = match quotation.standing {
      :credited(passage) => :quoted_from(sources[passage.source].reading.name())
      :not_found if quotation.span.size() >= least_quotation_size => :quotation_not_found
      else => continue
    }

    if not notes.has(note) { notes.push(note) }
  }

  notes
}
