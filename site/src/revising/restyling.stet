// Puts a draft's citations into the style that the student has chosen.
import ../rules/full_citations { FullCitation, read_full, single_spaced }
import ../rules/review { Review }
import ../rules/sources { Source }
import ../rules/styles { Form, Style }
import ../text/citations { is_page_number }
import ../text/parentheses { parentheses_in }
import ./own_citations { own_citations }
import ./revision { Revision }

// A citation, or the text between two.
pub data Stretch { was: Text, now: Text }

pub data Restyling { stretches: List<Stretch> }

pub fn Restyling.new(review: Review, sources: [Source], style: Style) -> Restyling {
  text = review.draft.text
  var stretches = List<Stretch>(), done = 0
  for own in own_citations(review.draft, sources, style) {
    (between, was) = (text[done..own.start], text[own.start..own.end])
    form = Form(sources[own.cited.source], sources, style)
    stretches.push(Stretch { was: between, now: between })
    stretches.push(Stretch { was, now: respelled(was, own.cited, form, sources) else was })
    done = own.end
  }

  stretches.push(Stretch { was: text[done..], now: text[done..] })
  Restyling { stretches }
}

// How many citations it changes.
pub fn Restyling.count(self) -> Int { @stretches.count(stretch => stretch.now != stretch.was) }

// It replaces the whole draft, so that neither it nor its Undo can land on some other citation
// after an edit.
pub fn Restyling.revision(self) -> Revision {
  var removed = "", added = ""
  for stretch in @stretches {
    removed += stretch.was
    added += stretch.now
  }

  Revision { start: 0, removed, added }
}

// What `was` there in this form, unless that would be read as some other reading or page.
fn respelled(was: Str, cited: FullCitation, form: Form, sources: [Source]) -> Text? {
  now = written(cited, form, sources[cited.source])
  if single_spaced(now) == single_spaced(was) { return was }

  // A bracket that a title leaves open, or closes, would take the citation's own.
  if parentheses_in("({now})").first() != (1, now.size + 1) { return none }
  reread = try read_full(now, sources, form.style)
  if reread.source == cited.source and reread.page == cited.page { now } else { none }
}

fn written(cited: FullCitation, form: Form, source: Source) -> Text {
  names = if cited.has_short_name { source.reading.short_name } else { form.names }
  citation = Form { ..form, names }.citation(page: page_in(cited, form.style))
  after = if citation.ends_with(".") { cited.after.trim_prefix(".") } else { cited.after[..] }
  cited.before + citation + after
}

// A form only labels a page that's in figures.
fn page_in(cited: FullCitation, style: Style) -> Text {
  first = cited.page.cut_in(ascii_set(" ,-")).0.cut_text("–").0
  if style == :mla
      or not cited.label.is_empty()
      or not is_page_number(first)
      or first[0].is_digit() {
    return cited.label + cited.page
  }

  if first == cited.page { "p. {cited.page}" } else { "pp. {cited.page}" }
}
