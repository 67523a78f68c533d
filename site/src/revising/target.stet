// The warning that one of the page's buttons was pressed for, and the words that it's about.
import ../matching/alignment { draft_span }
import ../rules/library { Library }
import ../rules/review { Review }
import ../rules/sources { Source }
import ../rules/styles { Form, Style }
import ../rules/warnings { Concern, Warning }
import ../text/quote_marks { quoted_spans }
import ../text/sentences { bounds_of }
import ../text/span { Span }
import ./misquotes { misquoted_spans }
import ./revision { Revision }

// A button that `keeps_to_her_marks` promises to leave the rest of her sentence alone. So it always
// says when Whole sentence would take that, and always checks that the result gets its tick, since
// her citation may be too far off to give credit.
pub table Button    | label: Str              | keeps_to_her_marks: Bool {
  quote_it          | "Quote it"              | false
  add_credit        | "Add the credit"        | false
  correct_quotation | "Correct the quotation" | true
}

pub table button_for(concern: Concern) -> Button {
  :copied or :reworded or :shape => :quote_it
  :uncredited                    => :add_credit
  :misquoted                     => :correct_quotation
}

// A warning, with everything that it was about at the time.
pub data Target { review: Review, warning: Warning, source: Source, style: Style = :apa }

pub fn Target.new(
  review: Review,
  warning: Warning,
  library: Library,
  style: Style = :apa,
) -> Target {
  Target { review, warning, source: library.sources[warning.passage.source], style }
}

pub fn Target.button(self) -> Button { button_for(@warning.concern) }

pub fn Target.form(self, library: Library) -> Form { Form(@source, library.sources, @style) }

pub fn Target.sentence(self) -> Span { @review.sentence_at(@warning.links[0].draft) }

// The draft's words from the first that was matched to the last.
pub fn Target.matched(self) -> Span { draft_span(@warning.links) }

// The matched words, or all that's between the marks that are around them.
pub fn Target.borrowed(self) -> Span { @marks().first() else @matched() }

// What's between her marks, if the words are to be mended there. The citation goes with the first.
pub fn Target.marks(self) -> List<Span> {
  if @button() == :correct_quotation { return misquoted_spans(@review, @warning) }
  if @marks_around(@matched()) is some(quoted) { [quoted] } else { [] }
}

pub fn Target.marks_around(self, words: Span) -> Span? {
  quoted_spans(@review.draft).first_where(span => span.covers(words))
}

// The matched words that are `quoted`, widened as far as the marks, ellipses or brackets around
// them.
pub fn Target.quoted_part(self, quoted: Span) -> Span {
  var part = draft_span(@warning.links_in(quoted))
  for quotation in @review.quotations {
    if quotation.span.overlaps(part) { part = part.joined(quotation.span) }
  }

  Span { start: max(part.start, quoted.start), end: min(part.end, quoted.end) }
}

// The stretches in marks that have some of the matched words, but not all.
pub fn Target.quotations_in_the_way(self) -> List<Span> {
  ours = @matched()
  quoted_spans(@review.draft).filter(span => span.overlaps(ours) and not span.covers(ours))
}

// Whether this word gives credit, and came from the reading along with the matched words.
pub fn Target.is_readings_attribution(self, at: Int) -> Bool {
  @review.attributed.has(at) and @warning.links.any(link => {
    every word in min(at, link.draft)..=max(at, link.draft) {
      @source.prose.words.get(word + link.source - link.draft)?.key == @review.draft.words[word].key
    }
  })
}

// The source's sentence, just as it was written.
pub fn Target.original(self) -> Str {
  (start, end) = bounds_of(@source.prose, @warning.passage.span)
  @source.prose.text[start..end]
}

// Puts `added` in the place of the student's sentence.
pub fn Target.replacement(self, added: Text) -> Revision {
  (start, end) = bounds_of(@review.draft, @sentence())
  Revision { start, removed: @review.draft.text[start..end], added }
}

// The review that the draft would get after this revision.
pub fn Target.outcome(self, revision: Revision, library: Library) -> Review {
  revised = revision.apply(@review.draft.text) else panic("it was planned for this draft")
  Review(revised, library, [], earlier: @review.searched)
}
