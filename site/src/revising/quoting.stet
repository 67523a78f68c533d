// Turns a warning into a credited, exact quotation, whichever of the three buttons it has.
import ../rules/clues { named_sources }
import ../rules/library { Library }
import ../rules/styles { Form, title_of }
import ../rules/verdict { Category }
import ../text/prose { Prose }
import ../text/sentences { bounds_of }
import ../text/span { Span }
import ./add_credit { add_credit, add_credit_by_correcting }
import ./citing { has_stop }
import ./correct_quotation { correct_quotation }
import ./own_writing { has_own_writing }
import ./plans { Plan }
import ./quote_it { quote_matched_words }
import ./revision { Revision }
import ./source_words { last_stop, tidied }
import ./splicing { Quoted }
import ./target { Target }

pub type Extent = matched_words | whole_sentence

// The ways to quote. The first keeps the student's own writing, or else is likelier to read well.
pub fn extents_for(target: Target, library: Library) -> List<Extent> {
  if not can_quote_in_place(target, library) { return [:whole_sentence] }
  if not target.marks().is_empty() { return [:matched_words] }
  if has_own_writing(target, library) { return [:matched_words, :whole_sentence] }
  if not target.quotations_in_the_way().is_empty() { return [:whole_sentence] }

  if target.warning.concern is :reworded | :shape {
    [:whole_sentence, :matched_words]
  } else {
    [:matched_words, :whole_sentence]
  }
}

// Words can't be quoted where they stand if stray marks around them would spoil the result, or
// if a block has a citation that leaves no room for a page.
fn can_quote_in_place(target: Target, library: Library) -> Bool {
  quoted = write_quotation(target, :matched_words, "1", library)
  after = target.outcome(quoted.revision, library)
  after.categories.get(quoted.first_word(after)) == Category.quoted
}

// A page that the sentence already cites for this reading is kept, unless another is `typed`.
pub fn quote(target: Target, extent: Extent, typed: Str, library: Library) -> Revision {
  write_quotation(target, extent, typed, library).revision
}

fn write_quotation(target: Target, extent: Extent, typed: Str, library: Library) -> Quoted {
  if extent == :matched_words
      and target.button() == :add_credit
      and add_credit_by_correcting(target, typed, library) is some(corrected) {
    return corrected
  }

  var plan = Plan(target, typed, library)

  // "According to" gives everything but a title.
  if extent == :whole_sentence { plan.is_rest_given = plan.form.title.is_empty() }
  usual = carry_out(target, plan, extent)
  written = Prose(usual.revision.added)
  named = named_sources(written, Span { start: 0, end: written.words.size }, library.sources)
  is_in_doubt = named.size >= 2 or target.button().keeps_to_her_marks
  if not is_in_doubt or gets_tick(target, usual, library) { return usual }

  // Her citation may be too far off to give credit, so a new one follows the words. If another
  // reading could be meant, it says more, until it's plain which.
  title = title_of(target.source)
  dated = Form(target.source, [], :apa)
  var forms: List<Form> = [plan.form]
  if named.size >= 2 {
    forms += [Form { ..plan.form, title }, dated, Form { ..dated, title }]
  }

  for form in forms {
    fuller = carry_out(target, Plan { form, typed: plan.page(target.review.draft) }, extent)
    if gets_tick(target, fuller, library) { return fuller }
  }

  usual
}

fn gets_tick(target: Target, quoted: Quoted, library: Library) -> Bool {
  quoted.has_tick(target.outcome(quoted.revision, library), target.source.reading, library.sources)
}

fn carry_out(target: Target, plan: Plan, extent: Extent) -> Quoted {
  if extent == :whole_sentence { return introduce_original(target, plan) }
  match target.button() {
    :quote_it => quote_matched_words(target, plan)
    :add_credit => add_credit(target, plan)
    :correct_quotation => correct_quotation(target, plan)
  }
}

// Whole sentence is the same for every button.
fn introduce_original(target: Target, plan: Plan) -> Quoted {
  (prose, sentence) = (target.source.prose, target.warning.passage.span)
  (start, end) = bounds_of(prose, sentence)
  var words: Text = tidied(target, prose.wording(start, end)).trim_end_chars(ascii_set(".,;:"))
  if words.ends_with(prose.spelling(sentence.end - 1)) { words += last_stop(target, sentence) }

  cited = plan.citation(plan.page(target.review.draft))
  ending = if not cited.is_empty() { "”{cited}." } else if has_stop(words) { "”" } else { ".”" }
  opening = "According to {plan.form.in_sentence()}, “"
  revision = target.replacement(opening + words + ending)
  Quoted { revision, start: revision.start + opening.size }
}
