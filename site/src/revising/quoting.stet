// Turns a warning into a credited, exact quotation.
import ../rules/clues { named_sources }
import ../rules/library { Library }
import ../rules/styles { Form, title_of }
import ../rules/verdict { Category }
import ../text/prose { Prose }
import ../text/sentences { bounds_of }
import ../text/span { Span }
import ./add_credit { add_credit, add_credit_by_correcting }
import ./citing { has_stop }
import ./correct_quotation { correct_quotation }
import ./plans { Plan }
import ./quote_it { quote_matched_words }
import ./revision { Revision }
import ./sentence_citations { citations_around }
import ./source_words { last_stop, tidied }
import ./splicing { Quoted }
import ./target { Target }

// With this many words of the student's own, a sentence is more than a paraphrase.
const least_own_words = 5

pub type Extent = matched_words | whole_sentence

// What a way of quoting would take from the student, which she has to be told first.
pub data Loss {
  takes_rest: Bool = false,
  own: List<Text> = [],      // Her own words that would go, if `takes_rest` doesn't say so already
  removed: List<Text> = [],  // Credited quotations that would be replaced
  spoiled: List<Text> = [],  // Those that would stay, but lose their credit or a mark's partner
}

// The ways to quote. The first keeps the student's own writing, or else is likelier to read well.
pub fn extents_for(target: Target, library: Library) -> List<Extent> {
  if not can_quote_in_place(target, library) { return [:whole_sentence] }
  if not target.marks().is_empty() { return [:matched_words] }
  if has_own_writing(target, library) { return [:matched_words, :whole_sentence] }
  if not target.quotations_in_the_way().is_empty() { return [:whole_sentence] }

  if target.warning.concern is :reworded | :shape {
    [:whole_sentence, :matched_words]
  } else {
    [:matched_words, :whole_sentence]
  }
}

pub fn loss_from(target: Target, extent: Extent, library: Library) -> Loss {
  replaced: List<Span> = match extent {
    :whole_sentence => [target.sentence()]
    :matched_words => if target.marks().is_empty() {
      target.quotations_in_the_way() + stretches_in_place(target)
    } else {
      stretches_in_place(target)
    }
  }

  after = target.outcome(quote(target, extent, "", library), library)
  var surviving = after.quotations
    .filter(quotation => quotation.is_credited())
    .map(quotation => Text(after.draft.excerpt(quotation.span)))
  var loss = Loss {
    takes_rest: extent == :whole_sentence
      and (target.button().keeps_to_her_marks or has_own_writing(target, library)),
  }

  stretches: List<Span> = if extent == :whole_sentence {
    [target.sentence()]
  } else {
    stretches_in_place(target)
  }

  own = stretches.flat_map(stretch => own_words(target, stretch, library))
  if not loss.takes_rest and own.sum(span => span.size()) >= least_own_words {
    loss.own = own.map(span => Text(target.review.draft.excerpt(span)))
  }

  for quotation in target.review.quotations {
    if not quotation.is_credited() { continue }
    words = Text(target.review.draft.excerpt(quotation.span))
    if replaced.any(span => span.overlaps(quotation.span)) {
      loss.removed.push(words)
    } else if surviving.find(words) is some(at) {
      _ = surviving.remove(at)
    } else {
      loss.spoiled.push(words)
    }
  }

  loss
}

// Whether the sentence has a credited quotation, or enough unmatched words that aren't citations,
// before its first matched word or after its last.
fn has_own_writing(target: Target, library: Library) -> Bool {
  (sentence, ours) = (target.sentence(), target.matched())
  sides = [Span { ..sentence, end: ours.start }, Span { ..sentence, start: ours.end }]
  sides.any(side => target.review.categories[side.start..side.end].has(:quoted))
    or sides.flat_map(side => own_words(target, side, library)).sum(span => span.size())
      >= least_own_words
}

// The stretches of unmatched words that aren't citations, in some part of the sentence.
fn own_words(target: Target, within: Span, library: Library) -> List<Span> {
  cited = citations_around(target, target.borrowed(), library.sources)
  var stretches = List<Span>()
  for at in within.start..within.end {
    if target.review.categories[at] != :unmatched or cited.any(found => found.span.has(at)) {
      continue
    }

    if target.is_readings_attribution(at) { continue }
    if stretches.last()?.end != at { stretches.push(Span { start: at, end: at }) }
    stretches[stretches.size - 1].end = at + 1
  }

  stretches
}

// The words that make way for the source's, when they're quoted where they stand.
fn stretches_in_place(target: Target) -> List<Span> {
  marks = target.marks()
  if marks.is_empty() { [target.matched()] } else { marks.map(one => target.quoted_part(one)) }
}

// Words can't be quoted where they stand if stray marks around them would spoil the result, or
// if a block has a citation that leaves no room for a page.
fn can_quote_in_place(target: Target, library: Library) -> Bool {
  quoted = write_quotation(target, :matched_words, "1", library)
  after = target.outcome(quoted.revision, library)
  after.categories.get(quoted.first_word(after)) == Category.quoted
}

// A page that the sentence already cites for this reading is kept, unless another is `typed`.
pub fn quote(target: Target, extent: Extent, typed: Str, library: Library) -> Revision {
  write_quotation(target, extent, typed, library).revision
}

fn write_quotation(target: Target, extent: Extent, typed: Str, library: Library) -> Quoted {
  if extent == :matched_words
      and target.button() == :add_credit
      and add_credit_by_correcting(target, typed, library) is some(corrected) {
    return corrected
  }

  var plan = Plan(target, typed, library)

  // "According to" gives everything but a title.
  if extent == :whole_sentence { plan.is_rest_given = plan.form.title.is_empty() }
  usual = carry_out(target, plan, extent)
  written = Prose(usual.revision.added)
  named = named_sources(written, Span { start: 0, end: written.words.size }, library.sources)
  is_in_doubt = named.size >= 2 or target.button().keeps_to_her_marks
  if not is_in_doubt or gets_tick(target, usual, library) { return usual }

  // Her citation may be too far off to give credit, so a new one follows the words. If another
  // reading could be meant, it says more, until it's plain which.
  title = title_of(target.source)
  dated = Form(target.source, [], :apa)
  var forms: List<Form> = [plan.form]
  if named.size >= 2 {
    forms += [Form { ..plan.form, title }, dated, Form { ..dated, title }]
  }

  for form in forms {
    fuller = carry_out(target, Plan { form, typed: plan.page(target.review.draft) }, extent)
    if gets_tick(target, fuller, library) { return fuller }
  }

  usual
}

fn gets_tick(target: Target, quoted: Quoted, library: Library) -> Bool {
  quoted.has_tick(target.outcome(quoted.revision, library), target.source.reading, library.sources)
}

fn carry_out(target: Target, plan: Plan, extent: Extent) -> Quoted {
  if extent == :whole_sentence { return introduce_original(target, plan) }
  match target.button() {
    :quote_it => quote_matched_words(target, plan)
    :add_credit => add_credit(target, plan)
    :correct_quotation => correct_quotation(target, plan)
  }
}

// Whole sentence is the same for every button.
fn introduce_original(target: Target, plan: Plan) -> Quoted {
  cited = plan.citation(plan.page(target.review.draft))
  (start, end) = bounds_of(target.source.prose, target.warning.passage.span)
  var words: Text =
    tidied(target, target.source.prose.wording(start, end)).trim_end_chars(ascii_set(".,;:"))
  if words.ends_with(target.source.prose.spelling(target.warning.passage.span.end - 1)) {
    words += last_stop(target, target.warning.passage.span)
  }

  ending = if not cited.is_empty() { "”{cited}." } else if has_stop(words) { "”" } else { ".”" }
  opening = "According to {plan.form.in_sentence()}, “"
  revision = target.replacement(opening + words + ending)
  Quoted { revision, start: revision.start + opening.size }
}
