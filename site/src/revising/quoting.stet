// Turns a warning into a credited, exact quotation.
import unicode
import ../matching/alignment { draft_span, source_span }
import ../rules/clues { named_sources }
import ../rules/library { Library }
import ../rules/quotations { Standing }
import ../rules/review { Review }
import ../rules/styles { Form, title_of }
import ../rules/verdict { Category }
import ../text/debris { with_brackets, without_footnotes }
import ../text/prose { Prose }
import ../text/quote_marks { is_block, is_quote_mark, mark_bounds, split_at_closing }
import ../text/sentences { bounds_of, has_own_stop, precedes_name }
import ../text/signs { comparison_ending, comparison_starting }
import ../text/span { Span }
import ./add_credit { corrections, names_before, wrong_citation }
import ./citing { cite_quotation, has_stop }
import ./plans { Plan }
import ./revision { Revision }
import ./sentence_citations { citations_around, own_citation }
import ./splicing { Edit, Quoted, splice }
import ./target { Target }
import ./tidying { tidy }

// With this many words of the student's own, a sentence is more than a paraphrase.
const least_own_words = 5

pub type Extent = matched_words | whole_sentence

// What a way of quoting would take from the student, which she has to be told first.
pub data Loss {
  takes_rest: Bool = false,
  own: List<Text> = [],      // Her own words that would go, if `takes_rest` doesn't say so already
  removed: List<Text> = [],  // Credited quotations that would be replaced
  spoiled: List<Text> = [],  // Those that would stay, but lose their credit or a mark's partner
}

// The ways to quote. The first keeps the student's own writing, or else is likelier to read well.
pub fn extents_for(target: Target, library: Library) -> List<Extent> {
  if not can_quote_in_place(target, library) { return [:whole_sentence] }
  if not target.marks().is_empty() { return [:matched_words] }
  if has_own_writing(target, library) { return [:matched_words, :whole_sentence] }
  if not target.quotations_in_the_way().is_empty() { return [:whole_sentence] }

  if target.warning.concern is :reworded | :shape {
    [:whole_sentence, :matched_words]
  } else {
    [:matched_words, :whole_sentence]
  }
}

pub fn loss_from(target: Target, extent: Extent, library: Library) -> Loss {
  replaced: List<Span> = match extent {
    :whole_sentence => [target.sentence()]
    :matched_words => if target.marks().is_empty() {
      target.quotations_in_the_way() + stretches_in_place(target)
    } else {
      stretches_in_place(target)
    }
  }

  after = target.outcome(quote(target, extent, "", library), library)
  var surviving = after.quotations
    .filter(quotation => quotation.is_credited())
    .map(quotation => Text(after.draft.excerpt(quotation.span)))
  var loss = Loss {
    takes_rest: extent == :whole_sentence
      and (target.warning.concern == :misquoted or has_own_writing(target, library)),
  }

  stretches: List<Span> = if extent == :whole_sentence {
    [target.sentence()]
  } else {
    stretches_in_place(target)
  }

  own = stretches.flat_map(stretch => own_words(target, stretch, library))
  if not loss.takes_rest and own.sum(span => span.size()) >= least_own_words {
    loss.own = own.map(span => Text(target.review.draft.excerpt(span)))
  }

  for quotation in target.review.quotations {
    if not quotation.is_credited() { continue }
    words = Text(target.review.draft.excerpt(quotation.span))
    if replaced.any(span => span.overlaps(quotation.span)) {
      loss.removed.push(words)
    } else if surviving.find(words) is some(at) {
      _ = surviving.remove(at)
    } else {
      loss.spoiled.push(words)
    }
  }

  loss
}

// Whether the sentence has a credited quotation, or enough unmatched words that aren't citations,
// before its first matched word or after its last.
fn has_own_writing(target: Target, library: Library) -> Bool {
  (sentence, ours) = (target.sentence(), target.matched())
  sides = [Span { ..sentence, end: ours.start }, Span { ..sentence, start: ours.end }]
  sides.any(side => target.review.categories[side.start..side.end].has(:quoted))
    or sides.flat_map(side => own_words(target, side, library)).sum(span => span.size())
      >= least_own_words
}

// The stretches of unmatched words that aren't citations, in some part of the sentence.
fn own_words(target: Target, within: Span, library: Library) -> List<Span> {
  cited = citations_around(target, target.borrowed(), library.sources)
  var stretches = List<Span>()
  for at in within.start..within.end {
    if target.review.categories[at] != :unmatched or cited.any(found => found.span.has(at)) {
      continue
    }

    if target.is_readings_attribution(at) { continue }
    if stretches.last()?.end != at { stretches.push(Span { start: at, end: at }) }
    stretches[stretches.size - 1].end = at + 1
  }

  stretches
}

// The words that make way for the source's, when they're quoted where they stand.
fn stretches_in_place(target: Target) -> List<Span> {
  marks = target.marks()
  if marks.is_empty() { [target.matched()] } else { marks.map(one => target.quoted_part(one)) }
}

// Words can't be quoted where they stand if stray marks around them would spoil the result, or
// if a block has a citation that leaves no room for a page.
fn can_quote_in_place(target: Target, library: Library) -> Bool {
  quoted = write_quotation(target, :matched_words, "1", library)
  after = target.outcome(quoted.revision, library)
  after.categories.get(quoted.first_word(after)) == Category.quoted
}

// A page that the sentence already cites for this reading is kept, unless another is `typed`.
pub fn quote(target: Target, extent: Extent, typed: Str, library: Library) -> Revision {
  write_quotation(target, extent, typed, library).revision
}

fn write_quotation(target: Target, extent: Extent, typed: Str, library: Library) -> Quoted {
  if extent == :matched_words and corrected(target, typed, library) is some(quoted) {
    return quoted
  }

  var plan = Plan(target, typed, library)

  // "According to" gives everything but a title.
  if extent == :whole_sentence { plan.is_rest_given = plan.form.title.is_empty() }
  usual = carry_out(target, plan, extent)
  written = Prose(usual.revision.added)
  named = named_sources(written, Span { start: 0, end: written.words.size }, library.sources)
  if named.size < 2 and target.warning.concern != :misquoted or gets_tick(target, usual, library) {
    return usual
  }

  // Her citation may be too far off to give credit, so a new one follows the words. If another
  // reading could be meant, it says more, until it's plain which.
  title = title_of(target.source)
  dated = Form(target.source, [], :apa)
  var forms: List<Form> = [plan.form]
  if named.size >= 2 {
    forms += [Form { ..plan.form, title }, dated, Form { ..dated, title }]
  }

  for form in forms {
    fuller = carry_out(target, Plan { form, typed: plan.page(target.review.draft) }, extent)
    if gets_tick(target, fuller, library) { return fuller }
  }

  usual
}

fn gets_tick(target: Target, quoted: Quoted, library: Library) -> Bool {
  quoted.has_tick(target.outcome(quoted.revision, library), target.source.reading, library.sources)
}

// A quotation that only lacks its credit gets it from a citation of the wrong reading, once that's
// corrected, unless another quotation would lose its own.
fn corrected(target: Target, typed: Str, library: Library) -> Quoted? {
  if target.warning.concern != :uncredited { return none }
  (words, sources, form) = (target.borrowed(), library.sources, target.form(library))
  wrong = try wrong_citation(target, words, sources)
  var plan = Plan { form, typed: "", is_rest_given: true }
  var page = Plan { form, typed, cited: wrong }.page(target.review.draft)

  // With "Lee (2019) says", a new page belongs after the quotation.
  if wrong.page.size() == 0 and names_before(wrong, target, sources) is not none {
    plan = Plan { ..plan, typed, cited: own_citation(target, words, sources) }
    page = ""
  }

  quoted = mend_quotation(target, plan, corrected: corrections(wrong, form, page, target, sources))
  after = target.outcome(quoted.revision, library)
  var kept = ticks_of(after)
  for tick in ticks_of(target.review) { _ = kept.remove(try kept.find(tick)) }
  if quoted.has_tick(after, target.source.reading, sources) { quoted } else { none }
}

fn ticks_of(review: Review) -> List<Standing> {
  review.quotations
    .filter(quotation => quotation.is_credited())
    .map(quotation => quotation.standing)
}

fn carry_out(target: Target, plan: Plan, extent: Extent) -> Quoted {
  if extent == :whole_sentence { return introduce_original(target, plan) }
  if target.marks().is_empty() {
    quote_in_place(target, plan)
  } else {
    mend_quotation(target, plan)
  }
}

fn introduce_original(target: Target, plan: Plan) -> Quoted {
  cited = plan.citation(plan.page(target.review.draft))
  (start, end) = bounds_of(target.source.prose, target.warning.passage.span)
  var words: Text =
    tidied(target, target.source.prose.wording(start, end)).trim_end_chars(ascii_set(".,;:"))
  if words.ends_with(target.source.prose.spelling(target.warning.passage.span.end - 1)) {
    words += last_stop(target, target.warning.passage.span)
  }

  ending = if not cited.is_empty() { "”{cited}." } else if has_stop(words) { "”" } else { ".”" }
  opening = "According to {plan.form.in_sentence()}, “"
  revision = target.replacement(opening + words + ending)
  Quoted { revision, start: revision.start + opening.size }
}

fn quote_in_place(target: Target, plan: Plan) -> Quoted {
  var ours = target.matched(), theirs = source_span(target.warning.links)
  while takes_in(
    target,
    ours.start - 1,
    theirs.start - 1,
    open_brackets(target.review.draft, ours) < 0,
  ) {
    ours.start -= 1
    theirs.start -= 1
  }

  while takes_in(target, ours.end, theirs.end, open_brackets(target.review.draft, ours) > 0) {
    ours.end += 1
    theirs.end += 1
  }

  var (start, end) = phrase_bounds(target.review.draft, ours)
  var (cited, edits) = plan.citation_for(ours, target)
  edits += bare_footnote(target.review.draft, end)

  // Her own full stop goes inside the marks with an abbreviation, unless her sentence needs it.
  stop = last_stop(target, theirs)
  gap = target.review.draft.gap_before(ours.end)
  if not stop.is_empty() and gap.starts_with(".") and not gap.starts_with("..") {
    if cited.is_empty() or not stop_ends_sentence(target, ours) { end += 1 }
  }

  text = "“{source_words(target, theirs, ours, phrase_bounds(target.source.prose, theirs))}{stop}”{cited}"
  old_marks = target.quotations_in_the_way()
    .flat_map(span => mark_bounds(target.review.draft, span))
    .map(((from, to)) => Edit { start: from, end: to, text: "" })
  splice(
    target,
    Edit { start, end, text },
    old_marks.filter(mark => mark.end <= start or end <= mark.start) + edits,
  )
}

// The full stop that the last of the source's words needs, if it's an abbreviation.
fn last_stop(target: Target, theirs: Span) -> Str {
  if has_own_stop(target.source.prose, theirs.end - 1) { "." } else { "" }
}

// Whether the one full stop after her words ends the sentence, even if it's an abbreviation's.
fn stop_ends_sentence(target: Target, ours: Span) -> Bool {
  draft = target.review.draft
  gap = draft.punctuation_before(ours.end)
  rest = unicode.split_prefix_where(gap.strip_prefix(".") else return false, is_quote_mark).1
  rest.first_chars(1).is_blank()
    and (ours.end == draft.words.size
      or ours.end == target.sentence().end and rest.has('\n')
      or draft.is_capitalized(ours.end)
        and not rest.has('(')
        and not precedes_name(draft, ours.end - 1))
}

// Removes the 12 of "tissues.12", if the quotation ends at that word. After a closing mark, it
// would be taken for a word.
fn bare_footnote(draft: Prose, word_end: Int) -> List<Edit> {
  start = word_end + 1
  if not draft.debris.has(start) or draft.debris.has(word_end) or not draft.text[start].is_digit() {
    return []
  }

  var end = start
  while draft.debris.has(end) { end += 1 }
  [Edit { start, end, text: "" }]
}

// A warning leaves out terms and attributions, but a quotation would read oddly if it stopped short
// of a term, or in the middle of "(see Smith, 2017)".
fn takes_in(target: Target, ours: Int, theirs: Int, is_in_brackets: Bool) -> Bool {
  target.sentence().has(ours)
    and target.warning.passage.span.has(theirs)
    and (target.review.categories[ours] == :term
      or is_in_brackets and target.review.attributed.has(ours))
    and target.review.draft.words[ours].key == target.source.prose.words[theirs].key
    and target.marks_around(Span { start: ours, end: ours + 1 }) is none
}

// The marks are there already, so this corrects the words between them and adds any missing credit.
fn mend_quotation(target: Target, plan: Plan, corrected: List<Edit> = []) -> Quoted {
  (draft, marks) = (target.review.draft, target.marks())
  quoted = marks[0]
  Edit { start, end, text: words } = mended_words(target, quoted)
  var (cited, edits) = plan.citation_for(quoted, target)
  edits += corrected + marks[1..].map(other => mended_words(target, other))

  // A block's line can end with only one citation or signature.
  gap = draft.gap_before(quoted.end)
  is_signed = target.warning.concern == :misquoted
    and not cited.is_empty()
    and quoted.end < draft.words.size
    and not gap.has('\n')
    and is_block(draft, quoted)
  if is_signed {
    edits.insert(0, beside_signature(draft, quoted, cited))
    cited = ""
  }

  next_edit = edits.map(change => change.start).filter(at => at >= end).min() else draft.text.size

  // A footnote that's outside her marks isn't for Correct the quotation to drop.
  reach = if target.warning.concern == :misquoted and not is_block(draft, quoted) {
    draft.gap_start(quoted.end) + split_at_closing(draft, quoted.end).0.size
  } else {
    bounds_of(draft, quoted).1
  }

  closed = max(end, min(reach, next_edit))
  last = max(end, draft.words[quoted.end - 1].end)
  var closing: Text = draft.text[last..closed]
  if any at in last..closed { draft.debris.has(at) } {
    closing = without_footnotes(with_brackets(closing))
  }

  mended = cite_quotation(
    words + draft.text[end..last] + closing.trim_end(),
    cited,
    stop_ends_sentence(target, quoted),
  )
  touches_next = draft.words.get(quoted.end)?.start == closed
  text = if touches_next and mended.ends_with(")") { "{mended} " } else { mended }
  splice(target, Edit { start, end: closed, text }, edits)
}

// Puts a block's citation into the parenthesis that follows it, or else above its signature.
fn beside_signature(draft: Prose, block: Span, cited: Str) -> Edit {
  next = draft.words[block.end].start
  if draft.gap_before(block.end).ends_with("(") {
    return Edit { start: next, end: next, text: "{cited.trim_prefix(" (").trim_suffix(")")}; " }
  }

  start = bounds_of(draft, block).1
  Edit { start, end: next - draft.text[start..next].trim_start().size, text: "{cited}\n" }
}

// Puts the source's words in the place of the matched ones that are between these marks.
fn mended_words(target: Target, quoted: Span) -> Edit {
  ours = target.quoted_part(quoted)
  (start, end) = compared_bounds(target, target.review.draft, ours, ours)
  if target.warning.concern == :uncredited {
    return Edit { start, end, text: target.review.draft.text[start..end] }
  }

  theirs = meant_by(target, ours)
  words =
    source_words(target, theirs, ours, compared_bounds(target, target.source.prose, theirs, ours))
  stop = if target.review.draft.text[end..].starts_with(".") {
    ""
  } else {
    last_stop(target, theirs)
  }

  Edit { start, end, text: words + stop }
}

// A phrase's bounds in either text, with the comparison at each end where `ours` has one.
fn compared_bounds(target: Target, prose: Prose, phrase: Span, ours: Span) -> (Int, Int) {
  var (start, end) = phrase_bounds(prose, phrase)
  words = target.review.draft.words
  if not words[ours.start].signs.lead.is_empty() {
    start -= comparison_ending(prose.text[..start]).size
  }

  if not words[ours.end - 1].signs.trail.is_empty() {
    end += comparison_starting(prose.text[end..]).size
  }

  (start, end)
}

// The source's words that an inexact quotation was meant to be. It may run over several of the
// source's sentences, each with a warning of its own, and its first or last word may be the slip.
fn meant_by(target: Target, part: Span) -> Span {
  all = target.review.warnings
    .filter(other => other.passage.source == target.warning.passage.source)
    .flat_map(other => other.links_in(part))
  links = if source_span(all).size() <= part.size() * 2 {
    all
  } else {
    target.warning.links_in(part)
  }

  (ours, theirs) = (draft_span(links), source_span(links))

  // It stops short of the source's words that she has just outside it.
  var limit = target.source.sentences_around(theirs)
  for link in target.warning.links {
    if link.draft == part.start - 1 and link.source < theirs.start {
      limit.start = max(limit.start, link.source + 1)
    }

    if link.draft == part.end and link.source >= theirs.end {
      limit.end = min(limit.end, link.source)
    }
  }

  Span {
    start: max(limit.start, theirs.start - (ours.start - part.start)),
    end: min(limit.end, theirs.end + (part.end - ours.end)),
  }
}

// The source's words, with the capital or small first letter that suits their place in the draft.
fn source_words(target: Target, theirs: Span, ours: Span, bounds: (Int, Int)) -> Text {
  words = target.source.prose.wording(bounds.0, bounds.1)
  (our_first, their_first) =
    (target.review.draft.words[ours.start], target.source.prose.words[theirs.start])
  if our_first.key == their_first.key
      and our_first.signs.suffix == their_first.signs.suffix
      and our_first.signs.settings == their_first.signs.settings {
    return tidied(
      target,
      words.replace_first(
        target.source.prose.spelling(theirs.start),
        target.review.draft.spelling(ours.start),
      ),
    )
  }

  initial = words.first_chars(1)
  tidied(
    target,
    if ours.start == target.sentence().start {
      unicode.upper(initial) + words[initial.size..]
    } else {
      words
    },
  )
}

fn tidied(target: Target, words: Str) -> Text {
  tidy(words, "{target.review.draft.text} {target.source.prose.text}")
}

// How many more brackets these words open than they close.
fn open_brackets(prose: Prose, span: Span) -> Int {
  (start, end) = phrase_bounds(prose, span)
  prose.text[start..end].count("(") - prose.text[start..end].count(")")
}

// Where some words are in the text, with a sign or a bracket at either end that they need.
fn phrase_bounds(prose: Prose, span: Span) -> (Int, Int) {
  var start = prose.words[span.start].start, end = prose.words[span.end - 1].end
  (before, after) = (prose.gap_before(span.start), prose.gap_before(span.end))
  unclosed = prose.excerpt(span).count("(") - prose.excerpt(span).count(")")
  if before.ends_with("(") and unclosed < 0 { start -= 1 }
  if after.starts_with(")") and unclosed > 0 { end += 1 }
  (start - prose.sign_before(span.start).size, end + prose.unit_after(span.end - 1).size)
}
