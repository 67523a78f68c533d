// Turns a warning into a credited, exact quotation.
import unicode
import ../matching/alignment { Link }
import ../rules/clues { named_sources }
import ../rules/credit { miscited_by }
import ../rules/library { Library }
import ../rules/quotations { Standing }
import ../rules/review { Review }
import ../rules/sources { Source }
import ../rules/styles { Form, Style, title_of }
import ../rules/verdict { Category }
import ../rules/warnings { Warning }
import ../text/citations { Citation }
import ../text/debris { with_brackets, without_footnotes }
import ../text/prose { Prose }
import ../text/quote_marks { is_block, is_quote_mark, mark_bounds, quoted_spans, split_at_closing }
import ../text/sentences { bounds_of, citation_tail, has_own_stop, precedes_name }
import ../text/signs { comparison_ending, comparison_starting }
import ../text/span { Span }
import ./add_credit { corrections, names_before, wrong_citation }
import ./citing { bracketed, cite_quotation, has_stop }
import ./misquotes { misquoted_spans }
import ./revision { Revision }
import ./sentence_citations {
  citations_around, gives_the_rest, has_foreign_year, is_only_ours, own_citation,
  serves_other_quotation,
}
import ./tidying { tidy }

// With this many words of the student's own, a sentence is more than a paraphrase.
const least_own_words = 5

// A warning, with everything that it was about at the time.
pub data Target { review: Review, warning: Warning, source: Source, style: Style = :apa }

pub type Extent = matched_words | whole_sentence

// What a way of quoting would take from the student, which she has to be told first.
pub data Loss {
  takes_rest: Bool = false,
  own: List<Text> = [],      // Her own words that would go, if `takes_rest` doesn't say so already
  removed: List<Text> = [],  // Credited quotations that would be replaced
  spoiled: List<Text> = [],  // Those that would stay, but lose their credit or a mark's partner
}

// Puts `text` in the place of the draft's bytes from `start` to `end`.
pub data Edit { start: Int, end: Int, text: Text }

// How a quotation is to be cited. `cited` is what the sentence has for the reading already.
type Plan {
  form: Form,
  typed: Text,
  cited: Citation? = none,
  is_rest_given: Bool = false,
  corrections: List<Edit> = [],
}

fn Plan.page(self, draft: Prose) -> Text {
  if @typed.is_blank() and @cited is some(cited) and cited.page.size() > 0 {
    draft.excerpt(cited.page)
  } else {
    @typed
  }
}

fn Plan.citation(self, page: Str) -> Text {
  bracketed(if @is_rest_given { @form.style.locator(page) } else { @form.citation(page: page) })
}

// A revision, and the byte of the revised draft at which its quotation begins.
type Quoted { revision: Revision, start: Int }

fn Quoted.first_word(self, after: Review) -> Int {
  after.draft.words.partition_point(word => word.end <= @start)
}

pub fn Target.form(self, library: Library) -> Form { Form(@source, library.sources, @style) }

fn Target.sentence(self) -> Span { @review.sentence_at(@warning.links[0].draft) }

// Puts `added` in the place of the student's sentence.
pub fn Target.replacement(self, added: Text) -> Revision {
  (start, end) = bounds_of(@review.draft, @sentence())
  Revision { start, removed: @review.draft.text[start..end], added }
}

// The source's sentence, just as it was written.
pub fn Target.original(self) -> Str {
  (start, end) = bounds_of(@source.prose, @warning.passage.span)
  @source.prose.text[start..end]
}

// The ways to quote. The first keeps the student's own writing, or else is likelier to read well.
pub fn Target.extents(self, library: Library) -> List<Extent> {
  if not @can_quote_in_place(library) { return [:whole_sentence] }
  if not @marks().is_empty() { return [:matched_words] }
  if @has_own_writing(library) { return [:matched_words, :whole_sentence] }
  if not @quotations_in_the_way().is_empty() { return [:whole_sentence] }

  if @warning.concern is :reworded | :shape {
    [:whole_sentence, :matched_words]
  } else {
    [:matched_words, :whole_sentence]
  }
}

pub fn Target.loss(self, extent: Extent, library: Library) -> Loss {
  replaced: List<Span> = match extent {
    :whole_sentence => [@sentence()]
    :matched_words => if @marks().is_empty() {
      @quotations_in_the_way() + @stretches_in_place()
    } else {
      @stretches_in_place()
    }
  }

  after = @outcome(@quote(extent, "", library), library)
  var surviving = after.quotations
    .filter(quotation => quotation.is_credited())
    .map(quotation => Text(after.draft.excerpt(quotation.span)))
  var loss = Loss {
    takes_rest: extent == :whole_sentence
      and (@warning.concern == :misquoted or @has_own_writing(library)),
  }

  stretches: List<Span> = if extent == :whole_sentence {
    [@sentence()]
  } else {
    @stretches_in_place()
  }

  own = stretches.flat_map(stretch => @own_words(stretch, library))
  if not loss.takes_rest and own.sum(span => span.size()) >= least_own_words {
    loss.own = own.map(span => Text(@review.draft.excerpt(span)))
  }

  for quotation in @review.quotations {
    if not quotation.is_credited() { continue }
    words = Text(@review.draft.excerpt(quotation.span))
    if replaced.any(span => span.overlaps(quotation.span)) {
      loss.removed.push(words)
    } else if surviving.find(words) is some(at) {
      _ = surviving.remove(at)
    } else {
      loss.spoiled.push(words)
    }
  }

  loss
}

fn Target.outcome(self, revision: Revision, library: Library) -> Review {
  revised = revision.apply(@review.draft.text) else panic("it was planned for this draft")
  Review(revised, library, [], earlier: @review.searched)
}

// Whether the sentence has a credited quotation, or enough unmatched words that aren't citations,
// before its first matched word or after its last.
fn Target.has_own_writing(self, library: Library) -> Bool {
  (sentence, ours) = (@sentence(), draft_span(@warning.links))
  sides = [Span { ..sentence, end: ours.start }, Span { ..sentence, start: ours.end }]
  sides.any(side => @review.categories[side.start..side.end].has(:quoted))
    or sides.flat_map(side => @own_words(side, library)).sum(span => span.size()) >= least_own_words
}

// The stretches of unmatched words that aren't citations, in some part of the sentence.
fn Target.own_words(self, within: Span, library: Library) -> List<Span> {
  cited = citations_around(self, @borrowed(), library.sources)
  var stretches = List<Span>()
  for at in within.start..within.end {
    if @review.categories[at] != :unmatched or cited.any(found => found.span.has(at)) { continue }
    if @is_readings_attribution(at) { continue }
    if stretches.last()?.end != at { stretches.push(Span { start: at, end: at }) }
    stretches[stretches.size - 1].end = at + 1
  }

  stretches
}

// Whether this word gives credit, and came from the reading along with the matched words.
pub fn Target.is_readings_attribution(self, at: Int) -> Bool {
  @review.attributed.has(at) and @warning.links.any(link => {
    every word in min(at, link.draft)..=max(at, link.draft) {
      @source.prose.words.get(word + link.source - link.draft)?.key == @review.draft.words[word].key
    }
  })
}

// The words that make way for the source's, when they're quoted where they stand.
fn Target.stretches_in_place(self) -> List<Span> {
  marks = @marks()
  if marks.is_empty() { [draft_span(@warning.links)] } else { marks.map(one => @quoted_part(one)) }
}

// The stretches in marks that have some of the matched words, but not all.
fn Target.quotations_in_the_way(self) -> List<Span> {
  ours = draft_span(@warning.links)
  quoted_spans(@review.draft).filter(span => span.overlaps(ours) and not span.covers(ours))
}

// Words can't be quoted where they stand if stray marks around them would spoil the result, or
// if a block has a citation that leaves no room for a page.
fn Target.can_quote_in_place(self, library: Library) -> Bool {
  quoted = @quoted(:matched_words, "1", library)
  after = @outcome(quoted.revision, library)
  after.categories.get(quoted.first_word(after)) == Category.quoted
}

// A page that the sentence already cites for this reading is kept, unless another is `typed`.
pub fn Target.quote(self, extent: Extent, typed: Str, library: Library) -> Revision {
  @quoted(extent, typed, library).revision
}

fn Target.quoted(self, extent: Extent, typed: Str, library: Library) -> Quoted {
  if extent == :matched_words and @corrected(typed, library) is some(quoted) { return quoted }
  plan = @usual_plan(extent, typed, library)
  usual = @carry_out(plan, extent)
  written = Prose(usual.revision.added)
  named = named_sources(written, Span { start: 0, end: written.words.size }, library.sources)
  if named.size < 2 and @warning.concern != :misquoted or @gets_tick(usual, library) {
    return usual
  }

  // Her citation may be too far off to give credit, so a new one follows the words. If another
  // reading could be meant, it says more, until it's plain which.
  title = title_of(@source)
  dated = Form(@source, [], :apa)
  var forms: List<Form> = [plan.form]
  if named.size >= 2 {
    forms += [Form { ..plan.form, title }, dated, Form { ..dated, title }]
  }

  for form in forms {
    fuller = @carry_out(Plan { form, typed: plan.page(@review.draft) }, extent)
    if @gets_tick(fuller, library) { return fuller }
  }

  usual
}

fn Target.gets_tick(self, quoted: Quoted, library: Library) -> Bool {
  @has_tick(@outcome(quoted.revision, library), quoted, library)
}

fn Target.has_tick(self, after: Review, quoted: Quoted, library: Library) -> Bool {
  first = quoted.first_word(after)
  after.quotations.any(quotation => {
    quotation.span.has(first)
      and quotation.standing is :credited(passage)
      and library.sources[passage.source].reading == @source.reading
  })
}

// A quotation that only lacks its credit gets it from a citation of the wrong reading, once that's
// corrected, unless another quotation would lose its own.
fn Target.corrected(self, typed: Str, library: Library) -> Quoted? {
  if @warning.concern != :uncredited { return none }
  (words, sources, form) = (@borrowed(), library.sources, @form(library))
  wrong = try wrong_citation(self, words, sources)
  var plan = Plan { form, typed: "", is_rest_given: true }
  var page = Plan { form, typed, cited: wrong }.page(@review.draft)

  // With "Lee (2019) says", a new page belongs after the quotation.
  if wrong.page.size() == 0 and names_before(wrong, self, sources) is not none {
    plan = Plan { ..plan, typed, cited: own_citation(self, words, sources) }
    page = ""
  }

  plan.corrections = corrections(wrong, form, page, self, sources)
  quoted = @carry_out(plan, :matched_words)
  after = @outcome(quoted.revision, library)
  var kept = ticks_of(after)
  for tick in ticks_of(@review) { _ = kept.remove(try kept.find(tick)) }
  if @has_tick(after, quoted, library) { quoted } else { none }
}

fn ticks_of(review: Review) -> List<Standing> {
  review.quotations
    .filter(quotation => quotation.is_credited())
    .map(quotation => quotation.standing)
}

fn Target.usual_plan(self, extent: Extent, typed: Str, library: Library) -> Plan {
  (words, sources) = (@borrowed(), library.sources)
  var plan = Plan { form: @form(library), typed }

  // If the sentence cites the author's other reading, its name and its pages are that one's.
  if miscited_by(@review.draft, @sentence(), words, @source, sources) is none {
    plan.cited = own_citation(self, words, sources)
    plan.is_rest_given = gives_the_rest(self, plan.form, words, sources)
  }

  // "According to" gives everything but a title.
  if extent == :whole_sentence { plan.is_rest_given = plan.form.title.is_empty() }
  plan
}

fn Target.carry_out(self, plan: Plan, extent: Extent) -> Quoted {
  if extent == :whole_sentence { return @introduce_original(plan) }
  if @marks().is_empty() { @quote_in_place(plan) } else { @mend_quotation(plan) }
}

// The matched words, or all that's between the marks that are around them.
fn Target.borrowed(self) -> Span { @marks().first() else draft_span(@warning.links) }

// What's between her marks, if the words are to be mended there. The citation goes with the first.
fn Target.marks(self) -> List<Span> {
  if @warning.concern == :misquoted { return misquoted_spans(@review, @warning) }
  if @marks_around(draft_span(@warning.links)) is some(quoted) { [quoted] } else { [] }
}

fn Target.marks_around(self, words: Span) -> Span? {
  quoted_spans(@review.draft).first_where(span => span.covers(words))
}

fn Target.introduce_original(self, plan: Plan) -> Quoted {
  cited = plan.citation(plan.page(@review.draft))
  (start, end) = bounds_of(@source.prose, @warning.passage.span)
  var words: Text = @tidied(@source.prose.wording(start, end)).trim_end_chars(ascii_set(".,;:"))
  if words.ends_with(@source.prose.spelling(@warning.passage.span.end - 1)) {
    words += @last_stop(@warning.passage.span)
  }

  ending = if not cited.is_empty() { "”{cited}." } else if has_stop(words) { "”" } else { ".”" }
  opening = "According to {plan.form.in_sentence()}, “"
  revision = @replacement(opening + words + ending)
  Quoted { revision, start: revision.start + opening.size }
}

fn Target.quote_in_place(self, plan: Plan) -> Quoted {
  var ours = draft_span(@warning.links), theirs = source_span(@warning.links)
  while @takes_in(ours.start - 1, theirs.start - 1, open_brackets(@review.draft, ours) < 0) {
    ours.start -= 1
    theirs.start -= 1
  }

  while @takes_in(ours.end, theirs.end, open_brackets(@review.draft, ours) > 0) {
    ours.end += 1
    theirs.end += 1
  }

  var (start, end) = phrase_bounds(@review.draft, ours)
  var (cited, edits) = @citation_for(ours, plan)
  edits += bare_footnote(@review.draft, end)

  // Her own full stop goes inside the marks with an abbreviation, unless her sentence needs it.
  stop = @last_stop(theirs)
  gap = @review.draft.gap_before(ours.end)
  if not stop.is_empty() and gap.starts_with(".") and not gap.starts_with("..") {
    if cited.is_empty() or not @stop_ends_sentence(ours) { end += 1 }
  }

  text = "“{@source_words(theirs, ours, phrase_bounds(@source.prose, theirs))}{stop}”{cited}"
  old_marks = @quotations_in_the_way()
    .flat_map(span => mark_bounds(@review.draft, span))
    .map(((from, to)) => Edit { start: from, end: to, text: "" })
  @splice(
    Edit { start, end, text },
    old_marks.filter(mark => mark.end <= start or end <= mark.start) + edits,
  )
}

// The full stop that the last of the source's words needs, if it's an abbreviation.
fn Target.last_stop(self, theirs: Span) -> Str {
  if has_own_stop(@source.prose, theirs.end - 1) { "." } else { "" }
}

// Whether the one full stop after her words ends the sentence, even if it's an abbreviation's.
fn Target.stop_ends_sentence(self, ours: Span) -> Bool {
  draft = @review.draft
  gap = draft.punctuation_before(ours.end)
  rest = unicode.split_prefix_where(gap.strip_prefix(".") else return false, is_quote_mark).1
  rest.first_chars(1).is_blank()
    and (ours.end == draft.words.size
      or ours.end == @sentence().end and rest.has('\n')
      or draft.is_capitalized(ours.end)
        and not rest.has('(')
        and not precedes_name(draft, ours.end - 1))
}

// Removes the 12 of "tissues.12", if the quotation ends at that word. After a closing mark, it
// would be taken for a word.
fn bare_footnote(draft: Prose, word_end: Int) -> List<Edit> {
  start = word_end + 1
  if not draft.debris.has(start) or draft.debris.has(word_end) or not draft.text[start].is_digit() {
    return []
  }

  var end = start
  while draft.debris.has(end) { end += 1 }
  [Edit { start, end, text: "" }]
}

// A warning leaves out terms and attributions, but a quotation would read oddly if it stopped short
// of a term, or in the middle of "(see Smith, 2017)".
fn Target.takes_in(self, ours: Int, theirs: Int, is_in_brackets: Bool) -> Bool {
  @sentence().has(ours)
    and @warning.passage.span.has(theirs)
    and (@review.categories[ours] == :term or is_in_brackets and @review.attributed.has(ours))
    and @review.draft.words[ours].key == @source.prose.words[theirs].key
    and @marks_around(Span { start: ours, end: ours + 1 }) is none
}

// The marks are there already, so this corrects the words between them and adds any missing credit.
fn Target.mend_quotation(self, plan: Plan) -> Quoted {
  (draft, marks) = (@review.draft, @marks())
  quoted = marks[0]
  Edit { start, end, text: words } = @mended_words(quoted)
  var (cited, edits) = @citation_for(quoted, plan)
  edits += plan.corrections + marks[1..].map(other => @mended_words(other))

  // A block's line can end with only one citation or signature.
  gap = draft.gap_before(quoted.end)
  is_signed = @warning.concern == :misquoted
    and not cited.is_empty()
    and quoted.end < draft.words.size
    and not gap.has('\n')
    and is_block(draft, quoted)
  if is_signed {
    edits.insert(0, beside_signature(draft, quoted, cited))
    cited = ""
  }

  next_edit = edits.map(change => change.start).filter(at => at >= end).min() else draft.text.size

  // A footnote that's outside her marks isn't for Correct the quotation to drop.
  reach = if @warning.concern == :misquoted and not is_block(draft, quoted) {
    draft.gap_start(quoted.end) + split_at_closing(draft, quoted.end).0.size
  } else {
    bounds_of(draft, quoted).1
  }

  closed = max(end, min(reach, next_edit))
  last = max(end, draft.words[quoted.end - 1].end)
  var closing: Text = draft.text[last..closed]
  if any at in last..closed { draft.debris.has(at) } {
    closing = without_footnotes(with_brackets(closing))
  }

  mended = cite_quotation(
    words + draft.text[end..last] + closing.trim_end(),
    cited,
    @stop_ends_sentence(quoted),
  )
  touches_next = draft.words.get(quoted.end)?.start == closed
  text = if touches_next and mended.ends_with(")") { "{mended} " } else { mended }
  @splice(Edit { start, end: closed, text }, edits)
}

// Puts a block's citation into the parenthesis that follows it, or else above its signature.
fn beside_signature(draft: Prose, block: Span, cited: Str) -> Edit {
  next = draft.words[block.end].start
  if draft.gap_before(block.end).ends_with("(") {
    return Edit { start: next, end: next, text: "{cited.trim_prefix(" (").trim_suffix(")")}; " }
  }

  start = bounds_of(draft, block).1
  Edit { start, end: next - draft.text[start..next].trim_start().size, text: "{cited}\n" }
}

// Puts the source's words in the place of the matched ones that are between these marks.
fn Target.mended_words(self, quoted: Span) -> Edit {
  ours = @quoted_part(quoted)
  (start, end) = @compared_bounds(@review.draft, ours, ours)
  if @warning.concern == :uncredited {
    return Edit { start, end, text: @review.draft.text[start..end] }
  }

  theirs = @meant_by(ours)
  words = @source_words(theirs, ours, @compared_bounds(@source.prose, theirs, ours))
  stop = if @review.draft.text[end..].starts_with(".") { "" } else { @last_stop(theirs) }
  Edit { start, end, text: words + stop }
}

// A phrase's bounds in either text, with the comparison at each end where `ours` has one.
fn Target.compared_bounds(self, prose: Prose, phrase: Span, ours: Span) -> (Int, Int) {
  var (start, end) = phrase_bounds(prose, phrase)
  words = @review.draft.words
  if not words[ours.start].signs.lead.is_empty() {
    start -= comparison_ending(prose.text[..start]).size
  }

  if not words[ours.end - 1].signs.trail.is_empty() {
    end += comparison_starting(prose.text[end..]).size
  }

  (start, end)
}

// The matched words that are `quoted`, widened as far as the marks, ellipses or brackets around
// them.
fn Target.quoted_part(self, quoted: Span) -> Span {
  var part = draft_span(links_in(quoted, @warning))
  for quotation in @review.quotations {
    if quotation.span.overlaps(part) { part = part.joined(quotation.span) }
  }

  Span { start: max(part.start, quoted.start), end: min(part.end, quoted.end) }
}

// The source's words that an inexact quotation was meant to be. It may run over several of the
// source's sentences, each with a warning of its own, and its first or last word may be the slip.
fn Target.meant_by(self, part: Span) -> Span {
  all = @review.warnings
    .filter(other => other.passage.source == @warning.passage.source)
    .flat_map(other => links_in(part, other))
  links = if source_span(all).size() <= part.size() * 2 { all } else { links_in(part, @warning) }
  (ours, theirs) = (draft_span(links), source_span(links))

  // It stops short of the source's words that she has just outside it.
  var limit = @source.sentences_around(theirs)
  for link in @warning.links {
    if link.draft == part.start - 1 and link.source < theirs.start {
      limit.start = max(limit.start, link.source + 1)
    }

    if link.draft == part.end and link.source >= theirs.end {
      limit.end = min(limit.end, link.source)
    }
  }

  Span {
    start: max(limit.start, theirs.start - (ours.start - part.start)),
    end: min(limit.end, theirs.end + (part.end - ours.end)),
  }
}

// The citation to put after the `quoted` words, and any change to one that the sentence has.
fn Target.citation_for(self, quoted: Span, plan: Plan) -> (Text, List<Edit>) {
  (draft, page) = (@review.draft, plan.page(@review.draft))
  cited = plan.cited else return (plan.citation(page), [])
  if cited.span.overlaps(quoted) { return (plan.citation(page), []) }
  if serves_other_quotation(cited, self, quoted) or plan.is_rest_given and plan.typed.is_blank() {
    return (plan.citation(plan.typed), [])
  }

  if is_only_ours(cited, self) {
    return ("", [rewording(draft, cited.name.joined(cited.page), plan.form.citation(page: page))])
  }

  figures = cited.year.joined(cited.page)
  has_name = @source.byline.is_named(draft, cited.name) or cited.has_name_inside(draft)
  if not plan.is_rest_given and not has_name and not has_foreign_year(cited, self) {
    return ("", [rewording(draft, figures, plan.form.citation(page: page))])
  }

  // Only the page is changed. After a year, it needs its "p." in either style.
  style: Style = if cited.year.size() > 0 { :apa } else { plan.form.style }
  if plan.typed.is_blank() { return (plan.citation(""), []) }
  (plan.citation(""), [rewording(draft, cited.page, style.locator(page))])
}

// Puts `text` in the place of some of a citation's words.
pub fn rewording(draft: Prose, words: Span, text: Text) -> Edit {
  end = draft.words[words.end - 1].end + citation_tail(draft, words.end).size
  (gap, marks) = unicode.split_suffix_where(
    draft.gap_before(words.start),
    char => is_quote_mark(char) or char == '*',
  )

  // A title's opening mark goes with it.
  opening = if gap.ends_with("(") or gap.ends_with(" ") { marks.size } else { 0 }
  Edit { start: draft.words[words.start].start - opening, end, text }
}

// The source's words, with the capital or small first letter that suits their place in the draft.
fn Target.source_words(self, theirs: Span, ours: Span, bounds: (Int, Int)) -> Text {
  words = @source.prose.wording(bounds.0, bounds.1)
  (our_first, their_first) = (@review.draft.words[ours.start], @source.prose.words[theirs.start])
  if our_first.key == their_first.key
      and our_first.signs.suffix == their_first.signs.suffix
      and our_first.signs.settings == their_first.signs.settings {
    return @tidied(
      words.replace_first(@source.prose.spelling(theirs.start), @review.draft.spelling(ours.start))
    )
  }

  initial = words.first_chars(1)
  @tidied(
    if ours.start == @sentence().start {
      unicode.upper(initial) + words[initial.size..]
    } else {
      words
    }
  )
}

fn Target.tidied(self, words: Str) -> Text {
  tidy(words, "{@review.draft.text} {@source.prose.text}")
}

// Revises the sentence by putting in the quotation, and making any other edits. None overlap.
fn Target.splice(self, quotation: Edit, others: [Edit]) -> Quoted {
  edits = (others + [quotation]).sorted_by(change => change.start)
  bounds = bounds_of(@review.draft, @sentence())
  (start, end) = (min(bounds.0, edits[0].start), max(bounds.1, edits[edits.size - 1].end))
  draft = @review.draft.text
  var added = "", done = start
  for change in edits {
    added += draft[done..change.start] + change.text
    done = change.end
  }

  shift = others
    .filter(change => change.start < quotation.start)
    .sum(change => change.text.size - (change.end - change.start))
  Quoted {
    revision: Revision { start, removed: draft[start..end], added: added + draft[done..end] },
    start: quotation.start + shift,
  }
}

fn links_in(words: Span, warning: Warning) -> List<Link> {
  warning.links.filter(link => words.has(link.draft))
}

fn draft_span(links: [Link]) -> Span { span_of(links.map(link => link.draft)) }

fn source_span(links: [Link]) -> Span { span_of(links.map(link => link.source)) }

fn span_of(positions: [Int]) -> Span {
  sorted = positions.sorted()
  Span { start: sorted[0], end: sorted[sorted.size - 1] + 1 }
}

// How many more brackets these words open than they close.
fn open_brackets(prose: Prose, span: Span) -> Int {
  (start, end) = phrase_bounds(prose, span)
  prose.text[start..end].count("(") - prose.text[start..end].count(")")
}

// Where some words are in the text, with a sign or a bracket at either end that they need.
fn phrase_bounds(prose: Prose, span: Span) -> (Int, Int) {
  var start = prose.words[span.start].start, end = prose.words[span.end - 1].end
  (before, after) = (prose.gap_before(span.start), prose.gap_before(span.end))
  unclosed = prose.excerpt(span).count("(") - prose.excerpt(span).count(")")
  if before.ends_with("(") and unclosed < 0 { start -= 1 }
  if after.starts_with(")") and unclosed > 0 { end += 1 }
  (start - prose.sign_before(span.start).size, end + prose.unit_after(span.end - 1).size)
}
