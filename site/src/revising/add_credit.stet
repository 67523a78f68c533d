// Add the credit: cites a quotation that's exact already, or corrects a citation that puts it down
// to the wrong one of its author's readings.
import ../rules/clues { named_sources }
import ../rules/credit { is_introduced }
import ../rules/library { Library }
import ../rules/quotations { Standing }
import ../rules/review { Review }
import ../rules/sources { Source }
import ../rules/styles { Form }
import ../text/citations { Citation }
import ../text/prose { Prose }
import ../text/span { Span }
import ./mending { Mending, kept_words }
import ./plans { Plan }
import ./sentence_citations { citations_of, is_for_other_reading, citation_to_reuse }
import ./splicing { Edit, Quoted, rewording }
import ./target { Target }

pub fn add_credit(target: Target, plan: Plan, corrections: [Edit] = []) -> Quoted {
  quoted = target.borrowed()
  var mending = Mending(quoted, kept_words(target, quoted), plan, target)
  mending.other_edits.extend(corrections)
  mending.carry_out(target)
}

// Gives the credit by correcting a citation of the wrong reading. It's none if there's no such
// citation, or if another quotation would lose its own credit.
pub fn add_credit_by_correcting(target: Target, typed: Str, library: Library) -> Quoted? {
  (words, sources, form) = (target.borrowed(), library.sources, target.form(library))
  wrong = try wrong_citation(target, words, sources)
  var plan = Plan { form, typed: "", is_rest_given: true }
  var page = Plan { form, typed, cited: wrong }.page(target.review.draft)

  // With "Lee (2019) says", a new page belongs after the quotation.
  if wrong.page.size() == 0 and names_before(wrong, target, sources) is not none {
    plan = Plan { ..plan, typed, cited: citation_to_reuse(target, words, sources) }
    page = ""
  }

  quoted = add_credit(target, plan, corrections_to(wrong, form, page, target, sources))
  after = target.outcome(quoted.revision, library)
  var kept = ticks_of(after)
  for tick in ticks_of(target.review) { _ = kept.remove(try kept.find(tick)) }
  if quoted.has_tick(after, target.source.reading, sources) { quoted } else { none }
}

fn ticks_of(review: Review) -> List<Standing> {
  review.quotations
    .filter(quotation => quotation.is_credited())
    .map(quotation => quotation.standing)
}

// Of several, it's the first after the `quoted` words, or else the last before them. It's none if
// that one comes straight after another credited quotation.
fn wrong_citation(target: Target, quoted: Span, sources: [Source]) -> Citation? {
  wrong = sentences_around(target, quoted)
    .flat_map(sentence => citations_of(target, sentence, sources))
    .filter(
      cited => not cited.span.overlaps(quoted) and is_for_other_reading(cited, target, sources)
    )
  found = try (wrong.first_where(cited => cited.span.start >= quoted.end) else wrong.last())
  is_taken = target.review.quotations.any(other => {
    other.is_credited() and other.span.end == found.span.start
  })

  if is_taken { none } else { found }
}

// The quotation's own sentence, with any that introduces or signs it.
fn sentences_around(target: Target, quoted: Span) -> List<Span> {
  (review, draft) = (target.review, target.review.draft)
  own = review.sentence_at(quoted.start)
  review.sentences.filter(sentence => {
    sentence == own
      or sentence.end == own.start and is_introduced(draft, own)
      or sentence.start == quoted.end
        and (draft.follows_dash(quoted.end) or draft.gap_before(quoted.end).ends_with("("))
  })
}

// What's between a citation's brackets.
fn inside_of(cited: Citation, draft: Prose) -> Span {
  if cited.has_name_inside(draft) {
    cited.name.joined(cited.page)
  } else {
    cited.year.joined(cited.page)
  }
}

// The authors' names, if they're in the sentence just before the brackets, as in "Lee (2019)".
fn names_before(cited: Citation, target: Target, sources: [Source]) -> Span? {
  draft = target.review.draft
  start = inside_of(cited, draft).start
  before = Span { start: target.review.sentence_at(start).start, end: start }
  name = try target.source.byline.places(draft, before).last()
  namings = named_sources(draft, name, sources)
    .map(position => sources[position].byline.naming(draft, name))
    .filter(naming => naming.words.end == start)
  widest = try namings.max_by(naming => naming.core.size())
  if draft.gap_before(start).cut('(').0.trim() is "" | "." { widest.core } else { none }
}

fn corrections_to(
  cited: Citation,
  form: Form,
  page: Str,
  target: Target,
  sources: [Source],
) -> List<Edit> {
  (draft, byline) = (target.review.draft, target.source.byline)
  inside = inside_of(cited, draft)
  names = names_before(cited, target, sources)
    else return [rewording(draft, inside, form.citation(page: page))]
  var edits: List<Edit> = [rewording(draft, inside, form.after_names(page))]
  are_right = byline.places(draft, names).any(name => {
    byline.naming(draft, name).has_all and not byline.is_outdone(draft, name, sources)
  })

  if not are_right {
    // The stop of an "et al." goes with it.
    stop = if draft.gap_before(names.end).starts_with(".") { 1 } else { 0 }
    (start, end) = (draft.words[names.start].start, draft.words[names.end - 1].end + stop)
    edits.push(Edit { start, end, text: form.subject })
  }

  edits
}
