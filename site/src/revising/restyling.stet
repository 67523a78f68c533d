// Puts a draft's citations into the style that the student has chosen.
import ../rules/clues { named_sources }
import ../rules/full_citations { FullCitation, read_full, single_spaced }
import ../rules/quotations { Quotation }
import ../rules/review { Review, quotations_in }
import ../rules/sources { Passage, Source }
import ../rules/styles { Form, Style, title_of }
import ../text/parentheses { parentheses_in }
import ../text/prose { Prose }
import ../text/span { Span }
import ./own_citations { OwnCitation, own_citations, words_between }
import ./revision { Revision }

// A citation, or the text between two.
pub data Stretch { was: Text, now: Text, is_citation: Bool = false }

pub data Restyling { stretches: List<Stretch> }

// One of her citations. It's to be written in the first of the `ways`, or left if there are none.
type Choice { own: OwnCitation, ways: List<Text> }

pub fn Restyling.new(review: Review, sources: [Source], style: Style) -> Restyling {
  // The stretches are her whole draft, and each is either kept or is one citation, which means the
  // same reading and page as before.
  claim result.stretches.flat_map(stretch => stretch.was.bytes) == review.draft.text.bytes
  claim every stretch in result.stretches { is_harmless(stretch.was, stretch.now, sources, style) }

  text = review.draft.text
  var choices = own_citations(review.draft, sources, style).map(own => {
    Choice { own, ways: ways_to_write(text[own.start..own.end], own.cited, sources, style) }
  })

  // A citation that's clear by itself may be taken for another reading's, beside other mentions.
  loop {
    invariant are_harmless(choices, text, sources, style)

    restyling = carried_out(text, choices)
    unsettled = unsettled_quotations(review, restyling, sources)
    if unsettled.is_empty() { return restyling }
    for position in Set.of(
      unsettled.map(credit => likeliest_cause(credit, choices, review, sources))
    ) {
      _ = choices[position].ways.remove(0)
    }
  }
}

spec fn is_harmless(was: Str, now: Str, sources: [Source], style: Style) -> Bool {
  now == was
    or read_full(was, sources, style) is some(before)
      and read_full(now, sources, style) is some(after)
      and after.source == before.source
      and after.page == before.page
}

spec fn are_harmless(choices: [Choice], text: Str, sources: [Source], style: Style) -> Bool {
  every choice in choices {
    text.slice(choice.own.start, choice.own.end) is some(was)
      and every way in choice.ways { is_harmless(was, way, sources, style) }
  }
}

// Straight afterwards, Undo gives the draft back exactly.
pub proof fn undoes_exactly(restyling: Restyling) {
  spec revision = restyling.revision()
  claim revision.apply(revision.removed) == revision.added
  claim revision.reversed().apply(revision.added) == revision.removed
}

fn carried_out(text: Str, choices: [Choice]) -> Restyling {
  claim result.stretches.flat_map(stretch => stretch.was.bytes) == text.bytes
  claim every stretch in result.stretches {
    stretch.now == stretch.was or any choice in choices {
      text.slice(choice.own.start, choice.own.end) == stretch.was and choice.ways.has(stretch.now)
    }
  }

  var stretches = List<Stretch>(), done = 0
  for choice in choices {
    (between, was) = (text[done..choice.own.start], text[choice.own.start..choice.own.end])
    stretches.push(Stretch { was: between, now: between })
    stretches.push(Stretch { was, now: choice.ways.first() else was, is_citation: true })
    done = choice.own.end
  }

  stretches.push(Stretch { was: text[done..], now: text[done..] })
  Restyling { stretches }
}

// How many citations it changes.
pub fn Restyling.count(self) -> Int { @stretches.count(stretch => stretch.now != stretch.was) }

// It replaces the whole draft, so that neither it nor its Undo can land on some other citation
// after an edit.
pub fn Restyling.revision(self) -> Revision {
  claim result.start == 0
  claim result.removed.bytes == @stretches.flat_map(stretch => stretch.was.bytes)
  claim result.added.bytes == @stretches.flat_map(stretch => stretch.now.bytes)

  var removed = "", added = ""
  for stretch in @stretches {
    removed += stretch.was
    added += stretch.now
  }

  Revision { start: 0, removed, added }
}

// The usual way comes first. If the authors have a namesake among the readings, there's also the
// one with a title, which Quote it falls back on.
fn ways_to_write(was: Str, cited: FullCitation, sources: [Source], style: Style) -> List<Text> {
  claim if read_full(was, sources, style) == cited {
    every way in result { is_harmless(was, way, sources, style) }
  }

  source = sources[cited.source]
  form = Form(source, sources, style)
  usual = respelled(was, cited, form, sources) else return []
  titled = Form { ..form, title: title_of(source) }
  if titled == form or namesakes(source, sources).size < 2 { return [usual] }
  [usual, respelled(was, cited, titled, sources) else return [usual]]
}

// The positions of the sources that have any of this one's names.
fn namesakes(source: Source, sources: [Source]) -> List<Int> {
  names = Prose(source.reading.author)
  named_sources(names, Span { start: 0, end: names.words.size }, sources)
}

// What `was` there in this form, unless that would be read as some other reading or page.
fn respelled(was: Str, cited: FullCitation, form: Form, sources: [Source]) -> Text? {
  now = written(cited, form, sources[cited.source])
  if single_spaced(now) == single_spaced(was) { return was }

  // A bracket that a title leaves open, or closes, would take the citation's own.
  if parentheses_in("({now})").first() != (1, now.size + 1) { return none }
  reread = try read_full(now, sources, form.style)
  if reread.source == cited.source and reread.page == cited.page { now } else { none }
}

fn written(cited: FullCitation, form: Form, source: Source) -> Text {
  names = if cited.has_short_name { source.reading.short_name } else { form.names }
  page = if cited.label.is_empty() { form.style.label_roman(cited.page) } else { cited.page }
  citation = Form { ..form, names }.citation(page: cited.label + page)
  after = if citation.ends_with(".") { cited.after.trim_prefix(".") } else { cited.after[..] }
  cited.before + citation + after
}

// A credited quotation, which begins at the byte `start` of the draft as it was.
type Credit { start: Int, passage: Passage }

// The quotations that would lose their credit, or gain it, or have it from another reading.
fn unsettled_quotations(review: Review, restyling: Restyling, sources: [Source]) -> List<Credit> {
  if restyling.count() == 0 or review.quotations.is_empty() { return [] }
  (revised, quotations) = quotations_in(restyling.revision().added, sources)
  before = credits(review.draft, review.quotations, restyling, stretch => stretch.was.size)
  after = credits(revised, quotations, restyling, stretch => stretch.now.size)
  before.filter(credit => not after.has(credit)) + after.filter(credit => not before.has(credit))
}

// Those that are outside her citations, where a title that's cut short may pass for one.
fn credits(
  draft: Prose,
  quotations: [Quotation],
  restyling: Restyling,
  size_of: fn(Stretch) -> Int,
) -> List<Credit> {
  var found = List<Credit>(), start = 0, old_start = 0
  for stretch in restyling.stretches {
    end = start + size_of(stretch)
    for quotation in quotations {
      :credited(passage) = quotation.standing else continue
      at = draft.words[quotation.span.start].start
      if not stretch.is_citation and start <= at < end {
        found.push(Credit { start: old_start + at - start, passage })
      }
    }

    start = end
    old_start += stretch.was.size
  }

  found
}

// The nearest citation that can still give way. One of a namesake is likelier than any other, and
// so is one in the quotation's own sentence.
fn likeliest_cause(credit: Credit, choices: [Choice], review: Review, sources: [Source]) -> Int {
  alike = namesakes(sources[credit.passage.source], sources)
  sentence = review.sentence_at(words_between(review.draft, credit.start, credit.start).start)
  earlier = choices.count(choice => choice.own.start < credit.start)
  List
      .filled_by(choices.size, position => position)
      .filter(position => not choices[position].ways.is_empty())
      .min_by(position => {
        own = choices[position].own
        is_beside = sentence.overlaps(words_between(review.draft, own.start, own.end))
        distance = position - if is_beside { earlier } else { earlier - 1 }
        (
          not alike.has(own.cited.source),
          not is_beside,
          if is_beside { distance < 0 } else { distance > 0 },
          distance.abs(),
        )
      })
    else panic("a draft that isn't changed keeps its credit")
}
