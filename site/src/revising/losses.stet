// Works out what a way of quoting would take from the student, which she has to be told first.
import ../rules/library { Library }
import ../rules/review { Review }
import ../text/span { Span }
import ./own_writing { has_own_writing, least_own_words, own_words }
import ./quoting { Extent, quote }
import ./target { Target }

pub data Loss {
  takes_rest: Bool = false,
  own: List<Text> = [],      // Her own words that would go, if `takes_rest` doesn't say so already
  removed: List<Text> = [],  // Credited quotations that would be replaced
  spoiled: List<Text> = [],  // Those that would stay, but lose their credit or a mark's partner
}

pub fn loss_from(target: Target, extent: Extent, library: Library) -> Loss {
  draft = target.review.draft
  var loss = Loss {
    takes_rest: extent == :whole_sentence
      and (target.button().keeps_to_her_marks or has_own_writing(target, library)),
  }

  replaced = replaced_words(target, extent)
  own = replaced.flat_map(stretch => own_words(target, stretch, library))
  if not loss.takes_rest and own.sum(span => span.size()) >= least_own_words {
    loss.own = own.map(span => Text(draft.excerpt(span)))
  }

  // New marks also undo any quotation that the matched words run into, though its words stay.
  has_new_marks = extent == :matched_words and target.marks().is_empty()
  undone = if has_new_marks { replaced + target.quotations_in_the_way() } else { replaced }
  after = target.outcome(quote(target, extent, "", library), library)
  var surviving = credited_spans(after).map(span => Text(after.draft.excerpt(span)))
  for quoted in credited_spans(target.review) {
    words = Text(draft.excerpt(quoted))
    if undone.any(span => span.overlaps(quoted)) {
      loss.removed.push(words)
    } else if surviving.find(words) is some(at) {
      _ = surviving.remove(at)
    } else {
      loss.spoiled.push(words)
    }
  }

  loss
}

// The words that make way for the source's.
fn replaced_words(target: Target, extent: Extent) -> List<Span> {
  if extent == :whole_sentence { return [target.sentence()] }
  marks = target.marks()
  if marks.is_empty() { [target.matched()] } else { marks.map(one => target.quoted_part(one)) }
}

fn credited_spans(review: Review) -> List<Span> {
  review.quotations.filter(quotation => quotation.is_credited()).map(quotation => quotation.span)
}
