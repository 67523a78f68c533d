// Mends a quotation that has its marks already. Each of the three buttons may do that.
import ../matching/alignment { draft_span, source_span }
import ../text/prose { Prose }
import ../text/sentences { bounds_of }
import ../text/signs { comparison_ending, comparison_starting }
import ../text/span { Span }
import ./citing { cite_quotation, stop_ends_sentence }
import ./plans { Plan }
import ./source_words { last_stop, phrase_bounds, source_words }
import ./splicing { Edit, Quoted, splice }
import ./target { Target }

// `quoted` is what's between her marks, and `words` rewrites the matched part of it. The citation
// that's `cited` goes in among the closing marks and stops, which reach to the byte at `reach`.
pub data Mending { quoted: Span, words: Edit, cited: Text, other_edits: List<Edit>, reach: Int }

pub fn Mending.new(quoted: Span, words: Edit, plan: Plan, target: Target) -> Mending {
  (cited, other_edits) = plan.citation_for(quoted, target)
  Mending { quoted, words, cited, other_edits, reach: bounds_of(target.review.draft, quoted).1 }
}

pub fn Mending.carry_out(self, target: Target) -> Quoted {
  (draft, end) = (target.review.draft, @words.end)
  next_edit = @other_edits.map(change => change.start).filter(at => at >= end).min()
  closed = max(end, min(@reach, next_edit else draft.text.size))
  last = max(end, draft.words[@quoted.end - 1].end)
  mended = cite_quotation(
    @words.text + draft.text[end..last] + draft.without_debris(last, closed).trim_end(),
    @cited,
    stop_ends_sentence(target, @quoted),
  )
  touches_next = draft.words.get(@quoted.end)?.start == closed
  text = if touches_next and mended.ends_with(")") { "{mended} " } else { mended }
  splice(target, Edit { start: @words.start, end: closed, text }, @other_edits)
}

// Leaves the matched words that are between these marks as they are.
pub fn kept_words(target: Target, quoted: Span) -> Edit {
  (draft, ours) = (target.review.draft, target.quoted_part(quoted))
  (start, end) = compared_bounds(target, draft, ours, ours)
  Edit { start, end, text: draft.text[start..end] }
}

// Puts the source's words in their place.
pub fn mended_words(target: Target, quoted: Span) -> Edit {
  (draft, ours) = (target.review.draft, target.quoted_part(quoted))
  (start, end) = compared_bounds(target, draft, ours, ours)
  theirs = meant_by(target, ours)
  bounds = compared_bounds(target, target.source.prose, theirs, ours)
  stop = if draft.text[end..].starts_with(".") { "" } else { last_stop(target, theirs) }
  Edit { start, end, text: source_words(target, theirs, ours, bounds) + stop }
}

// A phrase's bounds in either text, with the comparison at each end where `ours` has one.
fn compared_bounds(target: Target, prose: Prose, phrase: Span, ours: Span) -> (Int, Int) {
  var (start, end) = phrase_bounds(prose, phrase)
  words = target.review.draft.words
  if not words[ours.start].signs.lead.is_empty() {
    start -= comparison_ending(prose.text[..start]).size
  }

  if not words[ours.end - 1].signs.trail.is_empty() {
    end += comparison_starting(prose.text[end..]).size
  }

  (start, end)
}

// The source's words that an inexact quotation was meant to be. It may run over several of the
// source's sentences, each with a warning of its own, and its first or last word may be the slip.
fn meant_by(target: Target, part: Span) -> Span {
  all = target.review.warnings
    .filter(other => other.passage.source == target.warning.passage.source)
    .flat_map(other => other.links_in(part))
  links = if source_span(all).size() <= part.size() * 2 {
    all
  } else {
    target.warning.links_in(part)
  }

  (ours, theirs) = (draft_span(links), source_span(links))

  // It stops short of the source's words that she has just outside it.
  var limit = target.source.sentences_around(theirs)
  for link in target.warning.links {
    if link.draft == part.start - 1 and link.source < theirs.start {
      limit.start = max(limit.start, link.source + 1)
    }

    if link.draft == part.end and link.source >= theirs.end {
      limit.end = min(limit.end, link.source)
    }
  }

  Span {
    start: max(limit.start, theirs.start - (ours.start - part.start)),
    end: min(limit.end, theirs.end + (part.end - ours.end)),
  }
}
