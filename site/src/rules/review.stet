// Checks a whole draft against the library.
import ../matching/alignment { Link }
import ../matching/closeness { weight }
import ../matching/vocabulary { Token, tokens_of }
import ../text/prose { Prose, Word }
import ../text/quote_marks { quoted_spans, turn_slipped_marks }
import ../text/sentences { sentences_of }
import ../text/span { Span }
import ./library { Library, Original }
import ./quotations {
  Quotation, check_quotation, is_credited, is_exact, is_truthful, is_well_quoted,
}
import ./runs { Weighed, missed_runs }
import ./searches { Searches, no_searches, search }
import ./sources { Passage, Source }
import ./terms { Term, is_listed, is_spelled_out }
import ./verdict { Category, Verdict, exemptions_of, is_warned_of, judge }
import ./warnings { Concern, Warning, is_backed }

// Fewer words than this in quotation marks are more likely a figure of speech than a quotation.
pub const least_quotation_size = 3

pub type Review {
  pub readonly draft: Prose,
  pub readonly sentences: List<Span>,
  pub readonly quotations: List<Quotation>,
  pub readonly categories: List<Category>,
  pub readonly warnings: List<Warning>,
  pub readonly searched: Searches,
}
  // Each word has exactly one category, and is in exactly one sentence.
  claim @categories.size == @draft.words.size
  claim every at in 0..@draft.words.size { @sentences.count(sentence => sentence.has(at)) == 1 }
  // The summary agrees with the notes and the warnings.
  claim every at, category in @categories { (category == :quoted) == is_credited(@quotations, at) }
  claim every at, category in @categories {
    (category is :copied | :close) == is_warned_of(@warnings, at)
  }

// Passing what an `earlier` review searched for makes this quicker, and doesn't change the answer.
pub fn Review.new(
  text: Str,
  library: Library,
  listed: [Text],
  earlier: Searches = no_searches,
) -> Review {
  // What's reviewed is the student's text.
  claim result.draft.text == text and result.draft.words == Prose(text).words

  // Every warning has actual words of a given reading to show.
  claim every warning in result.warnings { is_backed(warning, result.draft.words, library.sources) }

  // Without readings, the page says nothing of where a word came from.
  claim if library.sources.is_empty() {
    every category in result.categories { category is :term | :unmatched }
  }

  // A word is counted as quoted just when it's between marks, and a reading that's credited there
  // has the quotation. The reading that a note names has the words.
  claim every at, category in result.categories {
    (category == :quoted) == is_in_good_quotation(
      result.draft,
      quoted_spans(result.draft),
      result.sentences,
      library.sources,
      at,
    )
  }

  claim every quotation in result.quotations {
    is_truthful(quotation, result.draft.words, library.sources)
  }

  // A word is counted as a term just when it's part of one that she listed, and isn't quoted.
  claim every at, category in result.categories {
    (category == :term)
      == (is_listed(listed.map(term => Term(term)), result.draft.words, at) and category != :quoted)
  }

  claim every at in 0..result.draft.words.size {
    if is_spelled_out(listed, result.draft.words, at) { not is_warned_of(result.warnings, at) }
  }

  draft = read_draft(text, library.sources)
  quoted = quoted_spans(draft)
  sentences = sentences_of(draft, quoted)
  quotations = check_quotations(draft, quoted, sentences, library.sources)
  terms = listed.map(term => Term(term))
  exemptions = exemptions_of(draft.words, quotations, terms)
  tokens = tokens_to_compare(draft, exemptions)
  uncredited = quotations.filter_map(quotation => missing_credit(quotation, tokens, library))
  free = comparable(exemptions, uncredited)
  (originals, searched) = search(library, tokens, sentences, free, earlier)

  found =
    uncredited + originals.map(original => noting_misquotation(warning_of(original), quotations))
  weights = tokens.map(weight)
  unmatched = still_unmatched(exemptions, found, draft.words, library.sources)
  missed = missed_runs(Weighed { words: draft.words, weights, free }, sentences, unmatched, library)

  var proposed = found + missed.map(warning => noting_misquotation(warning, quotations))
  proposed.sort_by(warning => warning.links[0].draft)
  Verdict { categories, warnings } =
    judge(draft.words, library.sources, quotations, terms, proposed)
  Review { draft, sentences, quotations, categories, warnings, searched }
}

fn still_unmatched(
  exemptions: [Category],
  found: [Warning],
  draft: [Word],
  sources: [Source],
) -> List<Bool> {
  var unmatched = exemptions.map(category => category == :unmatched)
  for warning in found {
    if not warning.has_evidence(draft, sources) { continue }
    for link in warning.links { unmatched[link.draft] = false }
  }

  unmatched
}

fn read_draft(text: Str, sources: [Source]) -> Prose {
  claim result.text == text and result.words == Prose(text).words

  turn_slipped_marks(Prose(text), (prose, span) => is_exact(prose, span, sources))
}

fn check_quotations(
  draft: Prose,
  quoted: [Span],
  sentences: [Span],
  sources: [Source],
) -> List<Quotation> {
  claim every quotation in result { is_truthful(quotation, draft.words, sources) }
  claim every at: Int {
    is_credited(result, at) == is_in_good_quotation(draft, quoted, sentences, sources, at)
  }

  quoted.flat_map(
    marked => check_quotation(draft, marked, sentence_with(marked.start, sentences), sources)
  )
}

spec fn is_in_good_quotation(
  draft: Prose,
  quoted: [Span],
  sentences: [Span],
  sources: [Source],
  at: Int,
) -> Bool {
  opaque
  any marked in quoted {
    is_well_quoted(draft, marked, sentence_with(marked.start, sentences), sources, at)
  }
}

pub fn Review.sentence_at(self, word: Int) -> Span { sentence_with(word, @sentences) }

fn sentence_with(word: Int, sentences: [Span]) -> Span {
  sentences.first_where(sentence => sentence.has(word)) else panic("every word is in a sentence")
}

// A term still helps to line two sentences up, but adds nothing to the case against one.
fn tokens_to_compare(draft: Prose, exemptions: [Category]) -> List<Token> {
  var tokens = tokens_of(draft.words)
  for at, category in exemptions {
    if category == :term { tokens[at].role = :stock }
  }

  tokens
}

// An exact quotation has been dealt with already, whether it has its credit or not.
fn comparable(exemptions: [Category], uncredited: [Warning]) -> List<Bool> {
  var free = exemptions.map(category => category != :quoted)
  for link in uncredited.flat_map(warning => warning.links) { free[link.draft] = false }
  free
}

fn missing_credit(quotation: Quotation, tokens: [Token], library: Library) -> Warning? {
  :uncredited(passage) = quotation.standing else return none
  span = quotation.span
  if tokens[span.start..span.end].count(token => token.role != :stock) < least_quotation_size {
    return none
  }

  links = List.filled_by(span.size(), at => {
    Link { draft: span.start + at, source: passage.span.start + at, likeness: :copied }
  })

  shown = library.sources[passage.source].sentences_around(passage.span)
  Warning { concern: :uncredited, passage: Passage { ..passage, span: shown }, links }
}

fn warning_of(original: Original) -> Warning {
  concern: Concern = match original.closeness.kind {
    :copied => :copied
    :reworded => :reworded
    :shape => :shape
  }

  Warning { concern, passage: original.passage, links: original.closeness.links }
}

fn noting_misquotation(warning: Warning, quotations: [Quotation]) -> Warning {
  inexact = quotations.filter(quotation => quotation.standing is :not_found)
  misquoted = warning.links.count(link => inexact.any(quotation => quotation.span.has(link.draft)))
  if misquoted * 2 > warning.links.size {
    Warning { ..warning, concern: :misquoted }
  } else {
    warning
  }
}
