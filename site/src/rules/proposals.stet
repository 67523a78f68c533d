// Gathers the warnings to be judged: for quotations without credit, for what the search finds, and
// for the long runs that it misses.
import ../matching/alignment { Link }
import ../matching/closeness { weight }
import ../matching/vocabulary { Role, Token, is_grammar, is_stock, tokens_of }
import ../text/prose { Word }
import ../text/span { Span }
import ./interruptions {
  abridged, interrupted_runs, is_long_among, is_repeated_among, left_without,
}
import ./library { Library, Original }
import ./quotations { Quotation, is_credited, is_truthful }
import ./runs { Run, Weighed, is_long, is_verbatim, missed_runs, reaches_into }
import ./searches { Searches, search }
import ./sources { Passage, Source, is_repeated_at }
import ./terms { Term, is_listed }
import ./verdict { Category, exemptions_of, is_labeled, is_warned_of }
import ./warnings { Concern, Warning, is_backed }

// Fewer words than this in quotation marks are more likely a figure of speech than a quotation.
pub const least_quotation_size = 3

// A source has these words one after another, they weigh enough, and none is in an exact quotation
// or a label.
pub spec fn is_long_copy(
  run: Run,
  draft: [Word],
  quotations: [Quotation],
  labels: [Span],
  attributed: Set<Int>,
  terms: [Term],
  sources: [Source],
) -> Bool {
  opaque
  (start, end) = (run.words.start, run.words.end)
  0 <= run.source < sources.size
    and is_repeated_at(draft, run.words, sources[run.source].prose.words, start + run.shift)
    and range_list(start, end).sum(at => weight_in_run(draft, attributed, terms, at)) >= 8
    and every at in start..end {
      not is_exactly_quoted(quotations, at) and not is_labeled(labels, at)
    }
}

// The same, where the run counts only the words that are `left` without the citations.
pub spec fn is_interrupted_copy(
  run: Run,
  left: [Int],
  draft: [Word],
  quotations: [Quotation],
  labels: [Span],
  terms: [Term],
  sources: [Source],
) -> Bool {
  opaque
  (start, end) = (run.words.start, run.words.end)
  is_repeated_among(run, left, draft, sources)
    and range_list(start, end).sum(i => weight_at(draft, terms, left[i])) >= 8
    and every i in start..end {
      not is_exactly_quoted(quotations, left[i]) and not is_labeled(labels, left[i])
    }
}

spec fn weight_in_run(draft: [Word], attributed: Set<Int>, terms: [Term], at: Int) -> Int {
  if attributed.has(at) { 0 } else { weight_at(draft, terms, at) }
}

spec fn weight_at(draft: [Word], terms: [Term], at: Int) -> Int {
  opaque
  word = draft.get(at) else return 0
  if is_listed(terms, draft, at) or is_stock(draft, at) {
    0
  } else if is_grammar(word.key) {
    1
  } else {
    2
  }
}

spec fn is_exactly_quoted(quotations: [Quotation], at: Int) -> Bool {
  any quotation in quotations {
    quotation.standing is not :not_found and quotation.span.start <= at < quotation.span.end
  }
}

// The word is in the run, and isn't just a lone word of it in a longer sentence.
pub spec fn counts_against(run: Run, at: Int, sentences: [Span]) -> Bool {
  run.words.start <= at < run.words.end and any sentence in sentences {
    sentence.start <= at < sentence.end and reaches_into(run.words, sentence)
  }
}

// It's exact, has no credit, and has three words that aren't in a term or a stock phrase.
pub spec fn needs_credit(quotation: Quotation, draft: [Word], terms: [Term]) -> Bool {
  opaque
  quotation.standing is :uncredited(_)
    and range_list(quotation.span.start, quotation.span.end)
        .count(at => weight_at(draft, terms, at) > 0)
      >= 3
}

spec fn warns_of_missing_credit(
  warnings: [Warning],
  draft: [Word],
  quotations: [Quotation],
  terms: [Term],
  sources: [Source],
) -> Bool {
  every quotation in quotations {
    if is_truthful(quotation, draft, sources) and needs_credit(quotation, draft, terms) {
      every at in quotation.span.start..quotation.span.end {
        has_backed_warning(warnings, at, draft, sources)
      }
    }
  }
}

spec fn has_backed_warning(warnings: [Warning], at: Int, draft: [Word], sources: [Source]) -> Bool {
  any warning in warnings {
    is_backed(warning, draft, sources) and any link in warning.links { link.draft == at }
  }
}

// The warnings are in the draft's order.
pub fn propose(
  draft: [Word],
  sentences: [Span],
  quotations: [Quotation],
  labels: [Span],
  attributed: Set<Int>,
  citing: Set<Int>,
  terms: [Term],
  library: Library,
  earlier: Searches,
) -> (List<Warning>, Searches) {
  proved require every at in attributed { citing.has(at) }
  claim every run: Run {
    every at in 0..draft.size {
      if is_long_copy(run, draft, quotations, labels, attributed, terms, library.sources)
          and counts_against(run, at, sentences) {
        not is_credited(quotations, at)
          and (is_listed(terms, draft, at)
            or attributed.has(at)
            or has_backed_warning(result.0, at, draft, library.sources))
      }
    }
  }

  claim every run: Run {
    left = left_without(citing, draft.size)
    every i, at in left {
      if is_interrupted_copy(run, left, draft, quotations, labels, terms, library.sources)
          and counts_against(run, i, abridged(sentences, left)) {
        not is_credited(quotations, at)
          and not is_labeled(labels, at)
          and (is_listed(terms, draft, at)
            or has_backed_warning(result.0, at, draft, library.sources))
      }
    }
  }

  claim warns_of_missing_credit(result.0, draft, quotations, terms, library.sources)

  exemptions = exemptions_of(draft, quotations, terms)
  tokens = tokens_to_compare(draft, exemptions)
  uncredited = quotations.filter_map(quotation => missing_credit(quotation, draft, tokens, library))
  prove every quotation in quotations {
    if is_truthful(quotation, draft, library.sources) and needs_credit(quotation, draft, terms) {
      tokens[quotation.span.start..quotation.span.end].count(token => token.role != :stock) >= 3
    }
  } by {
    counts_no_fewer(draft, tokens, terms, quotation.span.start, quotation.span.end)
  }

  prove warns_of_missing_credit(uncredited, draft, quotations, terms, library.sources)

  free = comparable(exemptions, uncredited, labels)
  compared = with_attributions(tokens, attributed)
  (originals, searched) = search(library, compared, sentences, free, earlier)
  found = uncredited + originals.map(warning_of)

  weights = compared.map(weight)
  weighed = Weighed { words: draft, weights, free }
  proof long_copies_convict(weighed, quotations, labels, attributed, terms, library.sources)

  proof interrupted_copies_convict(
    weighed,
    left_without(citing, draft.size),
    quotations,
    labels,
    terms,
    library.sources,
  )

  warnings = with_missed_runs(found, weighed, sentences, exemptions, attributed, citing, library)
  (in_order(warnings, quotations, exemptions), searched)
}

// A reading may have a run with the draft's citations in it, or without them.
fn with_missed_runs(
  found: [Warning],
  draft: Weighed,
  sentences: [Span],
  exemptions: [Category],
  attributed: Set<Int>,
  citing: Set<Int>,
  library: Library,
) -> List<Warning> {
  proved require exemptions.size == draft.words.size
  proved require every at in attributed { citing.has(at) }
  claim every at: Int {
    if has_backed_warning(found, at, draft.words, library.sources) {
      has_backed_warning(result, at, draft.words, library.sources)
    }
  }

  claim every run: Run {
    every at, category in exemptions {
      if category == :unmatched
          and not attributed.has(at)
          and is_verbatim(run, draft, library.sources)
          and is_long(run.words, draft.weights)
          and counts_against(run, at, sentences) {
        has_backed_warning(result, at, draft.words, library.sources)
      }
    }
  }

  claim every run: Run {
    left = left_without(citing, draft.words.size)
    every i, at in left {
      if exemptions[at] == :unmatched
          and is_long_among(run, left, draft, library.sources)
          and counts_against(run, i, abridged(sentences, left)) {
        has_backed_warning(result, at, draft.words, library.sources)
      }
    }
  }

  checked =
    List.filled_by(exemptions.size, at => exemptions[at] == :unmatched and not attributed.has(at))
  unfound = still_unmatched(checked, found, draft.words, library.sources)
  left = left_without(citing, draft.words.size)
  interrupted = interrupted_runs(draft, left, sentences, unfound, library)
  unmatched = still_unmatched(unfound, interrupted, draft.words, library.sources)
  found + interrupted + missed_runs(draft, sentences, unmatched, library)
}

fn in_order(warnings: [Warning], quotations: [Quotation], exemptions: [Category]) -> List<Warning> {
  claim every warning in warnings {
    any kept in result {
      kept.passage == warning.passage and kept.links == warning.links
    }
  }

  warnings
    .map(warning => noting_misquotation(warning, quotations, exemptions))
    .sorted_by(warning => warning.links[0].draft)
}

// Which of the words that `were_unmatched` have no warning among those `found`.
fn still_unmatched(
  were_unmatched: [Bool],
  found: [Warning],
  draft: [Word],
  sources: [Source],
) -> List<Bool> {
  claim result.size == were_unmatched.size
  claim every at, was_unmatched in were_unmatched {
    result[at] == (was_unmatched and not has_backed_warning(found, at, draft, sources))
  }

  var unmatched: List<Bool> = copy were_unmatched
  for warning in found {
    if not warning.has_evidence(draft, sources) { continue }
    for link in warning.links { unmatched[link.draft] = false }
  }

  unmatched
}

// A term still helps to line two sentences up, but adds nothing to the case against one.
fn tokens_to_compare(draft: [Word], exemptions: [Category]) -> List<Token> {
  claim result.size == draft.size
  claim every at, token in result {
    if token.role == :stock {
      is_stock(draft, at) or exemptions.get(at) == Category.term
    } else {
      token.role == if is_grammar(draft[at].key) { Role.grammar } else { Role.content }
    }
  }

  var tokens = tokens_of(draft)
  for at, category in exemptions {
    if category == :term { tokens[at].role = :stock }
  }

  tokens
}

fn with_attributions(take tokens: List<Token>, attributed: Set<Int>) -> List<Token> {
  claim result.size == (old tokens).size
  claim every at, token in result { attributed.has(at) or token.role == (old tokens)[at].role }

  for at in 0..tokens.size {
    if attributed.has(at) { tokens[at].role = :attribution }
  }

  tokens
}

// An exact quotation has been dealt with already, whether it has its credit or not.
fn comparable(exemptions: [Category], uncredited: [Warning], labels: [Span]) -> List<Bool> {
  claim result.size == exemptions.size
  claim every at, category in exemptions {
    result[at]
      == (category != :quoted and not is_warned_of(uncredited, at) and not is_labeled(labels, at))
  }

  var free = exemptions.map(category => category != :quoted)
  for link in uncredited.flat_map(warning => warning.links) { free[link.draft] = false }
  for label in labels {
    for at in label.start..label.end { free[at] = false }
  }

  free
}

fn missing_credit(
  quotation: Quotation,
  draft: [Word],
  tokens: [Token],
  library: Library,
) -> Warning? {
  claim if result is some(warning) {
    quotation.standing is :uncredited(_)
      and every link in warning.links { quotation.span.has(link.draft) }
  }

  claim if quotation.standing is :uncredited(_)
      and tokens.size == draft.size
      and is_truthful(quotation, draft, library.sources)
      and tokens[quotation.span.start..quotation.span.end].count(token => token.role != :stock)
        >= 3 {
    result is some(warning)
      and is_backed(warning, draft, library.sources)
      and every at in quotation.span.start..quotation.span.end {
        warning.links.get(at - quotation.span.start)?.draft == at
      }
  }

  :uncredited(passage) = quotation.standing else return none
  span = quotation.span
  if tokens[span.start..span.end].count(token => token.role != :stock) < least_quotation_size {
    return none
  }

  links = List.filled_by(span.size(), at => {
    Link { draft: span.start + at, source: passage.span.start + at, likeness: :copied }
  })

  shown = library.sources[passage.source].sentences_around(passage.span)
  Warning { concern: :uncredited, passage: Passage { ..passage, span: shown }, links }
}

fn warning_of(original: Original) -> Warning {
  concern: Concern = match original.closeness.kind {
    :copied => :copied
    :reworded => :reworded
    :shape => :shape
  }

  Warning { concern, passage: original.passage, links: original.closeness.links }
}

// Terms are left out of a warning, so they can't be all that it has between the marks.
fn noting_misquotation(
  warning: Warning,
  quotations: [Quotation],
  exemptions: [Category],
) -> Warning {
  inexact = quotations.filter(quotation => quotation.standing is :not_found)
  misquoted = warning.links.filter(link => inexact.any(quotation => quotation.span.has(link.draft)))
  if misquoted.size * 2 > warning.links.size
      and misquoted.any(link => exemptions[link.draft] == :unmatched) {
    Warning { ..warning, concern: :misquoted }
  } else {
    warning
  }
}

proof fn long_copies_convict(
  draft: Weighed,
  quotations: [Quotation],
  labels: [Span],
  attributed: Set<Int>,
  terms: [Term],
  sources: [Source],
) {
  require draft.weights.size == draft.words.size and draft.free.size == draft.words.size
  require every at in 0..draft.words.size {
    draft.weights[at] >= weight_in_run(draft.words, attributed, terms, at)
  }

  require every at in 0..draft.words.size {
    draft.free[at] or is_exactly_quoted(quotations, at) or is_labeled(labels, at)
  }

  claim every run: Run {
    if is_long_copy(run, draft.words, quotations, labels, attributed, terms, sources) {
      is_verbatim(run, draft, sources) and is_long(run.words, draft.weights)
    }
  } by {
    weighs_no_less(draft, attributed, terms, run.words.start, run.words.end)
  }
}

proof fn interrupted_copies_convict(
  draft: Weighed,
  left: [Int],
  quotations: [Quotation],
  labels: [Span],
  terms: [Term],
  sources: [Source],
) {
  require every at in left {
    0 <= at < min(draft.weights.size, draft.free.size)
      and draft.weights[at] >= weight_at(draft.words, terms, at)
      and (draft.free[at] or is_exactly_quoted(quotations, at) or is_labeled(labels, at))
  }

  claim every run: Run {
    if is_interrupted_copy(run, left, draft.words, quotations, labels, terms, sources) {
      is_long_among(run, left, draft, sources)
    }
  }
}

proof fn weighs_no_less(draft: Weighed, attributed: Set<Int>, terms: [Term], start: Int, end: Int) {
  require 0 <= start <= end <= draft.weights.size
  require every at in start..end {
    draft.weights[at] >= weight_in_run(draft.words, attributed, terms, at)
  }

  claim draft.weights[start..end].sum()
    >= range_list(start, end).sum(at => weight_in_run(draft.words, attributed, terms, at))

  if start < end { weighs_no_less(draft, attributed, terms, start, end - 1) }
}

proof fn counts_no_fewer(draft: [Word], tokens: [Token], terms: [Term], start: Int, end: Int) {
  require 0 <= start <= end <= tokens.size
  require every at in start..end {
    tokens[at].role != :stock or weight_at(draft, terms, at) == 0
  }

  claim tokens[start..end].count(token => token.role != :stock)
    >= range_list(start, end).count(at => weight_at(draft, terms, at) > 0)

  if start < end { counts_no_fewer(draft, tokens, terms, start, end - 1) }
}
