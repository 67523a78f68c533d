// Checks a whole draft against the library. The page's rules are the claims of Review.new.
import ../text/numerals { are_set_alike }
import ../text/prose { Prose }
import ../text/quote_marks { pair_exact_marks, quoted_spans, turn_slipped_marks }
import ../text/sentences { sentence_with, sentences_of }
import ../text/span { Span }
import ./asides { quoted_asides }
import ./attributions { attributions_in, citing_words }
import ./interruptions { abridged, left_without }
import ./labels { labels_in }
import ./library { Library }
import ./proposals { counts_against, is_interrupted_copy, is_long_copy, needs_credit, propose }
import ./quotations {
  Quotation, check_quotation, is_credited, is_exact, is_recognized, is_truthful, is_uncut_copy,
  is_well_quoted,
}
import ./runs { Run }
import ./searches { Searches, no_searches }
import ./sources { Source, has_wrong_signs, kept_debris }
import ./terms { is_listed, is_spelled_out, terms_of }
import ./verdict { Category, Verdict, is_called_copied, is_labeled, is_warned_of, judge }
import ./warnings { Warning, is_backed }

pub type Review {
  pub readonly draft: Prose,
  pub readonly sentences: List<Span>,
  pub readonly quotations: List<Quotation>,
  // The positions of the names, years and pages with which she gives credit.
  pub readonly attributed: Set<Int>,
  // Those, and the other words of her citations.
  pub readonly citing: Set<Int>,
  pub readonly categories: List<Category>,
  pub readonly warnings: List<Warning>,
  pub readonly searched: Searches,
}
  // Each word has exactly one category, and is in exactly one sentence.
  claim @categories.size == @draft.words.size
  claim every at in 0..@draft.words.size { @sentences.count(sentence => sentence.has(at)) == 1 }
  // The summary agrees with the notes and the warnings.
  claim every at, category in @categories { (category == :quoted) == is_credited(@quotations, at) }
  claim every at, category in @categories {
    (category is :copied | :close) == is_warned_of(@warnings, at)
  }

// Passing what an `earlier` review searched for makes this quicker, and doesn't change the answer.
pub fn Review.new(
  text: Str,
  library: Library,
  listed: [Text],
  earlier: Searches = no_searches,
) -> Review {
  // What's reviewed is the student's text.
  claim result.draft.text == text
  claim result.draft.words == Prose(text, debris: kept_debris(text, library.sources)).words

  // Every warning has actual words of a given reading to show.
  claim every warning in result.warnings { is_backed(warning, result.draft.words, library.sources) }

  // A word that's counted as copied is the very word that its warning shows, and not a synonym.
  claim every at, category in result.categories {
    if category == :copied { is_called_copied(result.warnings, at) }
  }

  // Without readings, the page says nothing of where a word came from.
  claim if library.sources.is_empty() {
    every category in result.categories { category is :term | :unmatched }
  }

  // A word is counted as quoted just when it's between marks, and a reading that's credited there
  // has the quotation. The reading that a note names has the words.
  claim every at, category in result.categories {
    (category == :quoted) == is_in_good_quotation(
      result.draft,
      quoted_spans(result.draft),
      result.sentences,
      library.sources,
      at,
    )
  }

  claim every quotation in result.quotations {
    is_truthful(quotation, result.draft.words, library.sources)
  }

  // A number that's counted as quoted has the very signs and exponent that it has in the reading,
  // and digits that are set alike.
  claim every quotation in result.quotations {
    if quotation.standing is :credited(passage) {
      every at in quotation.span.start..quotation.span.end {
        ours = result.draft.words[at].signs
        original = library.sources[passage.source].prose.words
        theirs = original[passage.span.start + (at - quotation.span.start)].signs
        ours.prefix == theirs.prefix
          and ours.suffix == theirs.suffix
          and are_set_alike(ours.settings, theirs.settings)
      }
    }
  }

  // A word is counted as a term just when it's part of one that she listed, and isn't quoted.
  claim every at, category in result.categories {
    (category == :term)
      == (is_listed(terms_of(listed, result.draft.words), result.draft.words, at)
        and category != :quoted)
  }

  claim every at in 0..result.draft.words.size {
    if is_spelled_out(listed, result.draft.words, at) { not is_warned_of(result.warnings, at) }
  }

  // A name or a title that's taken for a label is in no quotation, and is never warned of.
  claim every at, category in result.categories {
    if is_labeled(result.draft.labels, at) {
      category is :term | :unmatched
        and not result.quotations.any(quotation => quotation.span.has(at))
    }
  }

  // The same goes for a name, a year or a page that's taken for an attribution.
  claim every at, category in result.categories {
    if result.attributed.has(at) {
      category is :term | :unmatched
        and not result.quotations.any(quotation => quotation.span.has(at))
    }
  }

  // No other word of a long word-for-word run is left unmatched, whatever the search finds or
  // remembers. Only an exact quotation or a label ends one.
  claim every run: Run {
    if is_long_copy(
      run,
      result.draft.words,
      result.quotations,
      result.draft.labels,
      result.attributed,
      terms_of(listed, result.draft.words),
      library.sources,
    ) {
      every at in 0..result.categories.size {
        if counts_against(run, at, result.sentences) and not result.attributed.has(at) {
          result.categories[at] is :copied | :close | :term
        }
      }
    }
  }

  // Putting citations into a run doesn't hide it.
  claim every run: Run {
    left = left_without(result.citing, result.draft.words.size)
    if is_interrupted_copy(
      run,
      left,
      result.draft.words,
      result.quotations,
      result.draft.labels,
      terms_of(listed, result.draft.words),
      library.sources,
    ) {
      every i, at in left {
        if counts_against(run, i, abridged(result.sentences, left)) {
          result.categories[at] is :copied | :close | :term
        }
      }
    }
  }

  // Nor do quotation marks without credit hide one.
  claim every marked in quoted_spans(result.draft) {
    if is_uncut_copy(result.draft, marked, library.sources) {
      is_recognized(result.quotations, marked)
    }
  }

  claim every quotation in result.quotations {
    if needs_credit(quotation, result.draft.words, terms_of(listed, result.draft.words)) {
      every at, category in result.categories {
        not (quotation.span.has(at) and category == :unmatched)
      }
    }
  }

  draft = read_draft(text, library.sources)
  quoted = quoted_spans(draft)
  sentences = sentences_of(draft, quoted + draft.labels)
  quotations = check_quotations(draft, quoted, sentences, library.sources)
  attributed = attributions_in(draft, quoted, sentences, library.sources)
  citing = citing_words(draft, attributed, quoted, library.sources)
  terms = terms_of(listed, draft.words)
  (proposed, searched) = propose(
    draft.words, sentences, quotations, draft.labels, attributed, citing, terms, library, earlier,
  )
  Verdict { categories, warnings } =
    judge(draft.words, library.sources, quotations, draft.labels, attributed, terms, proposed)
  Review { draft, sentences, quotations, attributed, citing, categories, warnings, searched }
}

// Just the quotations that a review would find, which is much less work.
pub fn quotations_in(text: Str, sources: [Source]) -> (Prose, List<Quotation>) {
  draft = read_draft(text, sources)
  quoted = quoted_spans(draft)
  (draft, check_quotations(draft, quoted, sentences_of(draft, quoted + draft.labels), sources))
}

// Each step fills in a field of the draft, which a later step reads.
fn read_draft(text: Str, sources: [Source]) -> Prose {
  claim result.text == text
    and result.words == Prose(text, debris: kept_debris(text, sources)).words

  draft = Prose(text, debris: kept_debris(text, sources))

  // Marks are paired by the way that they face, so those that slipped have to be turned first.
  turned = turn_slipped_marks(draft, (prose, span) => has_their_words(prose, span, sources))
  var paired = pair_exact_marks(turned, (prose, span) => has_their_words(prose, span, sources))

  // The asides settle where each block ends. Labels come last, since a title that's inside a
  // longer quotation isn't one, and so they need to know where every quotation is.
  paired.quoted_asides = quoted_asides(paired, sources)
  paired.labels = labels_in(paired, sources)
  paired
}

// A wrong sign makes a quotation inexact, but doesn't change where it ends.
fn has_their_words(draft: Prose, words: Span, sources: [Source]) -> Bool {
  is_exact(draft, words, sources) or has_wrong_signs(draft.words, words, sources)
}

fn check_quotations(
  draft: Prose,
  quoted: [Span],
  sentences: [Span],
  sources: [Source],
) -> List<Quotation> {
  claim every quotation in result { is_truthful(quotation, draft.words, sources) }
  claim every quotation in result { quoted.any(marked => marked.covers(quotation.span)) }
  claim every at: Int {
    is_credited(result, at) == is_in_good_quotation(draft, quoted, sentences, sources, at)
  }

  claim every marked in quoted {
    if is_uncut_copy(draft, marked, sources) { is_recognized(result, marked) }
  }

  quoted.flat_map(marked => check_quotation(draft, marked, sentences, sources))
}

spec fn is_in_good_quotation(
  draft: Prose,
  quoted: [Span],
  sentences: [Span],
  sources: [Source],
  at: Int,
) -> Bool {
  opaque
  any marked in quoted { is_well_quoted(draft, marked, sentences, sources, at) }
}

pub fn Review.sentence_at(self, word: Int) -> Span { sentence_with(word, @sentences) }
