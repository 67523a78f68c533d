// Checks a whole draft against the library.
import ../matching/alignment { Link }
import ../matching/vocabulary { Token, tokens_of }
import ../text/prose { Prose }
import ../text/quote_marks { quoted_spans }
import ../text/sentences { sentences_of }
import ../text/span { Span }
import ./library { Library, Original }
import ./quotations { Quotation, check_quotation }
import ./sources { Passage }
import ./terms { Term }
import ./verdict { Category, Verdict, exemptions_of, judge }
import ./warnings { Concern, Warning }

// Fewer words than this in quotation marks are more likely a figure of speech than a quotation.
pub const least_quotation_size = 3

pub type Review {
  pub readonly draft: Prose,
  pub readonly sentences: List<Span>,
  pub readonly quotations: List<Quotation>,
  pub readonly categories: List<Category>,
  pub readonly warnings: List<Warning>,
}
  claim @categories.size == @draft.words.size

pub fn Review.new(text: Str, library: Library, listed: [Text]) -> Review {
  draft = Prose(text)
  quoted = quoted_spans(draft)
  sentences = sentences_of(draft, quoted)
  quotations = quoted.flat_map(span => {
    sentence =
      sentences.first_where(each => each.has(span.start)) else panic("every word is in a sentence")
    check_quotation(draft, span, sentence, library.sources)
  })

  terms = listed.map(term => Term(term))
  proposed = propose(draft, sentences, quotations, terms, library)
  Verdict { categories, warnings } =
    judge(draft.words, library.sources, quotations, terms, proposed)
  Review { draft, sentences, quotations, categories, warnings }
}

pub fn Review.sentence_at(self, word: Int) -> Span { sentence_with(word, @sentences) }

fn sentence_with(word: Int, sentences: [Span]) -> Span {
  sentences.first_where(sentence => sentence.has(word)) else panic("every word is in a sentence")
}

fn propose(
  draft: Prose,
  sentences: [Span],
  quotations: [Quotation],
  terms: [Term],
  library: Library,
) -> List<Warning> {
  exemptions = exemptions_of(draft.words, quotations, terms)
  var free = exemptions.map(category => category != :quoted)

  // A term still helps to line two sentences up, but adds nothing to the case against one.
  var tokens = tokens_of(draft.words)
  for at, category in exemptions {
    if category == :term { tokens[at].role = :stock }
  }

  var proposed = quotations.filter_map(quotation => missing_credit(quotation, tokens, library))
  for link in proposed.flat_map(warning => warning.links) { free[link.draft] = false }
  for sentence in sentences {
    for original in library.originals(tokens, sentence, edit free) {
      concern = concern_of(original, quotations)
      proposed.push(Warning { concern, passage: original.passage, links: original.closeness.links })
    }
  }

  proposed.sorted_by(warning => warning.links[0].draft)
}

fn missing_credit(quotation: Quotation, tokens: [Token], library: Library) -> Warning? {
  :uncredited(passage) = quotation.standing else return none
  span = quotation.span
  if tokens[span.start..span.end].count(token => token.role != :stock) < least_quotation_size {
    return none
  }

  links = List.filled_by(span.size(), at => {
    Link { draft: span.start + at, source: passage.span.start + at, likeness: :copied }
  })

  shown = library.sources[passage.source].sentences_around(passage.span)
  Warning { concern: :uncredited, passage: Passage { ..passage, span: shown }, links }
}

fn concern_of(original: Original, quotations: [Quotation]) -> Concern {
  links = original.closeness.links
  inexact = quotations.filter(quotation => quotation.standing is :not_found)
  misquoted = links.count(link => inexact.any(quotation => quotation.span.has(link.draft)))
  if misquoted * 2 > links.size { return :misquoted }

  match original.closeness.kind {
    :copied => :copied
    :reworded => :reworded
    :shape => :shape
  }
}
