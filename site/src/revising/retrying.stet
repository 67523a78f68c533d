// A new attempt at a sentence, written with the source out of sight.
import ../display/comparison { Comparison }
import ../rules/library { Library }
import ../rules/review { Review }
import ../rules/terms { is_in_term, terms_of }
import ./citing { bracketed, finish_sentence, mentions }
import ./target { Target }

// The listed terms that the original uses. They're a reminder that gives none of its wording away.
pub fn cues_for(target: Target, listed: [Text]) -> List<Text> {
  shown = target.warning.passage.span
  listed.filter(text => {
    just_this = terms_of([text], target.source.prose.words)
    any at in shown.start..shown.end { is_in_term(just_this, target.source.prose.words, at) }
  })
}

// The attempt as it would go into the draft.
pub fn finished(target: Target, attempt: Str, adds_citation: Bool, library: Library) -> Text {
  is_cited = adds_citation and not mentions(attempt, target.source)
  cited = if is_cited { bracketed(target.form(library).citation()) } else { "" }
  finish_sentence(attempt.trim(), cited)
}

// The warnings that a sentence would get. It's checked in its place in the draft, where an earlier
// sentence may already give the credit for a quotation.
pub fn warnings_for(
  target: Target,
  sentence: Text,
  library: Library,
  listed: [Text],
) -> List<Comparison> {
  revision = target.replacement(sentence)
  revised = revision.apply(target.review.draft.text) else panic("it was planned for this draft")
  tried = Review(revised, library, listed, earlier: target.review.searched)

  var comparisons = List<Comparison>()
  for warning in tried.warnings {
    link = warning.links.first_where(link => {
      0 <= tried.draft.words[link.draft].start - revision.start < sentence.size
    }) else continue

    comparisons.push(
      Comparison(warning, tried.draft, tried.sentence_at(link.draft), library.sources)
    )
  }

  comparisons
}
