// The page's rules. The search only proposes warnings, and this file has the last word on which
// of them stand, and on the category of every word.
import ../matching/alignment { Link }
import ../text/prose { Word }
import ../text/span { Span }
import ./quotations { Quotation, is_credited }
import ./sources { Source }
import ./terms { Term, is_in_term, is_listed }
import ./warnings { Warning, is_backed }

pub type Category = quoted | copied | close | term | unmatched

fn Category.is_exempt(self) -> Bool { self is :quoted | :term }

pub data Verdict { categories: List<Category>, warnings: List<Warning> }

pub spec fn is_warned_of(warnings: [Warning], at: Int) -> Bool {
  any warning in warnings {
    any link in warning.links { link.draft == at }
  }
}

pub spec fn is_called_copied(warnings: [Warning], at: Int) -> Bool {
  any warning in warnings {
    any link in warning.links { link.draft == at and link.likeness == :copied }
  }
}

pub spec fn is_labeled(labels: [Span], at: Int) -> Bool {
  any label in labels { label.start <= at < label.end }
}

pub fn judge(
  draft: [Word],
  sources: [Source],
  quotations: [Quotation],
  labels: [Span],
  attributed: Set<Int>,
  listed: [Term],
  proposed: [Warning],
) -> Verdict {
  // Each word falls in exactly one category.
  claim result.categories.size == draft.size
  claim every at in 0..draft.size {
    (result.categories[at] == :quoted) == is_credited(quotations, at)
  }

  claim every at in 0..draft.size {
    (result.categories[at] == :term)
      == (is_listed(listed, draft, at) and not is_credited(quotations, at))
  }

  claim every at in 0..draft.size {
    (result.categories[at] is :copied | :close) == is_warned_of(result.warnings, at)
  }

  claim every at in 0..draft.size {
    if result.categories[at] == :copied { is_called_copied(result.warnings, at) }
  }

  // Every warning has actual words of a given source to show.
  claim every warning in result.warnings { is_backed(warning, draft, sources) }

  // Nothing that's backed is dropped, except for the words that are exempt.
  claim every proposal in proposed {
    if is_backed(proposal, draft, sources) {
      every link in proposal.links {
        result.categories[link.draft] != :unmatched
          or is_labeled(labels, link.draft)
          or attributed.has(link.draft)
      }
    }
  }

  // A student is never warned for quoting properly, for using a term, for a label or for giving
  // credit, nor without a source.
  claim every at in 0..draft.size {
    if is_credited(quotations, at)
        or is_listed(listed, draft, at)
        or is_labeled(labels, at)
        or attributed.has(at) {
      not is_warned_of(result.warnings, at)
    }
  }

  claim if sources.is_empty() { result.warnings.is_empty() }

  exemptions = exemptions_of(draft, quotations, listed)
  var categories = exemptions, upheld = List<Warning>()
  for proposal in proposed {
    if not proposal.has_evidence(draft, sources) { continue }
    links = proposal.links.filter(
      link => not exemptions[link.draft].is_exempt()
        and not labels.any(label => label.has(link.draft))
        and not attributed.has(link.draft)
    )
    if links.is_empty() { continue }
    mark(edit categories, links)
    upheld.push(Warning { ..proposal, links })
  }

  Verdict { categories, warnings: upheld }
}

// The categories before anything has been matched.
pub fn exemptions_of(draft: [Word], quotations: [Quotation], listed: [Term]) -> List<Category> {
  claim result.size == draft.size
  claim every at in 0..draft.size {
    result[at]
      == if is_credited(quotations, at) {
        Category.quoted
      } else if is_listed(listed, draft, at) {
        Category.term
      } else {
        Category.unmatched
      }
  }

  var categories = List<Category>()
  for at in 0..draft.size {
    if quotations.any(quotation => quotation.span.has(at) and quotation.is_credited()) {
      categories.push(:quoted)
    } else {
      categories.push(if is_in_term(listed, draft, at) { :term } else { :unmatched })
    }
  }

  categories
}

fn mark(edit categories: List<Category>, links: [Link]) {
  claim categories.size == old categories.size
  claim every at in 0..categories.size {
    if any link in links { link.draft == at } {
      categories[at] is :copied | :close
    } else {
      categories[at] == (old categories)[at]
    }
  }

  claim every at in 0..categories.size {
    if categories[at] == :copied and (old categories)[at] != :copied {
      any link in links { link.draft == at and link.likeness == :copied }
    }
  }

  for link in links {
    categories[link.draft] = if link.likeness == :copied { :copied } else { :close }
  }
}
