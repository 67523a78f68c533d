// Plans how a quotation is to be cited, given what its sentence cites already.
import ../rules/credit { miscited_by }
import ../rules/library { Library }
import ../rules/styles { Form, Style }
import ../rules/years { has_year_to_keep }
import ../text/citations { Citation }
import ../text/prose { Prose }
import ../text/span { Span }
import ./citing { bracketed }
import ./sentence_citations {
  gives_the_rest, is_only_ours, citation_to_reuse, serves_other_quotation,
}
import ./splicing { Edit, rewording }
import ./target { Target }

// `typed` is the page that she has typed, and `cited` is what the sentence has for the reading.
// If the rest is given, only a page is left to add.
pub data Plan { form: Form, typed: Text, cited: Citation? = none, is_rest_given: Bool = false }

pub fn Plan.new(target: Target, typed: Str, library: Library) -> Plan {
  (words, sources) = (target.borrowed(), library.sources)
  var plan = Plan { form: target.form(library), typed }

  // If the sentence cites the author's other reading, its name and its pages are that one's.
  if miscited_by(target.review.draft, target.sentence(), words, target.source, sources) is none {
    plan.cited = citation_to_reuse(target, words, sources)
    plan.is_rest_given = gives_the_rest(target, plan.form, words, sources)
  }

  plan
}

pub fn Plan.page(self, draft: Prose) -> Text {
  if @typed.is_blank() and @cited is some(cited) and cited.page.size() > 0 {
    draft.excerpt(cited.page)
  } else {
    @typed
  }
}

pub fn Plan.citation(self, page: Str) -> Text {
  bracketed(if @is_rest_given { @form.style.locator(page) } else { @form.citation(page: page) })
}

// The citation to put after the `quoted` words, and any change to one that the sentence has.
pub fn Plan.citation_for(self, quoted: Span, target: Target) -> (Text, List<Edit>) {
  draft = target.review.draft
  page = @page(draft)
  cited = @cited else return (@citation(page), [])
  if cited.span.overlaps(quoted) { return (@citation(page), []) }
  if serves_other_quotation(cited, target, quoted) or @is_rest_given and @typed.is_blank() {
    return (@citation(@typed), [])
  }

  if is_only_ours(cited, target) {
    return ("", [rewording(draft, cited.name.joined(cited.page), @form.citation(page: page))])
  }

  figures = cited.year.joined(cited.page)
  has_name = target.source.byline.is_named(draft, cited.name) or cited.has_name_inside(draft)
  if not (@is_rest_given or has_name or has_year_to_keep(cited, draft, target.source.reading)) {
    return ("", [rewording(draft, figures, @form.citation(page: page))])
  }

  // Only the page is changed. After a year, it needs its "p." in either style.
  style: Style = if cited.year.size() > 0 { :apa } else { @form.style }
  if @typed.is_blank() { return (@citation(""), []) }
  (@citation(""), [rewording(draft, cited.page, style.locator(page))])
}
