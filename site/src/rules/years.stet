// Tells whether a year that a draft cites is a reading's.
import ../text/citations { Citation, no_date, years_from }
import ../text/prose { Prose }
import ./sources { Reading }

// From worst to best. "2020b" is another year than 2019, the same year as 2020, and exactly 2020b.
pub type YearFit = other_year | same_year | exact

pub fn year_fit(cited: Str, reading: Reading) -> YearFit {
  if cited == no_date {
    is_undated = reading.year.is_empty() or reading.year.starts_with("n.d")
    return if is_undated { :exact } else { :other_year }
  }

  years = Prose(reading.year).words.map(word => word.key)
  if years.has(cited) { return :exact }
  if years.any(year => year.starts_with(cited[..4])) { :same_year } else { :other_year }
}

// Whether any of a citation's years isn't the reading's, and so mustn't be written over. That goes
// for a year that she has given for a reading that has none.
pub fn has_year_to_keep(cited: Citation, draft: Prose, reading: Reading) -> Bool {
  cited.year.size() > 0
    and years_from(draft, cited.year.start).any(year => year_fit(year, reading) == :other_year)
}

// Whether a citation's first year shows that it's for another work, and so is its page. It takes
// more to drop a page than to keep a year, so nothing contradicts a reading that has no year.
pub fn contradicts_year(cited: Citation, draft: Prose, reading: Reading) -> Bool {
  cited.year.size() > 0
    and not reading.year.is_empty()
    and not reading.year.contains(draft.excerpt(cited.year).first_chars(4))
}
