import ../helpers { lee }
import ../text/citations { citations_in }
import ../text/span { Span }

test "a year that's given for an undated reading is kept, and yet doesn't contradict it" {
  (years, year, is_kept, contradicts) = each(
    ("2020", "2020", false, false),
    ("2020b", "2020", false, false),
    ("1999", "2020", true, true),
    ("2020, 1999", "2020", true, false),
    ("1999", "", true, false),
    ("n.d.", "", false, false),
  )
  (draft, reading) = (Prose("So (Lee, {years})."), Reading { ..lee, year })
  cited = citations_in(draft, Span { start: 0, end: draft.words.size })[0]
  expect has_year_to_keep(cited, draft, reading) == is_kept
  expect contradicts_year(cited, draft, reading) == contradicts
}
