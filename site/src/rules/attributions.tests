import ../helpers { cdc, curly, has_tick, letters_of, mended, sadly, survey, team }
import ../references/listing { reference_list }
import ../references/strangers { strangers_in }
import ../revising/quoting { Extent }
import ./library { Library }
import ./review { Review }
import ./sources { Reading }
import ./styles { Style }

const shelf = Library([team, survey])

fn letters(draft: Str, readings: List<Reading> = [team, survey], listed: [Text] = []) -> Text {
  letters_of(Review(draft, Library(readings), listed))
}

test "a citation that a reading has too is unmatched, and is listed as ever" {
  (draft, listed, strangers) = each(
    ("My uncle was right (Lee et al., 2020).", "Reefs", ""),
    ("Lee et al. (2020) found that my uncle was right.", "Reefs", ""),
    ("Jin Lee, Priya Rao and Mei Chen are gloomy.", "Reefs", ""),
    ("My uncle was right (Smith et al., 2017).", "", "Smith et al. (2017)"),
  )
  review = Review(draft, shelf, [])
  expect review.warnings == [] and review.categories.all(category => category == :unmatched)
  expect reference_list(review, shelf.sources, :apa)
      .map(entry => shelf.sources[entry.source].reading.title)
      .join("")
    == listed
  expect strangers_in(review, shelf.sources).join("") == strangers
}

test "Quote it doesn't trade one warning for another" {
  in_place = mended(sadly, :matched_words, readings: [team, survey])
  expect in_place == "Sadly, {curly} (Lee et al., 2020)."
  expect letters(in_place) == ".QQQQQQQQQ...." and has_tick(in_place, readings: [team, survey])
  expect letters(mended(sadly, :whole_sentence, readings: [team, survey])) == "......QQQQQQQQQQQQQ"
}

test "the words around a citation are copied, and can be quoted" {
  (draft, expected) = each(
    ("Lee et al. (2020) found that warm water harms reefs in every ocean.", "....CCCCCCCCC"),
    ("Sadly, hot summers (Smith et al., 2017) kill young fish.", ".CC....CCC"),
  )
  expect letters(draft) == expected
  extent = each(Extent.matched_words, :whole_sentence)
  revised = mended(draft, extent, readings: [team, survey], style: each(Style.apa, :mla))
  after = Review(revised, shelf, [])
  expect after.warnings == [] and has_tick(revised, readings: [team, survey])
  expect after.quotations.all(found => found.standing is :credited(passage) and passage.source == 1)
}

test "inside a quotation, a citation's words are like any others" {
  draft = "Diaz writes, “Hot summers (Smith et al., 2017) kill young fish.”"
  expect letters(draft) == "..QQQQQQQQQ" and has_tick(draft, readings: [team, survey])
  inexact = Review(draft.replace("2017", "2018"), shelf, [])
  expect inexact.warnings.map(warning => warning.concern) == [:misquoted]
  expect letters_of(inexact) == "..CCCCCPPPP"
  expect letters("They say “Smith et al., 2017”.") == "..CCCC"
}

test "an organization may be named, though its own report names it" {
  expect letters("Teenagers are tired ({cdc.author}, 2022).", readings: [cdc]) == ".........."
  expect letters("According to the {cdc.author} (2022), teenagers are tired.", readings: [cdc])
    == "............."
  expect letters(cdc.text.cut('.').0, readings: [cdc]) == "C......CCCCCCCC"
  revised = mended(
    "Sadly, most high school students do not get enough sleep on school nights.",
    each(Extent.matched_words, :whole_sentence),
    readings: [cdc],
    style: each(Style.apa, :mla),
  )
  expect Review(revised, Library([cdc]), []).warnings == [] and has_tick(revised, readings: [cdc])
}
