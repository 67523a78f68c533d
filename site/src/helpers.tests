import json
import test_tabs { BrowserTab, css, open_blank_tab }
import ./rules/sources { Reading }

pub const corals =
  "When ocean temperatures rise, corals expel the algae that live in their tissues."

pub const towns = "Coastal towns then lose their fishing income."

pub const lee = Reading {
  id: 1,
  author: "Lee",
  year: "2020",
  title: "Reefs",
  text: "{corals} {towns} Bleaching is not always fatal to the colony.",
}

// Opens the page with one short reading, by Lee.
pub fn open_with(draft: Str, terms: List<Text> = []) -> BrowserTab {
  readings: List<Reading> = [lee]
  tab = open_blank_tab()
  tab.store(:local, "readings", json.encode(readings))
  tab.store(:local, "terms", `{"terms": ` + json.encode(terms) + "}")
  tab.visit("/")
  tab.type("Your draft", draft)
  tab
}

// The summary's figures: quoted, copied, closely paraphrased, technical terms and unmatched.
pub fn figures(tab: BrowserTab) -> Text { tab.texts(css(".totals dd")).join(", ") }
