import test_tabs { css, open_tab }
import ../helpers { corals, figures, open_with, towns }

with test_tabs

test "the example has a close paraphrase, a copied run and a borrowed shape" {
  tab = open_tab("/")
  expect tab.texts(css(".evidence h3")) == ["Close paraphrase", "Copied run", "Borrowed shape"]
  expect tab.texts(css("cite")) == ["Okafor (2021)", "Lindqvist & Rao (2019)", "Okafor (2021)"]
  expect tab.texts(css(".warned")) == ["3 of 8 sentences to look at"]
}

test "a warning shows the source's own sentence, and what was done to it" {
  tab = open_with("I dive. Corals eject the algae when sea temperatures climb.")
  expect tab.texts(css(".yours")) == ["Corals eject the algae when sea temperatures climb."]
  expect tab.texts(css(".original")) == [corals]
  expect tab.texts(css(".original .tone-kept")) == ["When", "temperatures", "corals", "the algae"]
  expect tab.texts(css(".swaps li")) == ["expel → eject", "ocean → sea", "rise → climb"]
  expect tab.is_visible("Words were swapped, and clauses reordered.")

  tab.hover(css(".yours mark", text: "eject"))
  expect tab.texts(css("mark.lit")) == ["eject", "expel"]
}

test "a thread runs from the words in the draft to the same words in the source" {
  // The run is bytes 0 to 30 of 41 in the draft, and 14 to 44 of 44 in the source.
  tab = open_with("Then lose their fishing income, as we say.")
  expect tab.texts(css(".original")) == [towns]
  expect tab.attribute(css(".thread"), "d") == "M0 5C0 30 318 30 318 55H1000C1000 30 731 30 731 5Z"
}

test "a quotation is confirmed only if it's in a reading" {
  tab = open_with(`Lee says they "expel the algae". Darwin saw "endless forms most beautiful".`)
  expect tab.texts(css(".note")) == [
    "Quoted exactly from Lee (2020), with credit.",
    "This quotation isn’t in your readings word for word, so it isn’t counted as quoted.",
  ]
  expect tab.is_visible("No close matches were found in the readings on this page.")
}

test "unmatched sentences are listed when they're asked for" {
  tab = open_with("I dive. (It’s cold.) “Why?” you ask.")
  expect tab.texts(css(".plain-line")) == []
  tab.click("Show every sentence")
  expect tab.texts(css(".plain-line")) == ["I dive.", "(It’s cold.)", "“Why?” you ask."]
}

test "each sentence's miniature has a dash for each of its words" {
  tab = open_with("Then lose their fishing income, as we say.")
  expect tab.attribute(css(".words:first-child"), "d")?.count("M") == 8
  expect tab.attribute(css(".words:nth-child(2)"), "d")?.count("M") == 7
}

test "clauses that are in the source's order aren't called reordered" {
  tab = open_with("Seaside cities then forfeit their fishing revenue.")
  expect tab.is_visible("Words were swapped, but the phrasing is still the source’s.")
}

test "a quotation is put down to the reading that it's from" {
  tab = open_tab("/")
  tab.type("Your draft", `Rao calls it "a poor bargain".`)
  expect tab.texts(css(".note")) == ["Quoted exactly from Lindqvist & Rao (2019), with credit."]
}

test "“says” isn't a swap for “not”" {
  tab = open_with("Lee says bleaching is always fatal to the colony.")
  expect tab.texts(css(".yours mark")).join(" ") == "bleaching is always fatal to the colony"
  expect tab.texts(css(".swaps li")) == []
  tab.click("Quote it")
  tab.click("Matched words")
  tab.click("Put it in my draft")
  expect tab.value("Your draft")
    == "Lee says “bleaching is not always fatal to the colony” (Lee, 2020)."
}

test "a slip in a quotation's marks doesn't make it copying" {
  tab = open_with(
    each(
      `Lee says,"corals expel the algae that live in their tissues".`,
      `Lee says " corals expel the algae that live in their tissues".`,
      `Lee says “corals expel the algae that live in their tissues“.`,
    )
  )
  expect figures(tab) == "82% 9 words, 0% 0 words, 0% 0 words, 0% 0 words, 18% 2 words"
  expect tab.count(css(".evidence")) == 0
}

test "a lone mark quotes nothing, and neither do the words between two quotations" {
  tab = open_with(`Lee says "corals expel the algae that live in their tissues`)
  expect figures(tab) == "0% 0 words, 82% 9 words, 0% 0 words, 0% 0 words, 18% 2 words"
  tab.type(
    "Your draft",
    `Lee says "ocean temperatures rise" corals expel the algae that live in their tissues "Coastal towns then lose".`,
  )
  expect figures(tab) == "39% 7 words, 50% 9 words, 0% 0 words, 0% 0 words, 11% 2 words"
}

test "a quotation that's cited to someone else has no credit" {
  tab = open_with(
    each(
      `Lee studies reefs. We know "corals expel the algae that live in their tissues" (Smith, 2019).`,
      `Lee studies reefs. Smith (2019) says "corals expel the algae that live in their tissues."`,
    )
  )
  expect tab.texts(css(".evidence h3")) == ["Quotation without credit"]
  expect figures(tab).starts_with("0% 0 words") and tab.texts(css(".note")) == []
  expect tab.texts(css(".original")) == [corals] and tab.texts(css("cite")) == ["Lee (2020)"]
  expect tab.is_visible("The words are exact, but their author isn’t named.")
}

test "the reading's own title and a page aren't someone else" {
  tab = open_with(
    `Lee studies reefs. In Reefs (2020) she writes, "corals expel the algae that live in their tissues" (p. 4).`
  )
  expect figures(tab).starts_with("47% 9 words") and tab.count(css(".evidence")) == 0
}

test "a quotation whose parts are out of order isn't counted as quoted" {
  tab = open_with(`Lee says "coastal towns … expel the algae".`)
  expect figures(tab) == "0% 0 words, 0% 0 words, 0% 0 words, 0% 0 words, 100% 7 words"
  expect tab.texts(css(".note"))
    == ["This quotation isn’t in your readings word for word, so it isn’t counted as quoted."]

  tab.type(
    "Your draft",
    `Lee says "coastal towns then lose their fishing income … expel the algae".`,
  )
  expect tab.texts(css(".evidence h3")) == ["Inexact quotation"]

  tab.type("Your draft", `Lee says "expel the algae … coastal towns".`)
  expect tab.texts(css(".note")) == ["Quoted exactly from Lee (2020), with credit."]
}

test "a run that crosses a full stop is shown under each sentence, and can be quoted" {
  tab = open_with("Bugs live in their tissues. Coastal towns then suffer.")
  expect tab.texts(css(".yours mark")) == ["live in their tissues", "Coastal towns then"]
  expect tab.texts(css(".original")) == [corals, towns]

  tab.type("Your draft", "Bugs live in their tissues, coastal towns then suffer.")
  expect tab.texts(css(".original")) == ["{corals} {towns}"]
  tab.click("Quote it")
  tab.click("Put it in my draft")
  expect tab.value("Your draft")
    == "Bugs “live in their tissues. Coastal towns then” (Lee, 2020) suffer."
  expect tab.count(css(".evidence")) == 0
}

test "a quotation that has made-up words after a cut gets no tick" {
  tab = open_with(`Lee says "bleaching is not always fatal … to humans".`)
  expect tab.texts(css(".note"))
    == ["Only part of this quotation is in your readings. “to humans” isn’t counted as quoted."]
}

test "copied clauses that were moved aren't said to be in the source's order" {
  tab = open_with(
    "In their tissues, when ocean temperatures rise, corals expel the algae that live."
  )
  expect tab.texts(css(".evidence h3")) == ["Copied run"]
  expect tab.texts(css(".evidence header p")) == ["These are the source’s phrases in a new order."]
}
