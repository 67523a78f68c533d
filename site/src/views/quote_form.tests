import test_tabs { css, open_tab }
import ../helpers {
  diaz, earlier_lee, expel, figures, grazers, lee, open_with, q, rao, sadly, saying, survey, team,
  towns,
}

with test_tabs

const draft = "I dive. Sadly, towns then lose their fishing income as well."

test "quoting moves the copied words to quoted, and can be undone" {
  tab = open_with(draft)
  tab.click("Quote it")
  tab.type("Page", "12")
  quoted = "Sadly, “towns then lose their fishing income” (Lee, 2020, p. 12) as well."
  expect tab.texts(css(".specimen.is-quoted p")) == [quoted]
  tab.click("Put it in my draft")
  expect tab.value("Your draft") == "I dive. {quoted}"
  expect figures(tab) == "40% 6 words, 0% 0 words, 0% 0 words, 0% 0 words, 60% 9 words"
  tab.click("Undo")
  expect tab.value("Your draft") == draft
}

test "canceling changes nothing, and the next try starts afresh" {
  tab = open_with(draft)
  tab.click("Quote it")
  tab.type("Page", "12")
  tab.click("Cancel")
  expect tab.value("Your draft") == draft
  tab.click("Quote it")
  tab.click("Whole sentence")
  tab.click("Put it in my draft")
  expect tab.value("Your draft") == "I dive. According to Lee (2020), “{towns}”"
}

test "of several warnings, the one that was chosen is mended" {
  tab = open_with("{draft} They “expel the algae”.")
  tab.click("Add the credit")
  tab.click("Put it in my draft")
  expect tab.value("Your draft") == "{draft} They “expel the algae” (Lee, 2020)."
}

test "Undo keeps what has been written since" {
  tab = open_with(draft)
  tab.click("Quote it")
  tab.click("Put it in my draft")
  tab.type("Your draft", "Hello. {tab.value("Your draft")} Bye.")
  tab.click("Undo")
  expect tab.value("Your draft") == "Hello. {draft} Bye."
}

test "Undo leaves a sentence alone once it has been edited" {
  tab = open_with(draft)
  tab.click("Quote it")
  tab.click("Put it in my draft")
  tab.type("Your draft", "Something else.")
  tab.click("Undo")
  expect tab.value("Your draft") == "Something else."
  expect tab.is_visible("That sentence has been edited since, so it was left as it is.")
}

test "a sentence that another tab has changed isn't overwritten" {
  tab = open_with(draft)
  tab.click("Quote it")
  other = open_tab("/")
  other.type("Your draft", "Something else.")
  tab.click("Put it in my draft")
  expect tab.is_visible("That sentence has been changed in another tab, so it wasn’t replaced.")
  expect other.value("Your draft") == "Something else."
}

test "the citation is for the reading that was matched" {
  tab = open_tab("/")
  tab.click(css(".concern-copied button", text: "Quote it"))
  tab.click("Put it in my draft")
  expect tab.value("Your draft").contains("fewer words” (Lindqvist & Rao, 2019) the next week.")
}

test "a sentence with much of the student's own keeps it, unless she chooses otherwise" {
  tab = open_with(
    "I grew up by the sea, and seaside cities then forfeit their fishing revenue, which is why my uncle sold his boat."
  )
  tab.click("Quote it")
  expect tab.texts(css("dialog [aria-pressed=true]")) == ["Matched words"]
  tab.click("Whole sentence")
  expect tab.texts(css("dialog .alert"))
    == ["The rest of your sentence will go, not just the matched words."]
  tab.click("Matched words")
  expect tab.texts(css("dialog .alert")) == []
  tab.click("Put it in my draft")
  expect tab.value("Your draft")
    == "I grew up by the sea, and seaside “towns then lose their fishing income” (Lee, 2020), which is why my uncle sold his boat."
}

test "a credited quotation elsewhere in the sentence is kept" {
  tab = open_with(
    `Lee says "corals expel the algae", and seaside cities then forfeit their fishing revenue.`
  )
  tab.click("Quote it")
  expect tab.texts(css("dialog [aria-pressed=true]")) == ["Matched words"]
  tab.click("Put it in my draft")
  expect tab.texts(css(".backdrop .is-quoted"))
    == ["corals expel the algae", "towns then lose their fishing income"]
}

test "a page that the sentence cites is kept" {
  tab = open_with("Seaside cities then forfeit their fishing revenue (Lee, 2020, p. 4).")
  tab.click("Quote it")
  expect tab.texts(css("dialog [aria-pressed=true]")) == ["Whole sentence"]
  expect tab.texts(css("dialog .alert")) == []
  tab.click("Put it in my draft")
  expect tab.value("Your draft")
    == "According to Lee (2020), “Coastal towns then lose their fishing income” (p. 4)."
}

test "a credited quotation that would go is named first" {
  tab = open_with(
    `Lee says "corals expel the algae", and seaside cities then forfeit their fishing revenue.`
  )
  tab.click("Quote it")
  expect tab.texts(css("dialog .alert")) == []
  tab.click("Whole sentence")
  expect tab.texts(css("dialog .alert p")) == [
    "The rest of your sentence will go, not just the matched words.",
    "You’ll lose your quotation “corals expel the algae”.",
  ]
}

test "so is one in the midst of the matched words, where there's no other choice" {
  tab = open_with(`Seaside cities then forfeit "the colony" their fishing revenue (Lee).`)
  tab.click("Quote it")
  expect tab.texts(css("dialog .alert p")) == ["You’ll lose your quotation “the colony”."]
}

test "so is one that would lose its credit to the new citation" {
  tab = open_tab("/")
  tab.type(
    "Your draft",
    `Rao studies sleep. She calls it "a poor bargain", as sleep turns fragile traces into knowledge.`,
  )
  tab.click("Quote it")
  expect tab.texts(css("dialog [aria-pressed=true]")) == ["Matched words"]
  expect tab.texts(css("dialog .alert p"))
    == ["Your quotation “a poor bargain” will no longer count as quoted."]
}

test "her own words in the midst of the matched ones are named before they go" {
  tab = open_with(
    "When ocean temperatures rise, as my uncle saw last June, corals expel the algae that live in their tissues."
  )
  tab.click("Quote it")
  for choice in ["Whole sentence", "Matched words"] {
    tab.click(choice)
    expect tab.texts(css("dialog .alert p"))
      == ["You’ll lose your words “as my uncle saw last June”."]
  }
}

test "'cause opens no quotation, so Quote it keeps her words up to the next apostrophe" {
  tab = open_with("I went 'cause {expel}, and my parents' boat was free.")
  expect tab.texts(css(".evidence h3")) == ["Copied run"]
  expect figures(tab) == "0% 0 words, 50% 9 words, 0% 0 words, 0% 0 words, 50% 9 words"
  tab.click("Quote it")
  tab.click("Matched words")
  tab.click("Put it in my draft")
  expect tab.value("Your draft")
    == "I went 'cause “{expel}” (Lee, 2020), and my parents' boat was free."
}

test "citing the wrong one of two readings gives no credit, until the year is corrected" {
  lead = each("We know that", "Lee says")
  tab = open_with("{lead} {q} (Lee, 2019).", readings: [lee, earlier_lee])
  expect tab.texts(css(".evidence h3")) == ["Quotation without credit"]
  expect tab.texts(css(".evidence header p"))
    == ["The words are exact, but they’re cited with the year of another reading."]
  expect tab.texts(css(".note")) == []
  tab.click("Add the credit")
  tab.click("Put it in my draft")
  expect tab.value("Your draft") == "{lead} {q} (Lee, 2020)."
  expect tab.texts(css(".note")) == ["Quoted exactly from Lee (2020), with credit."]
}

test "a quotation with a changed sign is inexact, and can be corrected" {
  (wrong, right) = each(
    (
      "temperatures fell to 5 degrees in the valleys",
      "temperatures fell to -5 degrees in the valleys",
    ),
    ("5 degrees in the valleys", "-5 degrees in the valleys"),
    (
      "the gap was significant at p > .05 in both trials",
      "the gap was significant at p < .05 in both trials",
    ),
    ("entry costs £40 for adults", "entry costs $40 for adults"),
    ("for adults, and prices rose 5 last year", "for adults, and prices rose 5% last year"),
  )
  tab = open_with("Rao says \"{wrong}\".", readings: [rao])
  expect tab.texts(css(".evidence h3")) == ["Inexact quotation"] and tab.count(css(".success")) == 0
  tab.click("Correct the quotation")
  tab.click("Put it in my draft")
  expect tab.value("Your draft") == "Rao says \"{right}\" (Rao, 2020)."
  expect tab.texts(css(".note")) == ["Quoted exactly from Rao (2020), with credit."]
}

test "a sign that's only typed differently keeps its tick, and one that's changed hides no copying" {
  tab = open_with(
    each(
      `Rao says "temperatures fell to −5 degrees in the valleys".`,
      `Rao says "the gap was significant at p<.05 in both trials".`,
      "Rao writes:\n> Winter temperatures fell to\n> -5 degrees in the valleys.",
    ),
    readings: [rao],
  )
  expect tab.texts(css(".note")) == ["Quoted exactly from Rao (2020), with credit."]
  tab.type("Your draft", "Oddly, winter temperatures fell to 5 degrees in the valleys.")
  expect tab.texts(css(".evidence h3")) == ["Copied run"]
  expect figures(tab) == "0% 0 words, 90% 9 words, 0% 0 words, 0% 0 words, 10% 1 word"
}

test "a quotation may leave out a reading's footnote numbers and broken words, or keep them" {
  whole = `Diaz says "bees visit the orchards that line the river. Fruit growers then earn a steady income".`
  tab = open_with(whole, readings: [diaz])
  expect figures(tab) == "88% 15 words, 0% 0 words, 0% 0 words, 0% 0 words, 12% 2 words"
  for other in [
    whole,
    `Diaz says "bees visit the or- chards that line the river.[3] Fruit growers[4, 5] then earn a steady income".`,
    `Diaz says "both pre- and post-war surveys found the same pattern".`,
  ] {
    tab.type("Your draft", other)
    expect tab.count(css(".evidence")) == 0
    expect tab.texts(css(".note")) == ["Quoted exactly from Diaz (2021), with credit."]
  }
}

test "Quote it leaves out footnote numbers and writes words whole, but the original is as pasted" {
  tab = open_with("Happily, fruit growers then earn a steady income.", readings: [diaz])
  expect figures(tab) == "0% 0 words, 88% 7 words, 0% 0 words, 0% 0 words, 12% 1 word"
  expect tab.texts(css(".original")) == ["Fruit growers[4, 5] then earn a steady income."]
  tab.click("Quote it")
  tab.click("Matched words")
  expect tab.texts(css(".specimen.is-quoted p"))
    == ["Happily, “fruit growers then earn a steady income” (Diaz, 2021)."]
  tab.click("Whole sentence")
  expect tab.texts(css(".specimen.is-quoted p"))
    == ["According to Diaz (2021), “Fruit growers then earn a steady income.”"]
  tab.click("Cancel")

  tab.type("Your draft", "Happily, bees visit the orchards that line the river.")
  expect tab.texts(css(".original")) == ["Bees visit the or- chards that line the river.[3]"]
  tab.click("Quote it")
  tab.click("Matched words")
  tab.click("Put it in my draft")
  expect tab.value("Your draft")
    == "Happily, “bees visit the orchards that line the river” (Diaz, 2021)."
}

test "Quote it, Add the credit and a new sentence all follow the style that she has chosen" {
  tab = open_with("{draft} They “expel the algae”.")
  tab.click("MLA")
  tab.click(css(".concern-copied button", text: "Hide the source and try again"))
  expect tab.is_visible("End it with (Lee)")
  tab.click("Cancel")
  tab.click("Quote it")
  tab.type("Page", "4–6")
  tab.click("Put it in my draft")
  expect tab.value("Your draft").contains("income” (Lee 4–6) as well.")
  tab.type("Your draft", "They “expel the algae”.")
  tab.click("Add the credit")
  tab.click("Put it in my draft")
  expect tab.value("Your draft") == "They “expel the algae” (Lee)."
}

test "a title in an MLA citation is no quotation, and the other reading's gives no credit" {
  tab = open_with("Sadly, {expel}.", readings: [lee, grazers])
  tab.click("MLA")
  tab.click("Quote it")
  tab.click("Matched words")
  tab.type("Page", "4")
  tab.click("Put it in my draft")
  expect tab.value("Your draft") == "Sadly, “{expel}” (Lee, “Reefs” 4)."
  expect figures(tab) == "69% 9 words, 0% 0 words, 0% 0 words, 0% 0 words, 31% 4 words"
  expect tab.texts(css(".note")) == ["Quoted exactly from Lee (2020), with credit."]

  tab.type("Your draft", "We know that {q} (Lee, “Grazers” 4).")
  for style in ["MLA", "APA"] {
    tab.click(style)
    expect tab.texts(css(".evidence header p"))
      == ["The words are exact, but they’re cited with the title of another reading."]
  }
}

test "Quote it leaves no warning, though another reading has the same citation" {
  tab = open_with(sadly, readings: [team, survey])
  tab.click("Quote it")
  tab.click("Put it in my draft")
  expect tab.value("Your draft") == "Sadly, “{expel}” (Lee et al., 2020)."
  expect figures(tab) == "64% 9 words, 0% 0 words, 0% 0 words, 0% 0 words, 36% 5 words"
  expect tab.count(css(".evidence")) == 0 and tab.count(css(".note")) == 1
}

test "a run is shown and counted without the citation in its middle" {
  tab = open_with("Sadly, hot summers (Smith et al., 2017) kill young fish.", readings: [
    team,
    survey,
  ])
  expect figures(tab) == "0% 0 words, 50% 5 words, 0% 0 words, 0% 0 words, 50% 5 words"
  expect tab.count(css(".evidence")) == 1
  expect tab.texts(css(".strangers li")) == ["Smith et al. (2017)"]
}

test "a pasted column's sentence is shown as it was pasted, and quoted whole without its footnote" {
  first = "We found no evidence that the\n\nMMR vaccine causes autism in young\n\nchildren,4–6 or harms their development.12"
  tab = open_with(
    "The MMR vaccine leads to autism in small children or damages their development.",
    readings: saying("Results\n\n{first} Rates\n\nfell."),
  )
  expect tab.texts(css(".original")).map(text => text.words().list().join(" "))
    == [first.replace("\n\n", " ")]
  tab.click("Quote it")
  tab.click("Put it in my draft")
  expect tab.value("Your draft")
    == "According to Lee (2020), “We found no evidence that the MMR vaccine causes autism in young children, or harms their development.”"
  expect tab.texts(css(".note")) == ["Quoted exactly from Jin Lee (2020), with credit."]
}

test "a changed exponent gets no tick, and is corrected between her marks" {
  typed = "Sadly, the water “holds 10⁹ cells per litre of CO2,” says Lee (2020), my tutor."
  tab = open_with(typed, readings: saying("In summer the water holds 10⁶ cells per litre of CO₂."))
  expect tab.texts(css(".evidence h3")) == ["Inexact quotation"] and tab.count(css(".success")) == 0
  tab.click("Correct the quotation")
  expect tab.texts(css("dialog .alert")) == []
  tab.click("Put it in my draft")
  expect tab.value("Your draft") == typed.replace("10⁹", "10⁶").replace("CO2", "CO₂")
  expect tab.texts(css(".note")) == ["Quoted exactly from Jin Lee (2020), with credit."]
}
