import test_tabs { css, open_tab }
import ../helpers { figures, grazers, lee, long_title, open_with, q, rao, titled }
import ../rules/sources { Reading }

with test_tabs

test "the list follows her typing and her style, and is copied with its heading" {
  tab = open_with("", readings: [titled, grazers])
  expect tab.texts(css(".entries li")) == [] and tab.is_disabled("Copy References")
  tab.type("Your draft", "Lee is hopeful.")
  tab.click("Copy References")
  expect tab.copied()
    == "References\nLee, J. (2019). Grazers.\nLee, J. (2020). {long_title}. Ocean Press."
  tab.type("Your draft", "Lee says {q}.")
  tab.click("MLA")
  expect tab.texts(css(".references h2")) == ["Works Cited"]
  expect tab.texts(css(".entries li")) == ["Lee, Jin. “{long_title}.” Ocean Press, 2020."]

  tab.click("Copy Works Cited")
  tab.type("Your draft", "Lee says {q}.\n" + (tab.copied() else panic("it was copied")))
  expect tab.count(css(".evidence")) == 0 and tab.count(css(".note")) == 1
}

test "“Published in” is saved with a reading, and goes into its entry" {
  tab = open_with("Lee is hopeful.")
  tab.click("Open Lee (2020)")
  tab.type("Published in", " Sea Letters, 4(2) ")
  tab.click("Save reading")
  tab.reload()
  expect tab.texts(css(".entries li")) == ["Lee. (2020). Reefs. Sea Letters, 4(2)."]
}

test "a link ends its entry in either style, and the list can still be pasted" {
  (journal, link) = ("Sea Letters, 4(2)", "https://doi.org/10.1000/sea.2020.4")
  published_in = "{journal}. {link}"
  reading = Reading { ..lee, author: "Jin Lee", published_in, text: "{published_in}\n{lee.text}" }
  tab = open_with("Lee is right.", readings: [reading])
  (style, heading, entry) = each(
    ("APA", "References", "Lee, J. (2020). Reefs. {journal}. {link}"),
    ("MLA", "Works Cited", "Lee, Jin. “Reefs.” {journal}, 2020, {link}."),
  )
  tab.click(style)
  expect tab.texts(css(".entries li")) == [entry]
  tab.click("Copy {heading}")
  tab.type("Your draft", "Lee is right.\n" + (tab.copied() else panic("it was copied")))
  expect tab.count(css(".evidence")) == 0
}

test "her style is remembered, and changes neither the draft nor the summary" {
  tab = open_tab("/")
  (draft, summary) = (tab.value("Your draft"), figures(tab))
  expect tab.texts(css("[aria-pressed=true]")) == ["APA"]
  tab.click("MLA")
  tab.reload()
  expect tab.texts(css("[aria-pressed=true]")) == ["MLA"]
  expect tab.value("Your draft") == draft and figures(tab) == summary
  expect tab.texts(css(".entries li")) == ["Okafor. “The Night Shift of the Brain.” 2021."]
}

test "the choice of style, the reading's form and the list all fit a phone" {
  set_time_limit(120s)
  tab = open_with("Lee is hopeful.", readings: [Reading { ..lee, published_in: "x".repeat(90) }])
  tab.resize(320, 700)
  expect tab.count(css(".entries li")) == 1 and not tab.overflows_horizontally(css("html"))
  tab.click("Open Lee (2020)")
  tab.click("The author is an organization")
  tab.type("Author", "y".repeat(90))
  form = tab.bounding_box(css("dialog"))
  expect form.x >= 0.0 and form.x + form.width <= 320.0
  expect not tab.overflows_horizontally(css("dialog"))
}

test "a name and year that are no reading's are shown apart, and aren't copied" {
  tab = open_with("Lee is hopeful.")
  expect not tab.is_visible("Not among your readings")
  tab.type("Your draft", "Lee is hopeful, unlike Smith (2017).")
  expect tab.is_visible("Not among your readings")
  expect tab.texts(css(".strangers li")) == ["Smith (2017)"]
  tab.click("Copy References")
  expect tab.copied() == "References\nLee. (2020). Reefs. Ocean Press."
}

test "only the readings that the draft picks out are listed, and none for her own list" {
  tides = Reading { ..rao, id: 4, author: "Ana Álvarez", year: "2021", title: "Tides" }
  tab = open_with(
    "Lee (2020) and Álvarez disagree. Lee is hopeful, unlike Smith (2017).",
    readings: [Reading { ..lee, author: "Jin Lee" }, grazers, tides, rao],
  )
  expect tab.texts(css(".entries li"))
    == ["Álvarez, A. (2021). Tides.", "Lee, J. (2020). Reefs. Ocean Press."]
  tab.type("Your draft", "Sadly, {q} (Lee, “Reefs” 4).")
  expect tab.texts(css(".entries li")) == ["Lee, J. (2020). Reefs. Ocean Press."]
  tab.type("Your draft", "I like reefs.\nReferences\nLee, J. (2020). Reefs. Ocean Press.")
  expect tab.texts(css(".entries li")) == []
}
