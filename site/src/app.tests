import json
import test_tabs { css, open_tab }
import ./example
import ./helpers { corals, figures, open_with, reworded }

with test_tabs

test "a first visit shows an example that has every category" {
  tab = open_tab("/")
  expect tab.count(css(".bar span")) == 5
}

test "the highlights and the summary follow the draft" {
  set_time_limit(120s)
  tab = open_with(
    `Sadly, seaside cities then lose their fishing revenue. Corals expel the algae that live there, as "temperatures rise" (Lee).`
  )
  expect tab.texts(css(".backdrop .is-close")) == ["cities then lose their fishing revenue"]
  expect tab.texts(css(".backdrop .is-copied")) == ["Corals expel the algae that live"]
  expect tab.texts(css(".backdrop .is-quoted")) == ["temperatures rise"]
  expect tab.texts(css(".word-count")) == ["19 words"]
  expect tab.texts(css(".totals dt"))
    == ["Quoted", "Copied", "Closely paraphrased", "Technical terms", "Unmatched"]
  expect figures(tab) == "11% 2 words, 31% 6 words, 32% 6 words, 0% 0 words, 26% 5 words"
  expect tab.attribute(css(".bar .is-quoted"), "style") == "flex-grow: 2;"
  expect tab.attribute(css(".bar .is-unmatched"), "style") == "flex-grow: 5;"
  expect tab.has_text(css(".scope"), "Compared only with the 1 reading above.")
}

test "an empty draft has nothing in any category, and stays empty after a reload" {
  tab = open_with("")
  tab.reload()
  expect tab.value("Your draft") == ""
  expect figures(tab) == "0% 0 words, 0% 0 words, 0% 0 words, 0% 0 words, 0% 0 words"
}

test "two tabs keep the same draft" {
  first = open_with("One.")
  second = open_tab("/")
  second.type("Your draft", "{second.value("Your draft")} Two.")
  expect first.value("Your draft") == "One. Two."
}

test "without readings, the page doesn't say that the draft is clear" {
  tab = open_tab("/")
  tab.click("Start my own")
  tab.type("Your draft", "To be or not to be, that is the question.")
  expect tab.is_visible("Nothing has been compared, because there are no readings yet.")
  expect tab.texts(css(".no-warnings"))
    == ["Add a reading, and each of your sentences will be compared with it."]
}

test "work is erased only after asking, and the example can then come back" {
  tab = open_with("My essay.")
  tab.click("Start over")
  tab.click("Cancel")
  expect tab.value("Your draft") == "My essay."
  tab.click("Start over")
  tab.click("Erase everything")
  expect tab.value("Your draft") == "" and tab.count(css(".reading")) == 0
  tab.click("Show an example")
  expect tab.count(css(".reading")) == 2
}

test "work goes on when the browser's storage is full" {
  tab = open_with("One.")
  tab.set_storage_full(true)
  tab.click("Add a reading")
  tab.type("Text", "Foragers dance to share the location of flowers.")
  tab.type("Author", "Frisch")
  tab.click("Save reading")
  tab.type("Your draft", "Bees dance to share the location of food.")
  tab.click("Quote it")
  tab.click("Put it in my draft")
  expect tab.value("Your draft") == "Bees “dance to share the location of” (Frisch, n.d.) food."
}

test "random use never breaks the page" {
  set_time_limit(120s)
  open_tab("/").run_random_steps(80)
}

test "a draft that was written over the example isn't erased without asking" {
  tab = open_tab("/")
  tab.type("Your draft", "Mine.")
  tab.click(css(".masthead button"))
  expect tab.is_visible("Start a new assignment?")
}

test "a term covers its own forms, and not a word that lacks its final e" {
  tab = open_with("I do not own a car, and I plan to win.", terms: [
    "note", "care", "plane", "wine",
  ])
  expect tab.texts(css(".backdrop .is-term")) == []
  tab.type("Your draft", "She cared about the notes on planes.")
  expect tab.texts(css(".backdrop .is-term")) == ["cared", "notes", "planes"]
}

test "the plural of a term that ends in s isn't copying" {
  tab = open_with("", terms: ["confirmation bias", "anchoring bias"])
  tab.click("Add a reading")
  tab.type("Text", "Confirmation biases and anchoring biases distort our judgment.")
  tab.type("Author", "Ruiz")
  tab.click("Save reading")
  tab.type("Your draft", "I think confirmation biases and anchoring biases matter in shopping.")
  expect tab.texts(css(".backdrop .is-term")) == ["confirmation biases", "anchoring biases"]
  expect figures(tab) == "0% 0 words, 0% 0 words, 0% 0 words, 40% 4 words, 60% 6 words"
}

test "an invisible letter, such as is used to pad a word count, doesn't break the page" {
  tab = open_with("My essay \u{3164}. It goes on.")
  tab.reload()
  expect tab.value("Your draft") == "My essay \u{3164}. It goes on."
  expect tab.texts(css(".word-count")) == ["6 words"]
}

test "the example is still the example if it was saved before authors had kinds" {
  tab = open_tab("/")
  tab.store(
    :local,
    "readings",
    json.encode(example.readings).replace(`"author_kind":"people",`, ""),
  )
  expect tab.stored(:local, "readings")?.contains("people") == false
  expect tab.is_visible("Start my own")
}

test "the example in README.md runs as it's shown" {
  tab = open_tab("/")
  tab.click("Start my own")
  tab.click("Add a reading")
  tab.type("Text", corals)
  tab.type("Author", "Jin Lee")
  tab.type("Year", "2020")
  tab.click("Save reading")
  (style, quoted, entry) = each(
    ("APA", "According to Lee (2020), “# (p. 4).", "Lee, J. (2020)."),
    ("MLA", "According to Lee, “# (4).", "Lee, Jin. 2020."),
  )
  tab.click(style)
  tab.type("Your draft", reworded)
  expect tab.is_visible("Close paraphrase") and tab.screen().contains(corals)
  tab.click("Quote it")
  tab.type("Page", "4")
  tab.click("Put it in my draft")
  expect tab.value("Your draft") == quoted.replace("#", corals.replace(".", "”"))
  expect tab.is_visible("Quoted exactly from Jin Lee (2020), with credit.")
  expect tab.texts(css(".entries li")) == [entry]
}
