import test_tabs { BrowserTab, css, open_tab }
import ../helpers { corals, open_with, towns }

with test_tabs

fn begin_retry() -> BrowserTab {
  tab = open_with("Lee dives. {towns} Sad.")
  expect tab.screen().contains("fishing income")
  tab.click("Hide the source and try again")
  tab
}

fn attempt(tab: BrowserTab, sentence: Str) {
  tab.type("Your new sentence", sentence)
  tab.click("Check it")
}

test "none of the source's words show while the student writes" {
  tab = begin_retry()
  expect not tab.screen().contains("fishing")
  attempt(tab, "Seaside cities then forfeit their fishing revenue.")
  expect tab.is_visible("That’s still close") and tab.texts(css("dialog .original")) == [towns]
  tab.click("Hide it and try again")
  expect not tab.screen().contains("fishing income")
}

test "a fresh sentence replaces just the old one, with a citation" {
  tab = begin_retry()
  attempt(tab, " People by the sea get poorer too. ")
  expect tab.texts(css(".specimen p"))
    == ["People by the sea get poorer too (Lee, 2020).", towns, towns]
  tab.click("Put it in my draft")
  expect tab.value("Your draft") == "Lee dives. People by the sea get poorer too (Lee, 2020). Sad."
  expect tab.count(css(".evidence")) == 0
}

test "there's no citation if it's turned off, or if the sentence names the author" {
  tab = begin_retry()
  attempt(tab, "Lee counts the human cost")
  expect tab.is_visible("Lee counts the human cost.")
  tab.click("Hide it and revise")
  tab.type("Your new sentence", "People suffer!")
  tab.click("End it with (Lee, 2020)")
  tab.press_in("Your new sentence", "enter")
  expect tab.texts(css(".specimen p")) == ["People suffer!", towns, towns]
}

test "an attempt is compared with all of the readings, and can be kept anyway" {
  tab = begin_retry()
  attempt(tab, corals)
  expect tab.texts(css("dialog .original")) == [corals]
  tab.click("Use it anyway")
  expect tab.texts(css(".original")) == [corals]
}

test "a quotation in an attempt gets its credit from the sentence before" {
  tab = begin_retry()
  tab.click("End it with (Lee, 2020)")
  attempt(tab, "She fears that people will “lose their fishing income.”")
  expect tab.is_visible("No close match in your readings")
}

test "an empty attempt can't be checked, and a half-written one isn't lost to Escape" {
  tab = begin_retry()
  tab.type("Your new sentence", " ... ")
  tab.press("enter")
  expect tab.is_disabled("Check it")
  tab.type("Your new sentence", "People by")
  tab.press("escape")
  tab.click("Keep editing")
  expect tab.value("Your new sentence") == "People by"
  tab.click("Cancel")
  tab.click("Discard")
  expect tab.texts(css(".yours")) == [towns]
}

test "the terms that are offered are those of the hidden sentence" {
  tab = open_tab("/")
  tab.click(css(".concern-reworded button", text: "Hide the source and try again"))
  expect tab.texts(css(".cues mark")) == ["slow-wave sleep", "hippocampus", "neocortex"]
}

test "the browser asks before a reload would lose a new sentence" {
  tab = begin_retry()
  tab.reload()
  expect tab.browser_messages() == []
  tab.click("Hide the source and try again")
  attempt(tab, "People by the sea get poorer too.")
  tab.reload()
  expect tab.browser_messages() == ["Leave site?"]
}

test "before a new sentence goes in, the student sees all that it will replace" {
  old_text = "I lived in the U.S. {towns}"
  tab = open_with(old_text)
  tab.click("Hide the source and try again")
  expect not tab.screen().contains("I lived")
  attempt(tab, "People by the sea get poorer too.")
  expect tab.has_text(css("dialog"), old_text)
}

test "whatever is taken for the sentence, just what's shown is replaced" {
  set_time_limit(120s)
  before = each("I dive. ", "We chose plan B. ", "Why? ", "Lee says “expel the algae”, and ", "> ")
  draft = "{before}{towns.lower_ascii()}{each("", " So I left.")}"
  tab = open_with(draft)
  tab.click("Hide the source and try again")
  (sentence, accept) =
    each(("Lee counts the cost.", "Put it in my draft"), ("Lee: {corals}", "Use it anyway"))
  attempt(tab, sentence)
  shown = tab.texts(css("dialog .replaced p"))
  expect shown.size == 1
  tab.click(accept)
  expect tab.value("Your draft") == draft.replace(shown[0], sentence)
}

test "a copied attempt isn't cleared because it runs on from the line above" {
  tab = open_with(
    "When Ocean Temperatures Rise\nCorals expel the algae that live in their tissues."
  )
  tab.click(css("#line-1 button", text: "Hide the source and try again"))
  attempt(tab, "corals expel the algae that live in their tissues")
  expect tab.is_visible("That’s still close")
}
