import test_tabs { css, open_tab }
import ../helpers { corals, open_with, towns }

with test_tabs

test "the draft can be copied and downloaded just as it is" {
  draft = "Café “reefs”.\n\n{towns}"
  tab = open_with(draft)
  tab.click("Copy")
  tab.click("Download")
  expect tab.copied() == draft and tab.downloads().map(file => file.text()) == [draft]
}

test "a warning leads to its sentence in the draft, and a click in the draft leads back" {
  set_time_limit(120s)
  tab = open_with("{corals} {towns} Café.")
  tab.resize(1300, 400)
  expect not tab.is_visible("See the original")
  tab.click(css("#line-1 button", text: "Edit in the draft"))
  tab.press("!")
  expect tab.value("Your draft") == "{corals} {towns}! Café."

  tab.point_at("Your draft", 100.0, 35.0)
  tab.pointer_down()
  tab.pointer_up()
  expect tab.texts(css(".has-caret .original")) == [corals]
  tab.click("See the original")
  expect 0.0 <= tab.bounding_box(css(".has-caret")).y < 400.0
}

test "the page fits a phone, and the highlights lie just behind the draft" {
  set_time_limit(120s)
  tab = open_tab("/")
  tab.resize(360, 740)
  expect not tab.overflows_horizontally(css("html"))
  expect tab.bounding_box(css(".backdrop")) == tab.bounding_box("Your draft")
}

test "a long draft scrolls to the sentence that's to be edited" {
  set_time_limit(120s)
  tab = open_with("")
  tab.resize(1300, 700)
  filler = "I dive.\n\n".repeat(40)
  tab.paste("Your draft", "{filler}{towns}\n\n{filler}")
  expect not (0.0 < tab.bounding_box(css(".backdrop mark")).y < 700.0)
  tab.click("Edit in the draft")
  expect 0.0 < tab.bounding_box(css(".backdrop mark")).y < 700.0
}
