import test_tabs { css, open_tab }
import ../helpers { corals, grazers, in_apa, in_mla, jin, open_with, storms, towns, who }

with test_tabs

test "the draft can be copied and downloaded just as it is" {
  draft = "Café “reefs”.\n\n{towns}"
  tab = open_with(draft)
  tab.click("Copy")
  tab.click("Download")
  expect tab.copied() == draft and tab.downloads().map(file => file.text()) == [draft]
}

test "a warning leads to its sentence in the draft, and a click in the draft leads back" {
  set_time_limit(120s)
  tab = open_with("{corals} {towns} Café.")
  tab.resize(1300, 400)
  expect not tab.is_visible("See the original")
  tab.click(css("#line-1 button", text: "Edit in the draft"))
  tab.press("!")
  expect tab.value("Your draft") == "{corals} {towns}! Café."

  tab.point_at("Your draft", 100.0, 35.0)
  tab.pointer_down()
  tab.pointer_up()
  expect tab.texts(css(".has-caret .original")) == [corals]
  tab.click("See the original")
  expect 0.0 <= tab.bounding_box(css(".has-caret")).y < 400.0
}

test "the page fits a phone, and the highlights lie just behind the draft" {
  set_time_limit(120s)
  tab = open_tab("/")
  tab.resize(360, 740)
  expect not tab.overflows_horizontally(css("html"))
  expect tab.bounding_box(css(".backdrop")) == tab.bounding_box("Your draft")
}

test "a long draft scrolls to the sentence that's to be edited" {
  set_time_limit(120s)
  tab = open_with("")
  tab.resize(1300, 700)
  filler = "I dive.\n\n".repeat(40)
  tab.paste("Your draft", "{filler}{towns}\n\n{filler}")
  expect not (0.0 < tab.bounding_box(css(".backdrop mark")).y < 700.0)
  tab.click("Edit in the draft")
  expect 0.0 < tab.bounding_box(css(".backdrop mark")).y < 700.0
}

const restyle = css(".restyle")

test "a button puts her citations into the style that she has chosen, with one Undo" {
  tab = open_with(in_apa, readings: [jin, storms])
  expect tab.texts(restyle) == []
  tab.click("MLA")
  expect tab.value("Your draft") == in_apa
  tab.click("Put 2 citations into MLA")
  expect tab.value("Your draft") == in_mla and tab.texts(restyle) == [] and tab.is_focused("MLA")
  expect tab.is_visible("Changed 2 citations. Check any others by hand.")
  tab.click("Undo")
  expect tab.value("Your draft") == in_apa and tab.texts(restyle) == ["Put 2 citations into MLA"]
}

test "the button goes back to APA too, and its change is saved" {
  tab = open_with(in_mla, readings: [jin, storms])
  tab.click("Put 2 citations into APA")
  tab.reload()
  expect tab.value("Your draft") == in_apa
}

test "the button follows her typing, and counts only what it would change" {
  tab = open_with("", readings: [jin, storms, grazers])
  tab.click("MLA")
  expect tab.texts(restyle) == []
  tab.type("Your draft", "Reefs are fragile (see Lee, 2020; Smith, 2017; Rao & Chen, 2018).")
  expect tab.texts(restyle) == ["Put 2 citations into MLA"]
  tab.type("Your draft", "Fish help (Lee, 2019). Heat hurts (Lee 7). So do storms (Rao and Chen).")
  expect tab.texts(restyle) == ["Put 1 citation into MLA"]
}

test "one citation is spoken of in the singular" {
  tab = open_with("Sleep matters (WHO, 2020, p. 3).", readings: [who])
  tab.click("MLA")
  tab.click("Put 1 citation into MLA")
  expect tab.value("Your draft") == "Sleep matters (WHO 3)."
  expect tab.is_visible("Changed 1 citation. Check any others by hand.")
}

test "undoing the citations keeps what she has added at either end" {
  tab = open_with(in_apa, readings: [jin, storms])
  tab.click("MLA")
  tab.click(restyle)
  (before, after) = each(("", " I agree."), ("Hello. ", ""))
  tab.type("Your draft", before + in_mla + after)
  tab.click("Undo")
  expect tab.value("Your draft") == before + in_apa + after
}

test "after any other edit, in this tab or another, Undo changes nothing and says why" {
  tab = open_with("Reefs die (Lee, 2020). So do fish (Lee).", readings: [jin])
  tab.click("MLA")
  tab.click(restyle)
  edited = each("Reefs die (Lee 4). So do fish (Lee).", "Reefs die. So do fish (Lee).", "")
  writer = if each(true, false) { tab } else { open_tab("/") }
  writer.type("Your draft", edited)
  tab.click("Undo")
  expect tab.value("Your draft") == edited
  expect tab.is_visible("Your draft has been edited since, so its citations were left as they are.")
}

test "the button fits a phone" {
  set_time_limit(120s)
  tab = open_with("Reefs die (Lee 4). ".repeat(12), readings: [jin])
  tab.resize(320, 700)
  button = tab.bounding_box("Put 12 citations into APA")
  expect button.x >= 0.0 and button.x + button.width <= 320.0
  expect not tab.overflows_horizontally(css("html")) and not tab.overflows_horizontally(restyle)
}
