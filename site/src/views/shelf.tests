import test_tabs { BrowserTab, css, open_tab }
import ../helpers { figures, grazers, lee, open_with, q, towns }
import ../rules/sources { Reading }

with test_tabs

const bees = "Foragers dance to share the location of flowers."

test "a reading that's pasted in is compared at once, and kept" {
  tab = open_with(bees)
  expect tab.count(css(".evidence")) == 0
  tab.click("Add a reading")
  tab.type("Text", bees)
  tab.type("Author", " Frisch ")
  tab.click("Save reading")
  expect tab.texts(css("cite")) == ["Frisch"]
  tab.reload()
  expect tab.texts(css(".reading small")) == ["Lee (2020) · 28 words", "Frisch · 8 words"]
}

test "a half-filled form says what's missing, and isn't lost to a stray Escape" {
  tab = open_with("")
  tab.click("Add a reading")
  tab.click("Save reading")
  expect tab.is_visible("Paste in the reading’s text.")
  tab.type("Text", bees)
  tab.type("Author", "?")
  tab.click("Save reading")
  expect tab.is_visible("Name the author, so that quotations can be credited.")
  tab.press("escape")
  tab.click("Keep editing")
  expect tab.value("Text") == bees
  tab.click("Cancel")
  tab.click("Discard")
  expect tab.count(css(".reading")) == 1 and tab.count(css("dialog")) == 0
}

test "editing a reading changes the warnings that came from it" {
  tab = open_with(towns)
  tab.click("Open Lee (2020)")
  tab.type("Year", "2021")
  tab.click("Save reading")
  expect tab.texts(css("cite")) == ["Lee (2021)"] and tab.count(css(".reading")) == 1
}

test "a reading that's removed takes its warnings with it, until that's undone" {
  tab = open_with(towns)
  tab.click("Remove Lee (2020)")
  expect tab.count(css(".evidence")) == 0
  tab.click("Undo")
  expect tab.texts(css(".original")) == [towns]
}

test "saving a reading that another tab has removed puts it back" {
  tab = open_with("")
  tab.click("Open Lee (2020)")
  open_tab("/").click("Remove Lee (2020)")
  tab.click("Save reading")
  expect tab.texts(css(".reading b")) == ["Reefs"]
}

test "a text file can be a reading, but a PDF can't" {
  set_time_limit(120s)
  tab = open_with("")
  tab.add_file("bees.pdf", "application/pdf", "%PDF-1.7".bytes)
  tab.add_file("bees.txt", "text/plain", bees.bytes)
  tab.click("Add a reading")
  tab.drop_files(css(".drop-zone"), ["bees.pdf"])
  expect tab.has_text(css("dialog"), "That file has no plain text.")
  tab.drop_files(css(".drop-zone"), ["bees.txt"])
  expect tab.value("Text") == bees
}

test "a term stops counting as copied for as long as it's listed" {
  tab = open_with("I fear that ocean temperatures rise, corals do too.")
  expect tab.texts(css(".backdrop .is-copied")) == ["ocean temperatures rise, corals"]
  tab.type("Technical terms", "Ocean temperature")
  tab.press("enter")
  expect tab.texts(css(".backdrop .is-term")) == ["ocean temperatures"]
  expect figures(tab) == "0% 0 words, 0% 0 words, 0% 0 words, 22% 2 words, 78% 7 words"
  tab.click(css(".chip-remove"))
  expect tab.count(css(".evidence")) == 1
}

fn add_bees(tab: BrowserTab) {
  tab.click("Add a reading")
  tab.type("Text", bees)
  tab.type("Author", "Frisch")
  tab.click("Save reading")
}

test "saving a reading doesn't overwrite a new one that has taken its id" {
  (tab, other) = (open_with(""), open_tab("/"))
  tab.click("Open Lee (2020)")
  other.click("Remove Lee (2020)")
  add_bees(other)
  tab.click("Save reading")
  expect tab.texts(css(".reading b")) == ["Frisch", "Reefs"]
}

type Meanwhile = added | removed | edited | started_over

test "whatever another tab did meanwhile, saving a reading loses none that this tab hadn't seen" {
  (tab, other) = (open_with(""), open_tab("/"))
  tab.click("Open Lee (2020)")
  tab.type("Text", towns)
  step = each(Meanwhile.added, :removed, :edited, :started_over)
  match step {
    :added => {}
    :removed => other.click("Remove Lee (2020)")
    :edited => {
      other.click("Open Lee (2020)")
      other.type("Text", "A second chapter.")
      other.click("Save reading")
    }
    :started_over => {
      other.click("Start over")
      other.click("Erase everything")
    }
  }

  if step == :added or each(false, true) { add_bees(other) }
  unseen = other.texts(css(".opening")).filter(text => text != lee.text)
  tab.click("Save reading")
  expect tab.texts(css(".opening")).sorted() == (unseen + [Text(towns)]).sorted()
}

test "the browser asks before a reload would lose what's in the form" {
  tab = open_with("")
  tab.click("Add a reading")
  tab.reload()
  expect tab.browser_messages() == []
  tab.click("Add a reading")
  tab.type("Text", bees)
  tab.reload()
  expect tab.browser_messages() == ["Leave site?"]
  add_bees(tab)
  tab.reload()
  expect tab.browser_messages() == ["Leave site?"]
}

test "an author can be marked as an organization, which is kept along with its short name" {
  tab = open_with("The WHO says {q}.")
  tab.click("Open Lee (2020)")
  tab.type("Author", "World Health Organization")
  expect not tab.is_visible("Short name")
  tab.click("The author is an organization")
  tab.type("Short name", " WHO ")
  tab.click("Save reading")
  tab.reload()
  expect tab.count(css(".note.success")) == 1
  tab.click("Open World Health Organization (2020)")
  expect tab.is_checked("The author is an organization") and tab.value("Short name") == "WHO"
  tab.click("The author is an organization")
  tab.click("Save reading")
  expect tab.texts(css(".evidence h3")) == ["Quotation without credit"]
}

test "the form previews the citation, in her style" {
  tab = open_with("")
  tab.click("MLA")
  tab.click("Add a reading")
  tab.type("Author", "Food and Agriculture Organization")
  expect tab.texts(css(".preview b")) == ["(Food and Organization)"]
  tab.click("The author is an organization")
  expect tab.texts(css(".preview b")) == ["(Food and Agriculture Organization)"]
}

test "an author who was saved before there were styles is written as typed, until she's saved again" {
  tab = open_with("So {q}.")
  tab.store(
    :local,
    "readings",
    `[{"id": 1, "author": "Lee, J.", "year": "2020", "text": "` + lee.text + `"}]`,
  )
  tab.click("Add the credit")
  expect tab.texts(css(".specimen.is-quoted p")) == ["So {q} (Lee, J., 2020)."]
  tab.click("Cancel")
  tab.click("Open Lee, J. (2020)")
  tab.click("Save reading")
  tab.click("Add the credit")
  expect tab.texts(css(".specimen.is-quoted p")) == ["So {q} (Lee, 2020)."]
}

test "the page says so if her style can't tell two readings apart" {
  tab = open_with("", readings: [lee, Reading { ..grazers, year: "2020" }])
  expect tab.texts(css(".ambiguity")) == [
    "In APA, the page can’t tell your readings apart by (Lee, 2020). Give them different years, such as 2020a and 2020b.",
  ]
  tab.click("MLA")
  expect tab.texts(css(".ambiguity")) == []
  tab.click("Open Lee (2020)")
  expect tab.texts(css(".preview b")) == ["(Lee, “Reefs”)"]
  tab.type("Title", "")
  tab.click("Save reading")
  expect tab.texts(css(".ambiguity"))
    == ["In MLA, the page can’t tell your readings apart by (Lee). Give them different titles."]
}
