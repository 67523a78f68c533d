// What's on the student's desk: her readings, her terms and her draft, all kept in the browser.
import json { Json }
import storage
import widgets/toasts
import ./example
import ./revising/revision { Revision }
import ./rules/library { Library }
import ./rules/review { Review }
import ./rules/searches { no_searches }
import ./rules/sources { Reading }
import ./rules/styles { Style }

data Glossary { terms: List<Text> }
Glossary is Json

// Each has its own slot, so that typing doesn't save the readings again, or index them again.
live saved_readings = storage.slot("readings", example.readings)
live saved_terms = storage.slot("terms", Glossary { terms: example.terms })
live saved_draft = storage.slot("draft", example.draft, area: :unsent)
live saved_style = storage.slot("style", Style.apa)

pub live readings: List<Reading> = @saved_readings.value
pub live terms: List<Text> = @saved_terms.value.terms
pub live draft: Text = @saved_draft.value
pub live style: Style = @saved_style.value

// What the search found before the latest keystroke.
var earlier = no_searches

pub live shelf = Library(@readings)
pub live checked = Review(@draft, @shelf, @terms, earlier: @earlier)

// The example may have been saved before authors had kinds.
pub live has_example_readings = @readings == example.readings
  or @readings == example.readings.map(reading => Reading { ..reading, author_kind: :as_typed })

pub live is_example = @has_example_readings and @terms == example.terms and @draft == example.draft
pub live is_empty = @readings.is_empty() and @terms.is_empty() and @draft.is_blank()

pub fn set_draft(text: Text) {
  @earlier = @checked.searched
  @saved_draft.set(text)
}

// Returns false if the words to be replaced are no longer there.
pub fn revise(revision: Revision) -> Bool {
  @saved_draft.change(it => {
    it = revision.apply(it) else return false
    true
  })
}

pub fn set_terms(listed: List<Text>) { @saved_terms.set(Glossary { terms: listed }) }

pub fn set_style(chosen: Style) { @saved_style.set(chosen) }

// Gives the reading a new id, since another may have taken its old one.
pub fn add_reading(reading: Reading) {
  @saved_readings.change(it => {
    id = (it.map(other => other.id).max() else 0) + 1
    it.push(Reading { ..reading, id })
  })
}

// Replaces only the very reading that was `opened`. If another tab has changed or removed that
// meanwhile, this one is added beside whatever is there now.
pub fn save_reading(opened: Reading, reading: Reading) {
  was_found = @saved_readings.change(it => {
    at = it.find(opened) else return false
    it[at] = copy reading
    true
  })

  if not was_found { add_reading(reading) }
}

pub action remove_reading(reading: Reading) {
  overlap if running

  @saved_readings.change(it => it.retain(other => other.id != reading.id))
  if await toasts.show_with_button("Removed {reading.name()}.", "Undo") { add_reading(reading) }
}

pub fn clear() {
  @saved_readings.set([])
  set_terms([])
  set_draft("")
}

pub fn load_example() {
  @saved_readings.set(example.readings)
  set_terms(example.terms)
  set_draft(example.draft)
}
