// What's on the student's desk: her readings, her terms and her draft, all kept in the browser.
import storage
import ./example
import ./rules/library { Library }
import ./rules/review { Review }
import ./rules/sources { Reading }

// Each has its own slot, so that typing doesn't save the readings again, or index them again.
live saved_readings = storage.slot("readings", example.readings)
live saved_terms = storage.slot("terms", example.terms)
live saved_draft = storage.slot("draft", example.draft, area: :unsent)

pub live readings: List<Reading> = @saved_readings.value
pub live terms: List<Text> = @saved_terms.value
pub live draft: Text = @saved_draft.value

pub live shelf = Library(@readings)
pub live checked = Review(@draft, @shelf, @terms)

pub fn set_draft(text: Text) { @saved_draft.set(text) }
