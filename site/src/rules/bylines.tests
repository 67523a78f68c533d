import ../helpers { has_tick, jin, lee, pressed, q, remarks, sadly, saying, who }
import ../references/listing { reference_list }
import ../references/strangers { strangers_in }
import ../revising/restyling { Restyling }
import ./library { Library }
import ./review { Review }

test "an organization is credited only by its whole name or its exact short name" {
  expect has_tick(
    each(
      "The WHO says {q}.",
      "The WHO’s report says {q}.",
      "The World Health Organization says {q}.",
      "We know that {q} (World Health Organization, 2020).",
    ),
    readings: [who],
  )
  expect not has_tick(
    each("The World Trade Organization says {q}.", "Who says {q}?", "We know that {q} (who)."),
    readings: [who],
  )
}

test "an organization's name isn't divided, and may have & for “and” or lose its “The”" {
  readings: List<Reading> = [Reading { ..who, author: "The Food and Agriculture Organization" }]
  expect has_tick("So {q} (Food {each("and", "&")} Agriculture Organization).", readings: readings)
  expect not has_tick("{each("Food", "Agriculture Organization")} says {q}.", readings: readings)
}

test "a short name counts only for an organization" {
  expect not has_tick("The WHO says {q}.", readings: [Reading { ..who, author_kind: :people }])
}

test "a given name after a comma gives no credit, unless it did when the reading was saved" {
  reading = Reading { ..lee, author: "Lee, Jin" }
  expect has_tick("Lee says {q}.", readings: [reading])
  expect not has_tick("Jin says {q}.", readings: [reading])
  expect has_tick("Jin says {q}.", readings: [Reading { ..reading, author_kind: :as_typed }])
}

test "a surname that's typed without its accents gives credit" {
  readings = [Reading { ..jin, author: "Gabriel García Márquez" }]
  draft = "Garcia Marquez says “corals expel the algae that live in their tissues.”"
  expect remarks(draft, readings: readings) == ["tick"]
}

test "with or without its accents, a name is its reading's wherever it's cited" {
  (accented, plain) = each(
    ("Márquez", "Marquez"),
    ("Ma\u{301}rquez", "Marquez"),
    ("Müller", "Muller"),
    ("Nguyễn", "Nguyen"),
    ("Ødegård", "Odegard"),
    ("Wałęsa", "Walesa"),
    ("Çelik-Öz", "Celik-Oz"),
  )
  (entered, typed) = each((accented, plain), (plain, accented))
  readings = [Reading { ..jin, author: "Ana {entered}" }]
  draft = each("{typed} (2020) says {q}.", "In {typed}’s words, {q}.", "So {q} ({typed}, 2020).")
  expect remarks(draft, readings: readings) == ["tick"]

  library = Library(readings)
  cited = Review("Heat hurts ({typed}, 2020, p. 4).", library, [])
  expect strangers_in(cited, library.sources) == []
  expect reference_list(cited, library.sources, :apa).size == 1
  expect Restyling(cited, library.sources, :mla).revision().apply(cited.draft.text)
    == "Heat hurts ({entered} 4)."
  expect pressed("{typed} (2020) says: {sadly}", readings: readings).ends_with("tissues”.")
}

test "a raised number after a short name doesn't make it another" {
  (entered, typed) = each(("Wei Li¹", "Li"), ("Wei Li", "Li¹"))
  readings = [Reading { ..jin, author: entered }]
  expect has_tick("{typed} says {q}.", readings: readings)
  expect pressed(sadly, readings: readings).ends_with("(Li, 2020).")
}

test "accents still count in a quotation, and other letters in a name" {
  expect not has_tick("Lee says “a cafe by the sea”.", readings: saying("It's a café by the sea."))
  expect not has_tick("Moller says {q}.", readings: [Reading { ..jin, author: "Müller" }])
}
