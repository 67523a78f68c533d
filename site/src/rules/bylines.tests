import ../helpers { has_tick, jin, lee, q, remarks, who }

test "an organization is credited only by its whole name or its exact short name" {
  expect has_tick(
    each(
      "The WHO says {q}.",
      "The WHO’s report says {q}.",
      "The World Health Organization says {q}.",
      "We know that {q} (World Health Organization, 2020).",
    ),
    readings: [who],
  )
  expect not has_tick(
    each("The World Trade Organization says {q}.", "Who says {q}?", "We know that {q} (who)."),
    readings: [who],
  )
}

test "an organization's name isn't divided, and may have & for “and” or lose its “The”" {
  readings: List<Reading> = [Reading { ..who, author: "The Food and Agriculture Organization" }]
  expect has_tick("So {q} (Food {each("and", "&")} Agriculture Organization).", readings: readings)
  expect not has_tick("{each("Food", "Agriculture Organization")} says {q}.", readings: readings)
}

test "a short name counts only for an organization" {
  expect not has_tick("The WHO says {q}.", readings: [Reading { ..who, author_kind: :people }])
}

test "a given name after a comma gives no credit, unless it did when the reading was saved" {
  reading = Reading { ..lee, author: "Lee, Jin" }
  expect has_tick("Lee says {q}.", readings: [reading])
  expect not has_tick("Jin says {q}.", readings: [reading])
  expect has_tick("Jin says {q}.", readings: [Reading { ..reading, author_kind: :as_typed }])
}

test "a surname that's typed without its accents gives credit" {
  readings = [Reading { ..jin, author: "Gabriel García Márquez" }]
  draft = "Garcia Marquez says “corals expel the algae that live in their tissues.”"
  expect remarks(draft, readings: readings) == ["tick"]
}
