import ../helpers { grazers, jin, lee, team, who }
import ./sources { Reading }

const joint = Reading { ..lee, author: "Jin Lee and Priya Rao", year: "2018", title: "Storms" }

// The position of the reading that's meant and the page, or nothing.
fn meaning(text: Str, readings: List<Reading> = [jin], style: Style = :apa) -> Text {
  cited = read_full(text, readings.map(reading => Source(reading)), style) else return ""
  "#{cited.source} {cited.page}".trim()
}

test meaning {
  "Lee"                         => "#0"
  "Lee, 2020"                   => "#0"
  "lee 2020"                    => "#0"
  "Jin Lee, 2020, p. 4"         => "#0 4"
  "Lee, J., 2020, pp.14–16, 19" => "#0 14–16, 19"
  "Lee 2020: 4"                 => "#0 4"
  "Lee,\n2020, p.\u{a0}4"       => "#0 4"
  "Lee xii"                     => "#0 xii"
  "Lee, ch. 2, para. 3"         => "#0 ch. 2, para. 3"
  "Lee, “Reefs” 4"              => "#0 4"
  "Lee, \"Reefs,\" 4"           => "#0 4"
  "Lee, *Reefs*, 2020, p. 4"    => "#0 4"
  "Lee, 2020, Reefs"            => "#0"
  "see also Lee 4"              => "#0 4"
}

test "a detail that isn't the reading's, or any other word or sign, makes it no citation of ours" {
  text = each(
    "",
    "Smith, 2020",
    "Lee, 1999",
    "Lee, 2020a",
    "Lee, n.d.",
    "Lee, 2020, 2019",
    "Lee 4, 2019",
    "Lee, “Tides” 4",
    "Lee, “Reefs 2”",
    "Lee, “Reefs and Tides”",
    "Lee & Smith, 2020",
    "Smith and Lee",
    "Lee et al., 2020",
    "Lee & Lee, 2020",
    "Lee & Jin, 2020",
    "Ann Lee, 2020",
    "Lee, 2020, is gloomy",
    "e.g., Lee, 2020",
    "Lee, slide 4",
    "Lee?",
    "Lee, 40%",
    "Lee's",
    "lee",
    "“Lee”",
    "2020, p. 4",
    "“Reefs” 4",
    "Lee, 2020[3]",
  )
  expect meaning(text, style: each(Style.apa, :mla)) == ""
}

test "every author has to be there, or the first of three and “et al.”" {
  readings: List<Reading> = [jin, joint, team]
  expect meaning("Lee 4", readings: readings) == "#0 4"
  expect meaning(each("Lee and Rao", "Lee & Rao, 2018", "Rao, P., & Lee, J."), readings: readings)
    == "#1"
  expect meaning(each("Lee et al.", "Lee, Rao, & Chen", "Lee and colleagues"), readings: readings)
    == "#2"
  expect meaning(each("Rao, 2018", "Lee, 2018", "Rao et al.", "Lee & Chen"), readings: readings)
    == ""
  expect meaning("Márquez 4", readings: [Reading { ..lee, author: "García Márquez, G." }]) == "#0 4"
}

test "an author may be called See" {
  readings: List<Reading> = [Reading { ..lee, author: "Lisa See" }, jin]
  expect meaning(each("See 4", "see See, 2020, p. 4"), readings: readings) == "#0 4"
  expect meaning("See Lee 4", readings: readings) == "#1 4"
}

test "an organization goes by its whole name or its short one" {
  expect meaning(each("WHO, 2020", "World Health Organization"), readings: [who]) == "#0"
  expect meaning(each("Organization, 2020", "who, 2020", "WHO et al."), readings: [who]) == ""
}

test "an author's readings are told apart by year or title, and not by given name" {
  readings: List<Reading> = [jin, Reading { ..grazers, author: each("Jin Lee", "Ann Lee") }]
  expect meaning(each("Lee, 2019", "Lee, “Grazers”"), readings: readings) == "#1"
  expect meaning(each("Lee 7", "J. Lee 7", "Lee, 2019, “Reefs”"), readings: readings) == ""
}

test "a title may be cut short, and a whole one is meant before a longer one" {
  (risk, peril) =
    (Reading { ..grazers, title: "Reefs at Risk" }, Reading { ..jin, title: "Reefs in Peril" })
  expect meaning("Lee, “Reefs” 4", readings: [risk]) == "#0 4"
  expect meaning("Lee, “Reefs” 4", readings: [risk, jin]) == "#1 4"
  expect meaning("Lee, “Reefs” 4", readings: [risk, peril]) == ""
  expect meaning("Lee, reefs", readings: [risk]) == ""
}

test "a title that looks like a page or a year needs its marks" {
  readings: List<Reading> = [Reading { ..jin, title: each("4", "4 Seasons") }]
  expect meaning("Lee 4", readings: readings) == "#0 4"
  expect meaning("Lee, “4”", readings: readings) == "#0"
  expect meaning("Lee, “2020”", readings: [jin, Reading { ..grazers, title: "2020" }]) == "#1"
}

test "four digits are a page if they can't be taken for a year" {
  expect meaning("Lee 1234") == "#0 1234"
  expect meaning("Lee 1999") == "" and meaning("Lee 1999", style: :mla) == "#0 1999"
  expect meaning("Lee, “Reefs” 1999") == "#0 1999"
  expect meaning("Lee 2018", readings: [jin, joint], style: :mla) == ""
}
