import ../helpers { lee, who }
import ../rules/library { Library }
import ../rules/sources { Reading }

const shelf = Library([lee, Reading { ..who, title: "Trends in Australia 2019" }])

fn strangers(draft: Str) -> Text {
  strangers_in(Review(draft, shelf, []), shelf.sources).join("; ")
}

test strangers {
  ""                                     => ""
  "Lee is hopeful, unlike Smith (2017)." => "Smith (2017)"
  "Unlike Smith (2017), I swim (Smith, 2017, p. 4)." => "Smith (2017)"
  "Unlike Lee, Smith and Wu (2017) swim (Smith & Wu, 2017)." => "Smith and Wu (2017)"
  "In Oslo, Smith’s (2017) boat sank."   => "Smith (2017)"
  "Smith, Ruiz and Wu (2017) swim."      => "Smith, Ruiz and Wu (2017)"
  "So (Lee, 2020; Smith et al., 2017, 2018b)." => "Smith et al. (2017); Smith et al. (2018b)"
  "So (van Dijk, n.d.)."                 => "van Dijk (n.d.)"
  "The Department of Health (2017) and critics of Wu (2018)." => "Department of Health (2017); Wu (2018)"
  "The World Trade Organization (2019) and the WHO (2011)." => "World Trade Organization (2019)"
}

test "a reading's author or title, a date, a quotation and her own list have no strangers" {
  expect strangers(
    each(
      "Lee (2011) swims.",
      "In Reefs (2020), she swims.",
      "So (WHO, “Trends in Australia 2019” 4).",
      "It was hot (March 2016), as Smith says (Smith 4).",
      "She says “fish left (Smith, 2017) at once”.",
      "References\nSmith, A. (2017). Boats.",
    )
  ) == ""
}

test "any text can be searched" (text: Text) { _ = strangers("{text} (2017)") }

test "“and others” hides a name, and a list before the bracket is cut down to its last" {
  expect strangers("Smith and colleagues (2017) agree. Ruiz and others (2018) do not.")
    == "Smith and colleagues (2017)"
  expect strangers("Smith, Ruiz, & Wu (2017) agree.") == "Wu (2017)"
}
