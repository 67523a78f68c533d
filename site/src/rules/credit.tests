import ../helpers { expel, has_tick, lee, q }

test "a date after the author's name costs a quotation no credit" {
  expect has_tick("Lee studies reefs. After the heatwave (March 2016), she wrote that {q}.")
  expect has_tick("Lee studies reefs. After the heatwave (Spring 2016), she wrote that {q}.")
  expect not has_tick("Lee studies reefs. We know that {q} (March, 2016).")
}

fn any_month_or_season() -> Text {
  names = """
    January February March April May June July August September October November December
    Jan. Sept. Dec Spring Summer Autumn Fall Winter
    """.words()
    .list()
  names[each(0..names.size)]
}

test "however a month or a season is put before a year, it isn't someone else" {
  time =
    each("", "in ", "12 ", "Late ", "Mid-", "June–", "June/", "June and ") + any_month_or_season()
  date = each("({time} 2016)", "({time} 2016, p. 4)", "{time} (2016)")
  expect has_tick("Lee studies reefs. After the heatwave {date}, she wrote that {q}.")
}

test "a comma, or another name beside it, makes an author of a month" {
  name = each("March,", "May,", "Winter, J.,", "Winter et al.", "Smith, March", "Smith and Winter")
  expect not has_tick("Lee studies reefs. We know that {q} ({name} 2016).")
}

test "a month or a season still credits an author of that name" {
  author = any_month_or_season()
  expect has_tick("We know that {q} ({author} 2020).", readings: [Reading { ..lee, author }])
}

test "a name from lines above gives no credit, in a draft that has no blank lines" {
  expect not has_tick("Lee studies reefs.\nMy town is small.\nWe know that {q}.")
  expect has_tick("Lee studies reefs. My town is small. We know that {q}.")
  expect has_tick("Lee studies reefs. She writes\nthat {q}.")
  expect has_tick("Lee writes:\n{q}.")
  expect has_tick("Lee studies reefs.\n> {expel}.")
}
