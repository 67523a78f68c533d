import ../helpers { has_tick, q }

test "a date after the author's name costs a quotation no credit" {
  expect has_tick("Lee studies reefs. After the heatwave (March 2016), she wrote that {q}.")
  expect has_tick("Lee studies reefs. After the heatwave (Spring 2016), she wrote that {q}.")
  expect not has_tick("Lee studies reefs. We know that {q} (March, 2016).")
}
