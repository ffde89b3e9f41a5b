import ./deal { deal }

test "about one table in eight has a risky word's sounds" {
  menus = List.filled_by(1000, table_number => deal(table_number).menu)
  expect 100 <= menus.count(menu => has_risky_sounds(menu)) <= 150
}
