import layered { Options }
import ./offices { Offices }

test "the map rebalances by itself, and follows the traffic" {
  var t = Offices.new(48, Options { rebalance_every: 500 })
  t.look_up(t.japan, 499)
  expect t.merged_names() == ""

  // This lookup is the one that builds the table.
  expect t.map.get(t.japan, "phone") == :found("100", t.board)
  expect t.merged_names() == "japan"

  t.look_up(t.quebec, 499)
  expect t.merged_names() == "japan"
  t.look_up(t.quebec, 1)
  expect t.merged_names() == "quebec"
}

test "with no interval, only a call of rebalance builds a table" {
  var t = Offices.new(48, Options { rebalance_every: none })
  t.map.count_lookups(t.japan, 1_000_000)
  expect t.merged_names() == ""
  t.map.rebalance()
  t.map.count_lookups(t.quebec, 9_000_000)
  expect t.merged_names() == "japan"
}

test "large tables are built one at a time, with a longer wait after each" {
  var t = Offices.new(100_000, Options { rebalance_every: 500 })
  for layer in [t.canada, t.japan] {
    for number in 0..202 { t.map.set(layer, "{number}", "") }
  }

  t.map.count_lookups(t.quebec, 200)
  t.map.count_lookups(t.japan, 300)
  expect t.merged_names() == "japan"

  t.map.count_lookups(t.quebec, 3000)
  expect t.merged_names() == "japan"
  t.map.count_lookups(t.quebec, 500)
  expect t.merged_names() == "quebec japan"
}
