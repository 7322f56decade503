import ./offices { Offices, one_table }

fn all_merged() -> Offices {
  var t = Offices.sample(3 * one_table)
  for name in ["Canada", "Quebec", "Japan"] { t.look_up(name, 1) }
  t.map.rebalance()
  expect t.merged_names() == "Canada Quebec Japan"
  t
}

test "the allowance goes to the busiest offices" {
  (allowance, names) = each(
    (0, ""),
    (one_table - 1, ""),
    (one_table, "Quebec"),
    (3 * one_table - 1, "Quebec Japan"),
    (3 * one_table, "Canada Quebec Japan"),
  )

  var t = Offices.sample(allowance)
  t.look_up("Board", 40)
  t.look_up("Quebec", 30)
  t.look_up("Japan", 20)
  t.look_up("Canada", 10)
  t.map.rebalance()
  expect t.merged_names() == names
  expect t.map.merged_bytes() == names.words().count() * one_table
}

test "an office that nobody reads gets no table, and peek isn't counted" {
  var t = Offices.sample(1000)
  _ = t.map.peek(t.at("Japan"), "phone")
  t.map.rebalance()
  expect t.merged_names() == "" and t.map.lookups(t.at("Japan")) == 0
}

test "lookups can be counted in a batch" {
  var t = Offices.sample(one_table)
  t.look_up("Canada", 5)
  t.map.count_lookups(t.at("Japan"), 6)
  t.map.rebalance()
  expect t.merged_names() == "Japan" and t.map.lookups(t.at("Japan")) == 6
}

test "an office that's too large to fit doesn't keep a smaller one out" {
  var t = Offices.sample(one_table)
  for key in ["a", "b", "c", "d", "e"] { t.map.set(t.at("Japan"), key, "") }
  t.look_up("Japan", 100)
  t.look_up("Quebec", 1)
  t.map.rebalance()
  expect t.merged_names() == "Quebec"
}

test "a key that's overridden at every level takes room only once" {
  var t = Offices.sample(one_table)
  for key in ["greeting", "phone", "fax", "email"] {
    for layer in [t.at("Board"), t.at("Canada"), t.at("Quebec")] { t.map.set(layer, key, "") }
  }

  t.look_up("Quebec", 1)
  t.map.rebalance()
  expect t.merged_names() == "Quebec"
}

test "the root's keys take no room" {
  var t = all_merged()
  for number in 0..100 { t.map.set(t.at("Board"), "{number}", "") }
  t.map.rebalance()
  expect t.merged_names() == "Canada Quebec Japan" and t.sees("Quebec", "99") == " from Board"
}

test "a table changes hands only for over a quarter more recent lookups" {
  (rival_lookups, name) = each((50, "Japan"), (51, "Canada"))
  var t = Offices.sample(one_table)
  t.look_up("Japan", 80)
  t.map.rebalance()  // Japan's lookups now count as 40.
  t.look_up("Canada", rival_lookups)
  t.map.rebalance()
  expect t.merged_names() == name and t.map.lookups(t.at("Japan")) == 80
}

test "just over a quarter more is enough, whichever office was added first" {
  (rival_lookups, is_enough) = each((53, false), (54, true))
  var t = Offices.sample(one_table)
  (holder, rival) = each(("Canada", "Japan"), ("Japan", "Canada"))
  t.look_up(holder, 86)
  t.map.rebalance()  // The holder's lookups now count as 43.
  t.look_up(rival, rival_lookups)
  t.map.rebalance()
  expect t.map.is_merged(t.at(rival)) == is_enough and t.map.is_merged(t.at(holder)) != is_enough
}

test "an idle office keeps its table until the room is wanted" {
  var t = all_merged()
  for _ in 0..5 { t.map.rebalance() }
  expect t.merged_names() == "Canada Quebec Japan"
}

test "a new allowance takes effect at once" {
  var t = all_merged()
  t.look_up("Japan", 10)
  t.map.set_allowance(one_table)
  expect t.merged_names() == "Japan"
  t.map.set_allowance(0)
  expect t.merged_names() == "" and t.map.merged_bytes() == 0
  t.map.set_allowance(one_table)
  expect t.merged_names() == "Japan"
}

test "changes above reach the merged tables that inherit them, and no others" {
  var t = all_merged()
  t.map.set(t.at("Board"), "phone", "101")
  t.map.set(t.at("Board"), "fax", "109")
  expect t.sees("Quebec", "phone") == "101 from Board"
  expect t.sees("Quebec", "fax") == "109 from Board"

  t.map.hide(t.at("Canada"), "fax")
  t.map.inherit(t.at("Board"), "fax")
  expect t.sees("Quebec", "fax") == "hidden by Canada" and t.sees("Japan", "fax") == "missing"

  t.map.set(t.at("Board"), "fax", "72")
  expect t.sees("Quebec", "fax") == "hidden by Canada"
  t.map.inherit(t.at("Canada"), "fax")
  expect t.sees("Quebec", "fax") == "72 from Board"
  expect t.merged_names() == "Canada Quebec Japan"
}

test "a table that's outgrown is dropped, and rebuilt at the next rebalance" {
  var t = all_merged()
  for key in ["a", "b", "c", "d", "e", "f"] { t.map.set(t.at("Japan"), key, key) }
  expect t.merged_names() == "Canada Quebec" and t.sees("Japan", "d") == "d from Japan"

  t.look_up("Japan", 10)
  t.map.rebalance()
  expect t.merged_names() == "Canada Japan" and t.sees("Japan", "d") == "d from Japan"

  // Once it has shrunk again, it gives the room back.
  for key in ["a", "b", "c", "d", "e", "f"] { t.map.inherit(t.at("Japan"), key) }
  t.look_up("Quebec", 1)
  t.map.rebalance()
  expect t.merged_names() == "Canada Quebec Japan"
}

test "a table that has lost many keys is rebuilt smaller, even with room to spare" {
  var t = Offices.sample(100 * one_table)
  for number in 0..40 { t.map.set(t.at("Japan"), "{number}", "") }
  for name in ["Japan", "Quebec"] { t.look_up(name, 1) }
  t.map.rebalance()
  expect t.map.merged_bytes() == 11 * one_table

  for number in 4..40 { t.map.inherit(t.at("Japan"), "{number}") }
  t.map.rebalance()
  expect t.merged_names() == "Quebec Japan" and t.map.merged_bytes() == 2 * one_table
}

test "gaining or losing a few keys doesn't cost an office its table" {
  var t = Offices.sample(10 * one_table)
  for number in 0..37 { t.map.set(t.at("Japan"), "{number}", "") }
  t.look_up("Japan", 1)
  t.map.rebalance()
  expect t.map.merged_bytes() == 10 * one_table

  // Built afresh, its table would now be a bucket smaller, and then too large for the allowance.
  t.map.inherit(t.at("Japan"), "0")
  t.map.rebalance()
  expect t.map.merged_bytes() == 10 * one_table
  for number in 37..42 { t.map.set(t.at("Japan"), "{number}", "") }
  t.map.rebalance()
  expect t.merged_names() == "Japan"
}

test "the busiest office gets a smaller table if the one that it has no longer fits" {
  var t = Offices.sample(5 * one_table)
  for number in 0..17 { t.map.set(t.at("Japan"), "{number}", "") }
  t.look_up("Japan", 100)
  t.look_up("Canada", 90)
  t.map.rebalance()
  expect t.merged_names() == "Japan"

  t.map.inherit(t.at("Japan"), "0")
  t.map.set_allowance(4 * one_table)
  expect t.merged_names() == "Japan" and t.map.merged_bytes() == 4 * one_table
}
