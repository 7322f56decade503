import ./offices { Offices }

// This is the size of a merged table for up to four differences from the root.
const one_table = 48

fn all_merged() -> Offices {
  var t = Offices.new(3 * one_table)
  for layer in [t.canada, t.quebec, t.japan] { t.look_up(layer, 1) }
  t.map.rebalance()
  expect t.merged_names() == "canada quebec japan"
  t
}

test "the allowance goes to the busiest offices" {
  (allowance, names) =
    each((0, ""), (47, ""), (48, "quebec"), (143, "quebec japan"), (144, "canada quebec japan"))
  var t = Offices.new(allowance)
  t.look_up(t.board, 40)
  t.look_up(t.quebec, 30)
  t.look_up(t.japan, 20)
  t.look_up(t.canada, 10)
  t.map.rebalance()
  expect t.merged_names() == names
  expect t.map.merged_bytes() == names.words().count() * one_table
}

test "an office that nobody reads gets no table, and peek isn't counted" {
  var t = Offices.new(1000)
  _ = t.map.peek(t.japan, "phone")
  t.map.rebalance()
  expect t.merged_names() == "" and t.map.lookups(t.japan) == 0
}

test "lookups can be counted in a batch" {
  var t = Offices.new(one_table)
  t.look_up(t.canada, 5)
  t.map.count_lookups(t.japan, 6)
  t.map.rebalance()
  expect t.merged_names() == "japan" and t.map.lookups(t.japan) == 6
}

test "an office that's too large to fit doesn't keep a smaller one out" {
  var t = Offices.new(one_table)
  for key in ["a", "b", "c", "d", "e"] { t.map.set(t.japan, key, "") }
  t.look_up(t.japan, 100)
  t.look_up(t.quebec, 1)
  t.map.rebalance()
  expect t.merged_names() == "quebec"
}

test "a key that's overridden at every level takes room only once" {
  var t = Offices.new(one_table)
  for key in ["greeting", "phone", "fax", "email"] {
    for layer in [t.board, t.canada, t.quebec] { t.map.set(layer, key, "") }
  }

  t.look_up(t.quebec, 1)
  t.map.rebalance()
  expect t.merged_names() == "quebec"
}

test "the root's keys take no room" {
  var t = all_merged()
  for number in 0..100 { t.map.set(t.board, "{number}", "") }
  t.map.rebalance()
  expect t.merged_names() == "canada quebec japan" and t.sees(t.quebec, "99") == " from board"
}

test "a table changes hands only for over a quarter more recent lookups" {
  (rival_lookups, name) = each((50, "japan"), (51, "canada"))
  var t = Offices.new(one_table)
  t.look_up(t.japan, 80)
  t.map.rebalance()  // Japan's lookups now count as 40.
  t.look_up(t.canada, rival_lookups)
  t.map.rebalance()
  expect t.merged_names() == name and t.map.lookups(t.japan) == 80
}

test "just over a quarter more is enough, whichever office was added first" {
  (rival_lookups, is_enough) = each((53, false), (54, true))
  var t = Offices.new(one_table)
  (holder, rival) = each((t.canada, t.japan), (t.japan, t.canada))
  t.look_up(holder, 86)
  t.map.rebalance()  // The holder's lookups now count as 43.
  t.look_up(rival, rival_lookups)
  t.map.rebalance()
  expect t.map.is_merged(rival) == is_enough and t.map.is_merged(holder) != is_enough
}

test "an idle office keeps its table until the room is wanted" {
  var t = all_merged()
  for _ in 0..5 { t.map.rebalance() }
  expect t.merged_names() == "canada quebec japan"
}

test "a new allowance takes effect at once" {
  var t = all_merged()
  t.look_up(t.japan, 10)
  t.map.set_allowance(one_table)
  expect t.merged_names() == "japan"
  t.map.set_allowance(0)
  expect t.merged_names() == "" and t.map.merged_bytes() == 0
  t.map.set_allowance(one_table)
  expect t.merged_names() == "japan"
}

test "changes above reach the merged tables that inherit them, and no others" {
  var t = all_merged()
  t.map.set(t.board, "phone", "101")
  t.map.set(t.board, "fax", "109")
  expect t.sees(t.quebec, "phone") == "101 from board"
  expect t.sees(t.quebec, "fax") == "109 from board"

  t.map.hide(t.canada, "fax")
  t.map.inherit(t.board, "fax")
  expect t.sees(t.quebec, "fax") == "hidden by canada" and t.sees(t.japan, "fax") == "missing"

  t.map.set(t.board, "fax", "72")
  expect t.sees(t.quebec, "fax") == "hidden by canada"
  t.map.inherit(t.canada, "fax")
  expect t.sees(t.quebec, "fax") == "72 from board"
  expect t.merged_names() == "canada quebec japan"
}

test "a table that's outgrown is dropped, and rebuilt at the next rebalance" {
  var t = all_merged()
  for key in ["a", "b", "c", "d", "e", "f"] { t.map.set(t.japan, key, key) }
  expect t.merged_names() == "canada quebec" and t.sees(t.japan, "d") == "d from japan"

  t.look_up(t.japan, 10)
  t.map.rebalance()
  expect t.merged_names() == "canada japan" and t.sees(t.japan, "d") == "d from japan"

  // Once it has shrunk again, it gives the room back.
  for key in ["a", "b", "c", "d", "e", "f"] { t.map.inherit(t.japan, key) }
  t.look_up(t.quebec, 1)
  t.map.rebalance()
  expect t.merged_names() == "canada quebec japan"
}

test "a table that has lost many keys is rebuilt smaller, even with room to spare" {
  var t = Offices.new(100 * one_table)
  for number in 0..40 { t.map.set(t.japan, "{number}", "") }
  for layer in [t.japan, t.quebec] { t.look_up(layer, 1) }
  t.map.rebalance()
  expect t.map.merged_bytes() == 11 * one_table

  for number in 4..40 { t.map.inherit(t.japan, "{number}") }
  t.map.rebalance()
  expect t.merged_names() == "quebec japan" and t.map.merged_bytes() == 2 * one_table
}

test "gaining or losing a few keys doesn't cost an office its table" {
  var t = Offices.new(10 * one_table)
  for number in 0..37 { t.map.set(t.japan, "{number}", "") }
  t.look_up(t.japan, 1)
  t.map.rebalance()
  expect t.map.merged_bytes() == 10 * one_table

  // Built afresh, its table would now be a bucket smaller, and then too large for the allowance.
  t.map.inherit(t.japan, "0")
  t.map.rebalance()
  expect t.map.merged_bytes() == 10 * one_table
  for number in 37..42 { t.map.set(t.japan, "{number}", "") }
  t.map.rebalance()
  expect t.merged_names() == "japan"
}

test "the busiest office gets a smaller table if the one that it has no longer fits" {
  var t = Offices.new(5 * one_table)
  for number in 0..17 { t.map.set(t.japan, "{number}", "") }
  t.look_up(t.japan, 100)
  t.look_up(t.canada, 90)
  t.map.rebalance()
  expect t.merged_names() == "japan"

  t.map.inherit(t.japan, "0")
  t.map.set_allowance(4 * one_table)
  expect t.merged_names() == "japan" and t.map.merged_bytes() == 4 * one_table
}
