import layered { LayeredMap, Options }
import sim
import tasks
import ./offices { Offices, one_table }

// The allowance has room for two small tables, which France and Canada have.
fn before_campaign() -> Offices {
  var t = Offices.new(2 * one_table, Options { rebalance_every: none })
  for name in ["France", "Japan", "Canada"] { t.add(name) }
  t.add("Quebec", under: "Canada")

  t.map.set(t.at("Board"), "greeting", "Welcome")
  t.map.set(t.at("Board"), "freephone", "0800")
  t.map.set(t.at("France"), "greeting", "Bienvenue")
  t.map.set(t.at("Japan"), "greeting", "Yokoso")
  t.map.hide(t.at("Canada"), "freephone")
  t.map.set(t.at("Quebec"), "greeting", "Bonjour")

  t.map.count_lookups(t.at("France"), 1000)
  t.map.count_lookups(t.at("Canada"), 100)
  t.map.rebalance()
  t
}

test "a pinned office is merged at once, and no answer or count changes" {
  var t = before_campaign()
  t.map.pin(t.at("Japan"))
  expect t.map.is_pinned(t.at("Japan")) and t.merged_names() == "France Japan"
  expect [t.at("Japan"), t.at("France"), t.at("Canada")].map(office => t.map.lookups(office))
    == [0, 1000, 100]
  expect t.map.get(t.at("Japan"), "greeting") == :found("Yokoso", t.at("Japan"))
  expect t.map.get(t.at("Japan"), "freephone") == :found("0800", t.at("Board"))
  expect t.map.get(t.at("Canada"), "freephone") == :hidden(t.at("Canada"))
}

test "a pinned office stays ahead of the others, however busy they are" {
  var t = before_campaign()
  t.map.pin(t.at("Japan"))
  t.map.count_lookups(t.at("Canada"), 1_000_000)
  for _ in 0..3 {
    t.map.rebalance()
    expect t.merged_names() == "Japan Canada"
  }
}

test "one unpinning undoes two pinnings, and drops no table by itself" {
  var t = before_campaign()
  t.map.pin(t.at("Japan"))
  t.map.pin(t.at("Japan"))
  t.map.unpin(t.at("Japan"))
  expect not t.map.is_pinned(t.at("Japan")) and t.map.is_merged(t.at("Japan"))
  t.map.rebalance()
  expect t.merged_names() == "France Canada"
}

test "a pin lasts through moving and renaming" {
  var t = before_campaign()
  t.map.pin(t.at("Quebec"))
  t.map.move(t.at("Canada"), t.at("Japan"))
  t.map.rename(t.at("Quebec"), "Québec")
  t.map.rebalance()
  expect t.map.is_pinned(t.at("Quebec")) and not t.map.is_pinned(t.at("Canada"))
  expect t.merged_names() == "France Québec"
  expect t.map.get(t.at("Quebec"), "greeting") == :found("Bonjour", t.at("Quebec"))
  expect t.map.get(t.at("Quebec"), "freephone") == :hidden(t.at("Canada"))
}

test "a pin covers no office below, and passes to nobody when its office closes" {
  var t = before_campaign()
  t.map.pin(t.at("Canada"))
  ontario = t.map.add_layer(t.at("Canada"), "Ontario")
  expect not t.map.is_pinned(t.at("Quebec")) and not t.map.is_pinned(ontario)
  t.map.close_handing_down(t.at("Canada"))
  expect not t.map.is_pinned(t.at("Quebec")) and not t.map.is_pinned(ontario)
  expect t.merged_names() == "France" and t.map.merged_bytes() == one_table

  (call, closed) = (each("pin", "unpin", "is_pinned"), t.at("Canada"))
  sim.allow_panics(1)
  expect tasks.isolated(() => {
    var map = copy t.map
    match call {
      "pin" => map.pin(closed)
      "unpin" => map.unpin(closed)
      else => _ = map.is_pinned(closed)
    }
  }) fails tasks.StopReport { .. }
}

test "a pin lasts when the office above closes, and the next rebalance builds its table again" {
  var t = Offices.new(one_table)
  t.add("Canada")
  t.add("Quebec", under: "Canada")
  t.map.set(t.at("Canada"), "currency", "CAD")
  t.map.pin(t.at("Quebec"))
  t.map.close_handing_down(t.at("Canada"))
  expect t.map.is_pinned(t.at("Quebec")) and t.merged_names() == "" and t.map.merged_bytes() == 0
  expect t.sees("Quebec", "currency") == "CAD from Quebec"

  t.map.rebalance()
  expect t.merged_names() == "Quebec" and t.map.merged_bytes() == one_table
  expect t.sees("Quebec", "currency") == "CAD from Quebec" and t.map.lookups(t.at("Quebec")) == 0
}

test "pinning the root does nothing, and nor does unpinning an office that isn't pinned" {
  var t = before_campaign()

  // With these lookups, Japan would get a table if they were shared out.
  t.map.count_lookups(t.at("Japan"), each(0, 5000))
  t.map.pin(t.at("Board"))
  t.map.unpin(t.at("France"))
  expect not t.map.is_pinned(t.at("Board")) and not t.map.is_pinned(t.at("France"))
  expect t.merged_names() == "France Canada"
}

test "pinning a pinned office shares the tables out again, and no pinning fades a lookup" {
  (rival_lookups, names) = each((625, "France Japan"), (626, "Japan Quebec"))
  var t = before_campaign()  // France's lookups now count as 500.
  t.map.pin(t.at("Japan"))
  t.map.count_lookups(t.at("Quebec"), u32(rival_lookups))
  t.map.pin(t.at("Japan"))
  expect t.merged_names() == names
}

test "pinned offices that don't all fit compete by their lookups, within the allowance" {
  var t = before_campaign()
  for office in [t.at("Quebec"), t.at("Canada"), t.at("Japan")] { t.map.pin(office) }
  expect t.map.is_pinned(t.at("Japan")) and t.merged_names() == "Canada Quebec"

  t.map.count_lookups(t.at("Japan"))
  t.map.rebalance()
  expect t.map.is_pinned(t.at("Quebec")) and t.merged_names() == "Japan Canada"
  t.map.set_allowance(0)
  expect t.merged_names() == ""
  t.map.set_allowance(3 * one_table)
  expect t.merged_names() == "Japan Canada Quebec"
}

test "a pinned office that's too large for the allowance keeps no other out" {
  var t = before_campaign()
  for number in 0..8 { t.map.set(t.at("Japan"), "{number}", "") }
  t.map.pin(t.at("Japan"))
  expect t.map.is_pinned(t.at("Japan")) and t.merged_names() == "France Canada"
}

test "a pinned office that outgrows its table gets another at the next rebalance" {
  var t = before_campaign()
  t.map.pin(t.at("Japan"))
  for number in 0..7 { t.map.set(t.at("Japan"), "{number}", "") }
  expect t.map.is_pinned(t.at("Japan")) and t.merged_names() == "France"
  t.map.rebalance()
  expect t.merged_names() == "Japan"
}

test "an automatic rebalance builds every pinned office's table, and as many others as ever" {
  var map = LayeredMap<Int>.new("Board", 4_000_000)
  (north, south) = (map.add_layer(map.root(), "North"), map.add_layer(map.root(), "South"))
  for number in 0..500 { map.set(north, "{number}", number) }
  offices = List.filled_by(600, _ => map.add_layer(north, "office"))
  pinned = offices.last_items(20)
  for office in pinned { map.pin(office) }
  expect pinned.all(office => map.is_merged(office)) and map.merged_bytes() == 120_000

  map.move(north, south)
  expect map.merged_bytes() == 0

  // With or without pins, each rebalance has time for five of these tables.
  for office in offices[..12] { map.count_lookups(office, 100) }
  for built in [5, 10] {
    map.count_lookups(offices[0], 1_000_000)
    expect pinned.all(office => map.is_merged(office)) and map.is_merged(offices[0])
    expect offices[..12].count(office => map.is_merged(office)) == built
  }
}

test "a pinned office that keeps losing its table keeps no other waiting" {
  var map = LayeredMap<Int>.new("Board", 4_000_000)
  (north, south) = (map.add_layer(map.root(), "North"), map.add_layer(map.root(), "South"))
  (france, japan) = (map.add_layer(map.root(), "France"), map.add_layer(north, "Japan"))
  for number in 0..1300 { map.set(japan, "{number}", number) }
  map.pin(japan)
  for round in 0..100 {
    map.move(japan, if round % 2 == 0 { south } else { north })
    map.count_lookups(france, 25_000)
    expect map.is_merged(japan) and map.is_merged(france)
  }
}

test "the work of building a pinned office's table lengthens the next wait" {
  var t = Offices.new(4_000_000)
  for name in ["North", "France", "Japan"] { t.add(name) }
  for number in 0..2000 { t.map.set(t.at("Japan"), "{number}", "") }
  t.map.pin(t.at("Japan"))
  t.map.move(t.at("Japan"), t.at("North"))
  expect t.merged_names() == ""
  t.look_up("Board", 20_000)
  expect t.merged_names() == "Japan"

  t.look_up("France", 20_000)
  expect t.merged_names() == "Japan"
  t.look_up("France", 20_000)
  expect t.merged_names() == "France Japan"
}

test "pinning doesn't put off the next automatic rebalance" {
  var t = Offices.sample(2 * one_table, Options { rebalance_every: 500 })
  t.look_up("Board", 499)
  t.map.pin(t.at("Quebec"))
  t.look_up("Japan", 1)
  expect t.merged_names() == "Quebec Japan"
}

test "a pinned office's table gives up its spare room just if another pinned office needs it" {
  var t = before_campaign()
  allowance = each(5, 6) * one_table
  t.map.set_allowance(allowance)
  for number in 0..16 { t.map.set(t.at("Japan"), "{number}", "") }
  t.map.pin(t.at("Japan"))

  // Japan's table is as large as five small ones, where a new one would now be as large as four.
  t.map.inherit(t.at("Japan"), "0")
  t.map.pin(t.at("Quebec"))
  expect t.merged_names() == "Japan Quebec" and t.map.merged_bytes() == allowance
}
