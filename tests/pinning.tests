import layered { Layer, LayeredMap, Options }
import sim
import tasks
import ./offices { Offices }

data Campaign {
  map: LayeredMap<Text>,
  board: Layer,
  france: Layer,
  japan: Layer,
  canada: Layer,
  quebec: Layer,
}

// The allowance has room for two small tables, which France and Canada have.
fn Campaign.new() -> Campaign {
  var map = LayeredMap<Text>.new("Board", 96, Options { rebalance_every: none })
  board = map.root()
  france = map.add_layer(board, "France")
  japan = map.add_layer(board, "Japan")
  canada = map.add_layer(board, "Canada")
  quebec = map.add_layer(canada, "Quebec")

  map.set(board, "greeting", "Welcome")
  map.set(board, "freephone", "0800")
  map.set(france, "greeting", "Bienvenue")
  map.set(japan, "greeting", "Yokoso")
  map.hide(canada, "freephone")
  map.set(quebec, "greeting", "Bonjour")

  map.count_lookups(france, 1000)
  map.count_lookups(canada, 100)
  map.rebalance()
  Campaign { map, board, france, japan, canada, quebec }
}

fn Campaign.merged_names(self) -> Text {
  [@board, @france, @japan, @canada, @quebec]
    .filter(layer => @map.is_open(layer) and @map.is_merged(layer))
    .map(layer => @map.name(layer))
    .join(" ")
}

test "a pinned office is merged at once, and no answer or count changes" {
  var t = Campaign.new()
  t.map.pin(t.japan)
  expect t.map.is_pinned(t.japan) and t.merged_names() == "France Japan"
  expect [t.japan, t.france, t.canada].map(office => t.map.lookups(office)) == [0, 1000, 100]
  expect t.map.get(t.japan, "greeting") == :found("Yokoso", t.japan)
  expect t.map.get(t.japan, "freephone") == :found("0800", t.board)
  expect t.map.get(t.canada, "freephone") == :hidden(t.canada)
}

test "a pinned office stays ahead of the others, however busy they are" {
  var t = Campaign.new()
  t.map.pin(t.japan)
  t.map.count_lookups(t.canada, 1_000_000)
  for _ in 0..3 {
    t.map.rebalance()
    expect t.merged_names() == "Japan Canada"
  }
}

test "one unpinning undoes two pinnings, and drops no table by itself" {
  var t = Campaign.new()
  t.map.pin(t.japan)
  t.map.pin(t.japan)
  t.map.unpin(t.japan)
  expect not t.map.is_pinned(t.japan) and t.map.is_merged(t.japan)
  t.map.rebalance()
  expect t.merged_names() == "France Canada"
}

test "a pin lasts through moving and renaming" {
  var t = Campaign.new()
  t.map.pin(t.quebec)
  t.map.move(t.canada, t.japan)
  t.map.rename(t.quebec, "Québec")
  t.map.rebalance()
  expect t.map.is_pinned(t.quebec) and not t.map.is_pinned(t.canada)
  expect t.merged_names() == "France Québec"
  expect t.map.get(t.quebec, "greeting") == :found("Bonjour", t.quebec)
  expect t.map.get(t.quebec, "freephone") == :hidden(t.canada)
}

test "a pin covers no office below, and passes to nobody when its office closes" {
  var t = Campaign.new()
  t.map.pin(t.canada)
  ontario = t.map.add_layer(t.canada, "Ontario")
  expect not t.map.is_pinned(t.quebec) and not t.map.is_pinned(ontario)
  t.map.close_handing_down(t.canada)
  expect not t.map.is_pinned(t.quebec) and not t.map.is_pinned(ontario)
  expect t.merged_names() == "France" and t.map.merged_bytes() == 48

  call = each("pin", "unpin", "is_pinned")
  sim.allow_panics(1)
  expect tasks.isolated(() => {
    var map = copy t.map
    match call {
      "pin" => map.pin(t.canada)
      "unpin" => map.unpin(t.canada)
      else => _ = map.is_pinned(t.canada)
    }
  }) fails tasks.StopReport { .. }
}

test "pinning the root does nothing, and nor does unpinning an office that isn't pinned" {
  var t = Campaign.new()

  // With these lookups, Japan would get a table if they were shared out.
  t.map.count_lookups(t.japan, each(0, 5000))
  t.map.pin(t.board)
  t.map.unpin(t.france)
  expect not t.map.is_pinned(t.board) and not t.map.is_pinned(t.france)
  expect t.merged_names() == "France Canada"
}

test "pinning a pinned office shares the tables out again, and no pinning fades a lookup" {
  (rival_lookups, names) = each((625, "France Japan"), (626, "Japan Quebec"))
  var t = Campaign.new()  // France's lookups now count as 500.
  t.map.pin(t.japan)
  t.map.count_lookups(t.quebec, u32(rival_lookups))
  t.map.pin(t.japan)
  expect t.merged_names() == names
}

test "pinned offices that don't all fit compete by their lookups, within the allowance" {
  var t = Campaign.new()
  for office in [t.quebec, t.canada, t.japan] { t.map.pin(office) }
  expect t.map.is_pinned(t.japan) and t.merged_names() == "Canada Quebec"

  t.map.count_lookups(t.japan)
  t.map.rebalance()
  expect t.map.is_pinned(t.quebec) and t.merged_names() == "Japan Canada"
  t.map.set_allowance(0)
  expect t.merged_names() == ""
  t.map.set_allowance(144)
  expect t.merged_names() == "Japan Canada Quebec"
}

test "a pinned office that's too large for the allowance keeps no other out" {
  var t = Campaign.new()
  for number in 0..8 { t.map.set(t.japan, "{number}", "") }
  t.map.pin(t.japan)
  expect t.map.is_pinned(t.japan) and t.merged_names() == "France Canada"
}

test "a pinned office that outgrows its table gets another at the next rebalance" {
  var t = Campaign.new()
  t.map.pin(t.japan)
  for number in 0..7 { t.map.set(t.japan, "{number}", "") }
  expect t.map.is_pinned(t.japan) and t.merged_names() == "France"
  t.map.rebalance()
  expect t.merged_names() == "Japan"
}

test "an automatic rebalance builds every pinned office's table, and as many others as ever" {
  var map = LayeredMap<Int>.new("Board", 4_000_000)
  (north, south) = (map.add_layer(map.root(), "North"), map.add_layer(map.root(), "South"))
  for number in 0..500 { map.set(north, "{number}", number) }
  offices = List.filled_by(600, _ => map.add_layer(north, "office"))
  pinned = offices.last_items(20)
  for office in pinned { map.pin(office) }
  expect pinned.all(office => map.is_merged(office)) and map.merged_bytes() == 120_000

  map.move(north, south)
  expect map.merged_bytes() == 0

  // With or without pins, each rebalance has time for five of these tables.
  for office in offices[..12] { map.count_lookups(office, 100) }
  for built in [5, 10] {
    map.count_lookups(offices[0], 1_000_000)
    expect pinned.all(office => map.is_merged(office)) and map.is_merged(offices[0])
    expect offices[..12].count(office => map.is_merged(office)) == built
  }
}

test "a pinned office that keeps losing its table keeps no other waiting" {
  var map = LayeredMap<Int>.new("Board", 4_000_000)
  (north, south) = (map.add_layer(map.root(), "North"), map.add_layer(map.root(), "South"))
  (france, japan) = (map.add_layer(map.root(), "France"), map.add_layer(north, "Japan"))
  for number in 0..1300 { map.set(japan, "{number}", number) }
  map.pin(japan)
  for round in 0..100 {
    map.move(japan, if round % 2 == 0 { south } else { north })
    map.count_lookups(france, 25_000)
    expect map.is_merged(japan) and map.is_merged(france)
  }
}

test "pinning doesn't put off the next automatic rebalance" {
  var t = Offices.sample(96, Options { rebalance_every: 500 })
  t.look_up("Board", 499)
  t.map.pin(t.at("Quebec"))
  t.look_up("Japan", 1)
  expect t.merged_names() == "Quebec Japan"
}

test "a pinned office's table gives up its spare room just if another pinned office needs it" {
  var t = Campaign.new()
  allowance = each(240, 288)
  t.map.set_allowance(allowance)
  for number in 0..16 { t.map.set(t.japan, "{number}", "") }
  t.map.pin(t.japan)

  // Japan's table takes 240 bytes, where a new one would now take 192.
  t.map.inherit(t.japan, "0")
  t.map.pin(t.quebec)
  expect t.merged_names() == "Japan Quebec" and t.map.merged_bytes() == allowance
}
