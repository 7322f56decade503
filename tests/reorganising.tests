import bytes
import layered { Layer, LayeredMap, Options }
import sim
import tasks
import ./offices { Offices, one_table }

// These examples start from two regions, with room for two small tables.
fn regions() -> Offices {
  var t = Offices.new(2 * one_table, Options { rebalance_every: none })
  t.add("Americas")
  t.add("Canada", under: "Americas")
  t.add("Quebec", under: "Canada")
  t.add("Ontario", under: "Canada")
  t.add("Mexico", under: "Americas")
  t.add("Europe")

  t.map.set(t.at("Board"), "greeting", "Welcome")
  t.map.set(t.at("Board"), "phone", "100")
  t.map.set(t.at("Board"), "freephone", "0800")
  t.map.set(t.at("Americas"), "phone", "200")
  t.map.set(t.at("Canada"), "greeting", "Hello")
  t.map.set(t.at("Canada"), "currency", "CAD")
  t.map.hide(t.at("Canada"), "freephone")
  t.map.set(t.at("Quebec"), "greeting", "Bienvenue")
  t.map.set(t.at("Europe"), "phone", "300")
  t.map.set(t.at("Europe"), "freephone", "00800")
  t.map.set(t.at("Europe"), "privacy", "GDPR")
  t
}

fn merge_quebec_and_mexico(edit t: Offices) {
  t.map.count_lookups(t.at("Quebec"), 1000)
  t.map.count_lookups(t.at("Mexico"), 10)
  t.map.rebalance()
  expect t.merged_names() == "Quebec Mexico" and t.map.merged_bytes() == 2 * one_table
}

test "a layer lists its children in the order in which they were added" {
  t = regions()
  expect t.lists("Board") == "Americas, Europe" and t.lists("Canada") == "Quebec, Ontario"
  expect t.map.children(t.at("Quebec")) == []
}

test "any layer can be renamed, and the root too" {
  var t = regions()
  t.map.rename(t.at("Americas"), "The Americas")
  t.map.rename(t.at("Board"), "Head office")
  expect t.sees("Mexico", "phone") == "200 from The Americas"
  expect t.sees("Mexico", "greeting") == "Welcome from Head office"
  expect t.lists("Board") == "The Americas, Europe"
}

test "a moved office and those below it inherit from the new chain" {
  var t = regions()
  t.map.move(t.at("Canada"), t.at("Europe"))
  expect t.sees("Quebec", "greeting") == "Bienvenue from Quebec"
  expect t.sees("Quebec", "phone") == "300 from Europe"
  expect t.sees("Quebec", "privacy") == "GDPR from Europe"
  expect t.sees("Quebec", "freephone") == "hidden by Canada"
  expect t.lists("Americas") == "Mexico" and t.lists("Europe") == "Canada"

  t.map.set(t.at("Europe"), "phone", "301")
  t.map.set(t.at("Americas"), "phone", "201")
  t.map.hide(t.at("Americas"), "privacy")
  expect t.sees("Ontario", "phone") == "301 from Europe"
  expect t.sees("Ontario", "privacy") == "GDPR from Europe"
  expect t.sees("Mexico", "phone") == "201 from Americas"
}

test "a refused move changes nothing, and nor does one under the present parent" {
  var t = regions()
  merge_quebec_and_mexico(edit t)
  before = t.everything()
  expect t.map.move(t.at("Americas"), t.at("Quebec")) fails :cycle
  expect t.map.move(t.at("Canada"), t.at("Canada")) fails :cycle
  expect t.map.move(t.at("Board"), t.at("Europe")) fails :root
  expect t.map.move(t.at("Board"), t.at("Board")) fails :root
  t.map.move(t.at("Canada"), t.at("Americas"))
  expect t.lists("Americas") == "Canada, Mexico" and t.everything() == before
}

test "a cycle is refused after a move under a layer that was made later" {
  var t = regions()
  t.map.move(t.at("Americas"), t.at("Europe"))
  expect t.map.move(t.at("Europe"), t.at("Ontario")) fails :cycle
  expect t.sees("Ontario", "privacy") == "GDPR from Europe"
  expect t.sees("Ontario", "phone") == "200 from Americas"
}

test "a move keeps the counts of lookups, and the other offices' tables" {
  var t = regions()
  merge_quebec_and_mexico(edit t)
  t.map.move(t.at("Canada"), t.at("Europe"))
  expect t.map.is_merged(t.at("Mexico")) and t.map.merged_bytes() <= 2 * one_table
  expect t.map.lookups(t.at("Quebec")) == 1000
  expect t.sees("Quebec", "phone") == "300 from Europe"
  expect t.sees("Quebec", "privacy") == "GDPR from Europe"

  t.map.rebalance()
  expect t.map.is_merged(t.at("Quebec"))
  expect t.sees("Quebec", "phone") == "300 from Europe"
  expect t.sees("Quebec", "privacy") == "GDPR from Europe"
}

test "a preview gives the keys whose supplier would change, and changes nothing" {
  var t = regions()
  merge_quebec_and_mexico(edit t)
  before = t.everything()
  expect t.preview("Canada", "Europe")
    == ["phone: 200 from Americas, 300 from Europe", "privacy: missing, GDPR from Europe"]

  expect t.preview("Ontario", "Americas") == [
    "currency: CAD from Canada, missing",
    "freephone: hidden by Canada, 0800 from Board",
    "greeting: Hello from Canada, Welcome from Board",
  ]

  expect t.preview("Canada", "Americas") == []
  expect t.everything() == before
}

test "a preview gives a key whose value would be equal, but come from another layer" {
  var t = regions()
  t.map.set(t.at("Americas"), "phone", "100")
  expect t.preview("Mexico", "Board") == ["phone: 100 from Americas, 100 from Board"]
}

test "a preview is refused as the move would be" {
  t = regions()
  expect t.preview("Americas", "Quebec") fails :cycle
  expect t.preview("Canada", "Canada") fails :cycle
  expect t.preview("Board", "Europe") fails :root
}

test "a closed office's children go under its parent, and its entries can be discarded" {
  var t = regions()
  t.map.close_discarding(t.at("Canada"))
  expect t.lists("Americas") == "Mexico, Quebec, Ontario"
  expect t.sees("Ontario", "greeting") == "Welcome from Board"
  expect t.sees("Ontario", "freephone") == "0800 from Board"
  expect t.sees("Ontario", "currency") == "missing"
  expect t.sees("Quebec", "greeting") == "Bienvenue from Quebec"
  expect t.keys_of("Ontario") == ["freephone", "greeting", "phone"]
}

test "a closed office's handle never comes to mean another" {
  var t = regions()
  t.map.close_discarding(t.at("Mexico"))
  t.add("Brazil", under: "Americas")
  (mexico, brazil) = (t.at("Mexico"), t.at("Brazil"))
  expect not t.map.is_open(mexico) and t.map.is_open(brazil) and brazil != mexico
  t.map.rename(t.at("Americas"), "The Americas")
  expect t.sees("Brazil", "phone") == "200 from The Americas"
}

test "a closed layer is refused before any other reason, and the root can't be closed" {
  var t = regions()
  merge_quebec_and_mexico(edit t)
  t.map.close_discarding(t.at("Mexico"))
  before = t.everything()
  expect t.map.close_discarding(t.at("Mexico")) fails :closed
  expect t.map.close_discarding(t.at("Board")) fails :root
  expect t.map.close_handing_down(t.at("Mexico")) fails :closed
  expect t.map.close_handing_down(t.at("Board")) fails :root
  for name in ["Quebec", "Board", "Mexico"] {
    expect t.map.move(t.at(name), t.at("Mexico")) fails :closed
    expect t.map.move(t.at("Mexico"), t.at(name)) fails :closed
    expect t.preview(name, "Mexico") fails :closed
    expect t.preview("Mexico", name) fails :closed
  }

  expect t.everything() == before
}

type Call =
  | get
  | peek
  | count_lookups
  | each
  | set
  | hide
  | inherit
  | add_layer
  | name
  | rename
  | parent
  | children
  | lookups
  | is_merged
  | pin
  | unpin
  | is_pinned

fn make_call(edit map: LayeredMap<Text>, call: Call, layer: Layer, key: Str) {
  match call {
    :get => _ = map.get(layer, key)
    :peek => _ = map.peek(layer, key)
    :count_lookups => map.count_lookups(layer, 0)
    :each => map.each(layer, (_, _) => {})
    :set => map.set(layer, key, "")
    :hide => map.hide(layer, key)
    :inherit => map.inherit(layer, key)
    :add_layer => _ = map.add_layer(layer, "")
    :name => _ = map.name(layer)
    :rename => map.rename(layer, "")
    :parent => _ = map.parent(layer)
    :children => _ = map.children(layer)
    :lookups => _ = map.lookups(layer)
    :is_merged => _ = map.is_merged(layer)
    :pin => map.pin(layer)
    :unpin => map.unpin(layer)
    :is_pinned => _ = map.is_pinned(layer)
  }
}

// Of these keys, one is only in the root, one is overridden, and one is in no layer.
test "any other call panics on a closed layer, whatever the key is" {
  (call, key) = (each(Call.all), each("address", "phone", "fax"))
  var t = regions()
  t.map.set(t.at("Board"), "address", "Wellington")
  merge_quebec_and_mexico(edit t)
  t.map.close_discarding(t.at("Mexico"))
  t.map.rebalance()
  make_call(edit t.map, call, t.at("Quebec"), "greeting")
  closed = t.at("Mexico")
  sim.allow_panics(1)
  expect tasks.isolated(() => {
    var map = copy t.map
    make_call(edit map, call, closed, key)
  }) fails tasks.StopReport { .. }
}

test "a handle that's out of range panics, even if the other layer would be refused" {
  (call, stranger) = (each("is_open", "close", "move", "move under"), regions().at("Europe"))
  sim.allow_panics(1)
  expect tasks.isolated(() => {
    var map = LayeredMap<Text>.new("Board", 0)
    closed = map.add_layer(map.root(), "closed")
    {
      map.close_discarding(closed)
      match call {
        "is_open" => _ = map.is_open(stranger)
        "close" => map.close_discarding(stranger)
        "move" => map.move(stranger, closed)
        else => map.move(closed, stranger)
      }
    } catch _ {}
  }) fails tasks.StopReport { .. }
}

test "a closed office's table is freed at once, and its lookups pass to nobody" {
  var t = regions()
  merge_quebec_and_mexico(edit t)
  t.map.close_discarding(t.at("Mexico"))
  expect t.map.merged_bytes() == one_table and t.map.is_merged(t.at("Quebec"))
  expect t.map.lookups(t.at("Americas")) == 0
  t.map.rebalance()
  expect t.map.merged_bytes() == one_table
}

test "each child gets its own copy of the entries that are handed down" {
  var t = regions()
  t.map.close_handing_down(t.at("Canada"))
  expect t.sees("Ontario", "greeting") == "Hello from Ontario"
  expect t.sees("Ontario", "currency") == "CAD from Ontario"
  expect t.sees("Ontario", "freephone") == "hidden by Ontario"
  expect t.sees("Quebec", "greeting") == "Bienvenue from Quebec"
  expect t.sees("Quebec", "currency") == "CAD from Quebec"
  expect t.sees("Quebec", "freephone") == "hidden by Quebec"
  expect t.sees("Mexico", "freephone") == "0800 from Board"
  expect t.sees("Mexico", "currency") == "missing"

  expect t.map.inherit(t.at("Ontario"), "currency") == "CAD"
  expect t.sees("Ontario", "currency") == "missing"
  expect t.sees("Quebec", "currency") == "CAD from Quebec"
}

test "a merged office sees what was handed down above it, before and after a rebalance" {
  var t = regions()
  merge_quebec_and_mexico(edit t)
  t.map.close_discarding(t.at("Mexico"))
  t.map.close_handing_down(t.at("Americas"))
  expect t.lists("Board") == "Europe, Canada"
  expect t.sees("Quebec", "phone") == "200 from Canada"
  t.map.rebalance()
  expect t.map.is_merged(t.at("Quebec")) and t.sees("Quebec", "phone") == "200 from Canada"
}

unique type Seal { number: Int }

test "only handing down needs values that can be copied" {
  var map = LayeredMap<Seal>.new("Board", 0)
  region = map.add_layer(map.root(), "region")
  office = map.add_layer(map.root(), "office")
  _ = map.set(region, "seal", Seal { number: 1 })
  expect map.preview_move(office, region).map(change => change.after.value()?.number) == [1]
  map.move(office, region)
  expect map.peek(office, "seal").value()?.number == 1
  map.close_discarding(region)
  expect map.peek(office, "seal") is :missing
}

fn memory_after_closing(office_count: Size) -> Int? {
  var map = LayeredMap<Text>.new("Board", 2 * one_table)
  for _ in 1..office_count {
    office = map.add_layer(map.root(), "An office with a long name")
    map.set(office, "phone", "200")
    map.count_lookups(office)
    map.set_allowance(2 * one_table)
    map.close_discarding(office)
  }

  bytes.memory_size(map)
}

test "a closed office leaves a record of the size that the README gives" {
  expect (try memory_after_closing(128)) - (try memory_after_closing(64)) == 64 * 224
}
