import bytes
import layered { Layer, LayeredMap }
import sim
import tasks
import ./board { Board }

test "a layer lists its children in the order in which they were added" {
  t = Board.new()
  expect t.lists(t.board) == "Americas, Europe" and t.lists(t.canada) == "Quebec, Ontario"
  expect t.map.children(t.quebec) == []
}

test "any layer can be renamed, and the root too" {
  var t = Board.new()
  t.map.rename(t.americas, "The Americas")
  t.map.rename(t.board, "Head office")
  expect t.sees(t.mexico, "phone") == "200 from The Americas"
  expect t.sees(t.mexico, "greeting") == "Welcome from Head office"
  expect t.lists(t.board) == "The Americas, Europe"
}

test "a moved office and those below it inherit from the new chain" {
  var t = Board.new()
  t.map.move(t.canada, t.europe)
  expect t.sees(t.quebec, "greeting") == "Bienvenue from Quebec"
  expect t.sees(t.quebec, "phone") == "300 from Europe"
  expect t.sees(t.quebec, "privacy") == "GDPR from Europe"
  expect t.sees(t.quebec, "freephone") == "hidden by Canada"
  expect t.lists(t.americas) == "Mexico" and t.lists(t.europe) == "Canada"

  t.map.set(t.europe, "phone", "301")
  t.map.set(t.americas, "phone", "201")
  t.map.hide(t.americas, "privacy")
  expect t.sees(t.ontario, "phone") == "301 from Europe"
  expect t.sees(t.ontario, "privacy") == "GDPR from Europe"
  expect t.sees(t.mexico, "phone") == "201 from Americas"
}

test "a refused move changes nothing, and nor does one under the present parent" {
  var t = Board.new()
  t.merge_quebec_and_mexico()
  before = t.everything()
  expect t.map.move(t.americas, t.quebec) fails :cycle
  expect t.map.move(t.canada, t.canada) fails :cycle
  expect t.map.move(t.board, t.europe) fails :root
  expect t.map.move(t.board, t.board) fails :root
  t.map.move(t.canada, t.americas)
  expect t.lists(t.americas) == "Canada, Mexico" and t.everything() == before
}

test "a cycle is refused after a move under a layer that was made later" {
  var t = Board.new()
  t.map.move(t.americas, t.europe)
  expect t.map.move(t.europe, t.ontario) fails :cycle
  expect t.sees(t.ontario, "privacy") == "GDPR from Europe"
  expect t.sees(t.ontario, "phone") == "200 from Americas"
}

test "a move keeps the counts of lookups, and the other offices' tables" {
  var t = Board.new()
  t.merge_quebec_and_mexico()
  t.map.move(t.canada, t.europe)
  expect t.map.is_merged(t.mexico) and t.map.merged_bytes() <= 96
  expect t.map.lookups(t.quebec) == 1000
  expect t.sees(t.quebec, "phone") == "300 from Europe"
  expect t.sees(t.quebec, "privacy") == "GDPR from Europe"

  t.map.rebalance()
  expect t.map.is_merged(t.quebec)
  expect t.sees(t.quebec, "phone") == "300 from Europe"
  expect t.sees(t.quebec, "privacy") == "GDPR from Europe"
}

test "a preview gives the keys whose supplier would change, and changes nothing" {
  var t = Board.new()
  t.merge_quebec_and_mexico()
  before = t.everything()
  expect t.preview(t.canada, t.europe)
    == ["phone: 200 from Americas, 300 from Europe", "privacy: missing, GDPR from Europe"]

  expect t.preview(t.ontario, t.americas) == [
    "currency: CAD from Canada, missing",
    "freephone: hidden by Canada, 0800 from Board",
    "greeting: Hello from Canada, Welcome from Board",
  ]

  expect t.preview(t.canada, t.americas) == []
  expect t.everything() == before
}

test "a preview gives a key whose value would be equal, but come from another layer" {
  var t = Board.new()
  t.map.set(t.americas, "phone", "100")
  expect t.preview(t.mexico, t.board) == ["phone: 100 from Americas, 100 from Board"]
}

test "a preview is refused as the move would be" {
  t = Board.new()
  expect t.preview(t.americas, t.quebec) fails :cycle
  expect t.preview(t.canada, t.canada) fails :cycle
  expect t.preview(t.board, t.europe) fails :root
}

test "a closed office's children go under its parent, and its entries can be discarded" {
  var t = Board.new()
  t.map.close_discarding(t.canada)
  expect t.lists(t.americas) == "Mexico, Quebec, Ontario"
  expect t.sees(t.ontario, "greeting") == "Welcome from Board"
  expect t.sees(t.ontario, "freephone") == "0800 from Board"
  expect t.sees(t.ontario, "currency") == "missing"
  expect t.sees(t.quebec, "greeting") == "Bienvenue from Quebec"
  expect t.keys_of(t.ontario) == ["freephone", "greeting", "phone"]
}

test "a closed office's handle never comes to mean another" {
  var t = Board.new()
  t.map.close_discarding(t.mexico)
  brazil = t.map.add_layer(t.americas, "Brazil")
  expect not t.map.is_open(t.mexico) and t.map.is_open(brazil) and brazil != t.mexico
  t.map.rename(t.americas, "The Americas")
  expect t.sees(brazil, "phone") == "200 from The Americas"
}

test "a closed layer is refused before any other reason, and the root can't be closed" {
  var t = Board.new()
  t.merge_quebec_and_mexico()
  t.map.close_discarding(t.mexico)
  before = t.everything()
  expect t.map.close_discarding(t.mexico) fails :closed
  expect t.map.close_discarding(t.board) fails :root
  expect t.map.close_handing_down(t.mexico) fails :closed
  expect t.map.close_handing_down(t.board) fails :root
  for office in [t.quebec, t.board, t.mexico] {
    expect t.map.move(office, t.mexico) fails :closed
    expect t.map.move(t.mexico, office) fails :closed
    expect t.preview(office, t.mexico) fails :closed
    expect t.preview(t.mexico, office) fails :closed
  }

  expect t.everything() == before
}

type Call =
  | get
  | peek
  | count_lookups
  | each
  | set
  | hide
  | inherit
  | add_layer
  | name
  | rename
  | parent
  | children
  | lookups
  | is_merged
  | pin
  | unpin
  | is_pinned

fn make_call(edit map: LayeredMap<Text>, call: Call, layer: Layer, key: Str) {
  match call {
    :get => _ = map.get(layer, key)
    :peek => _ = map.peek(layer, key)
    :count_lookups => map.count_lookups(layer, 0)
    :each => map.each(layer, (_, _) => {})
    :set => map.set(layer, key, "")
    :hide => map.hide(layer, key)
    :inherit => map.inherit(layer, key)
    :add_layer => _ = map.add_layer(layer, "")
    :name => _ = map.name(layer)
    :rename => map.rename(layer, "")
    :parent => _ = map.parent(layer)
    :children => _ = map.children(layer)
    :lookups => _ = map.lookups(layer)
    :is_merged => _ = map.is_merged(layer)
    :pin => map.pin(layer)
    :unpin => map.unpin(layer)
    :is_pinned => _ = map.is_pinned(layer)
  }
}

// Of these keys, one is only in the root, one is overridden, and one is in no layer.
test "any other call panics on a closed layer, whatever the key is" {
  (call, key) = (each(Call.all), each("address", "phone", "fax"))
  var t = Board.new()
  t.map.set(t.board, "address", "Wellington")
  t.merge_quebec_and_mexico()
  t.map.close_discarding(t.mexico)
  t.map.rebalance()
  make_call(edit t.map, call, t.quebec, "greeting")
  sim.allow_panics(1)
  expect tasks.isolated(() => {
    var map = copy t.map
    make_call(edit map, call, t.mexico, key)
  }) fails tasks.StopReport { .. }
}

test "a handle that's out of range panics, even if the other layer would be refused" {
  (call, stranger) = (each("is_open", "close", "move", "move under"), Board.new().europe)
  sim.allow_panics(1)
  expect tasks.isolated(() => {
    var map = LayeredMap<Text>.new("Board", 0)
    closed = map.add_layer(map.root(), "closed")
    {
      map.close_discarding(closed)
      match call {
        "is_open" => _ = map.is_open(stranger)
        "close" => map.close_discarding(stranger)
        "move" => map.move(stranger, closed)
        else => map.move(closed, stranger)
      }
    } catch _ {}
  }) fails tasks.StopReport { .. }
}

test "a closed office's table is freed at once, and its lookups pass to nobody" {
  var t = Board.new()
  t.merge_quebec_and_mexico()
  t.map.close_discarding(t.mexico)
  expect t.map.merged_bytes() == 48 and t.map.is_merged(t.quebec)
  expect t.map.lookups(t.americas) == 0
  t.map.rebalance()
  expect t.map.merged_bytes() == 48
}

test "each child gets its own copy of the entries that are handed down" {
  var t = Board.new()
  t.map.close_handing_down(t.canada)
  expect t.sees(t.ontario, "greeting") == "Hello from Ontario"
  expect t.sees(t.ontario, "currency") == "CAD from Ontario"
  expect t.sees(t.ontario, "freephone") == "hidden by Ontario"
  expect t.sees(t.quebec, "greeting") == "Bienvenue from Quebec"
  expect t.sees(t.quebec, "currency") == "CAD from Quebec"
  expect t.sees(t.quebec, "freephone") == "hidden by Quebec"
  expect t.sees(t.mexico, "freephone") == "0800 from Board"
  expect t.sees(t.mexico, "currency") == "missing"

  expect t.map.inherit(t.ontario, "currency") == "CAD"
  expect t.sees(t.ontario, "currency") == "missing"
  expect t.sees(t.quebec, "currency") == "CAD from Quebec"
}

test "a merged office sees what was handed down above it, before and after a rebalance" {
  var t = Board.new()
  t.merge_quebec_and_mexico()
  t.map.close_discarding(t.mexico)
  t.map.close_handing_down(t.americas)
  expect t.lists(t.board) == "Europe, Canada"
  expect t.sees(t.quebec, "phone") == "200 from Canada"
  t.map.rebalance()
  expect t.map.is_merged(t.quebec) and t.sees(t.quebec, "phone") == "200 from Canada"
}

unique type Seal { number: Int }

test "only handing down needs values that can be copied" {
  var map = LayeredMap<Seal>.new("Board", 0)
  region = map.add_layer(map.root(), "region")
  office = map.add_layer(map.root(), "office")
  _ = map.set(region, "seal", Seal { number: 1 })
  expect map.preview_move(office, region).map(change => change.after.value()?.number) == [1]
  map.move(office, region)
  expect map.peek(office, "seal").value()?.number == 1
  map.close_discarding(region)
  expect map.peek(office, "seal") is :missing
}

fn memory_after_closing(office_count: Size) -> Int? {
  var map = LayeredMap<Text>.new("Board", 96)
  for _ in 1..office_count {
    office = map.add_layer(map.root(), "An office with a long name")
    map.set(office, "phone", "200")
    map.count_lookups(office)
    map.set_allowance(96)
    map.close_discarding(office)
  }

  bytes.memory_size(map)
}

test "a closed office leaves a record of the size that the README gives" {
  expect (try memory_after_closing(128)) - (try memory_after_closing(64)) == 64 * 224
}
