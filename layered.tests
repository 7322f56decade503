// Only this file's tests can look inside a map. It has the small ones that do, and the helpers by
// which those in tests/ see what a user can't.

pub data LayerInternals {
  child_count: Int,
  own_size: Int,
  own_bytes: Int,
  merged_size: Int,
  merged_bytes: Int,
  key_count: Int,
  recent_lookups: Int,
  precedence: Int,
}

// The layer may be closed.
pub fn inspect<V: Owned>(map: LayeredMap<V>, layer: Layer) -> LayerInternals {
  layers = map.layers
  LayerInternals {
    child_count: layers.node(layer).children.size,
    own_size: layers.node(layer).own.size,
    own_bytes: layers.node(layer).own.bytes(),
    merged_size: layers.merged.of(layer.index).size,
    merged_bytes: layers.merged.bytes_of(layer.index),
    key_count: layers.demand(layer).key_count,
    recent_lookups: layers.demand(layer).recent_lookups(),
    precedence: layers.precedence(layer),
  }
}

pub fn position_of(layer: Layer) -> Int { layer.index }

pub fn layer_count<V: Owned>(map: LayeredMap<V>) -> Int { map.layers.nodes.size }

pub fn stores_key<V: Owned>(map: LayeredMap<V>, key: Str) -> Bool { map.keys.find(key) is not none }

fn table_order(seed: u64, is_in_root: Bool) -> List<Id> {
  var map = LayeredMap<Int>.new("board", 0, Options { seed })
  layer = if is_in_root { map.root() } else { map.add_layer(map.root(), "office") }
  for number in 0..100 { map.set(layer, "{number}", number) }
  if is_in_root { map.keys.ids_in_root().list() } else { map.layers.node(layer).own.ids().list() }
}

test "the seed decides where a key goes, in the root's table and in an office's" {
  is_in_root = each(true, false)
  seed: u64 = each(1, 2, 1 << 32, 1 << 63)
  expect table_order(seed, is_in_root) == table_order(seed, is_in_root)
  expect table_order(seed, is_in_root) != table_order(0, is_in_root)
}

test "a layer's table shrinks when its entries are removed" {
  var map = LayeredMap<Int>.new("root", 0)
  office = map.add_layer(map.root(), "office")
  for number in 0..500 { map.set(office, "{number}", number) }
  for number in 1..500 { map.inherit(office, "{number}") }
  expect map.layers.nodes[1].own.bytes() <= 80 and map.peek(office, "0").value() == 0
}

test "offices that keep opening and closing need no more room for their entries or keys" {
  var map = LayeredMap<Int>.new("root", 0)
  for round in 0..20 {
    office = map.add_layer(map.root(), "office")
    branch = map.add_layer(office, "branch")
    for number in 0..50 { map.set(office, "{round} {number}", number) }
    map.close_handing_down(office)
    expect map.layers.entries.pool.items.size == 100 and (map.keys.find("{round} 0") else 50) < 50
    map.close_discarding(branch)
  }
}

test "a rebalance can rank layers that have had the most lookups that are counted" {
  var map = LayeredMap<Int>.new("root", 48)
  (busy, quiet) = (map.add_layer(map.root(), "busy"), map.add_layer(map.root(), "quiet"))
  map.count_lookups(busy)
  map.rebalance()
  for edit demand in map.layers.demands { demand.lookups = 1 << 59 }
  map.rebalance()
  expect map.is_merged(busy) and not map.is_merged(quiet)
}

test "a pin outranks the most lookups that are counted" {
  var map = LayeredMap<Int>.new("root", 48)
  (busy, pinned) = (map.add_layer(map.root(), "busy"), map.add_layer(map.root(), "pinned"))
  map.layers.demand(busy).lookups = 1 << 59
  map.set_allowance(48)
  map.layers.demand(pinned).lookups = each(0, 1 << 59)
  map.pin(pinned)
  expect map.is_merged(pinned)
  map.rebalance()
  expect map.is_merged(pinned)
}

test "a merged layer answers without the tables of its chain" {
  var map = LayeredMap<Int>.new("root", 1000)
  region = map.add_layer(map.root(), "region")
  office = map.add_layer(region, "office")
  map.set(region, "phone", 1)
  map.hide(office, "fax")
  map.count_lookups(office)
  map.rebalance()

  // An empty chain would answer `missing`.
  for edit node in map.layers.nodes { node.own = HashTable.new(0) }
  expect map.peek(office, "phone") is :found(1, _) and map.peek(office, "fax") is :hidden(_)
}
