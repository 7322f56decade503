import layered { Layer, LayeredMap, Options }
import random
import ./offices { Offices, one_table }

test "the map rebalances by itself, and follows the traffic" {
  var t = Offices.sample(one_table, Options { rebalance_every: 500 })
  t.look_up("Japan", 499)
  expect t.merged_names() == ""

  // This lookup is the one that builds the table.
  expect t.map.get(t.at("Japan"), "phone") == :found("100", t.at("Board"))
  expect t.merged_names() == "Japan"

  t.look_up("Quebec", 499)
  expect t.merged_names() == "Japan"
  t.look_up("Quebec", 1)
  expect t.merged_names() == "Quebec"
}

test "the usual wait is 20,000 lookups, and is enough to take an idle office's table" {
  var t = Offices.sample(one_table)
  t.add("France")
  t.look_up("Japan", 19_999)
  expect t.map.merged_bytes() == 0
  t.look_up("Japan", 1)
  expect t.merged_names() == "Japan"
  t.look_up("France", 20_000)
  expect t.merged_names() == "France"
}

test "closed offices count toward the wait" {
  var t = Offices.new(one_table)
  t.add("Japan")
  others = List.filled_by(399, _ => t.map.add_layer(t.at("Board"), "office"))
  for office in others { t.map.close_discarding(office) }
  t.map.rebalance()

  // The wait is 64 lookups for each of 401 layers.
  t.look_up("Japan", 25_663)
  expect t.merged_names() == ""
  t.look_up("Japan", 1)
  expect t.merged_names() == "Japan"
}

test "setting the allowance doesn't put off the next automatic rebalance" {
  var t = Offices.new(one_table)
  t.add("Japan")
  t.look_up("Board", 19_999)
  t.map.set_allowance(one_table)
  expect t.merged_names() == ""
  t.look_up("Japan", 1)
  expect t.merged_names() == "Japan"
}

test "with no interval, only a call of rebalance builds a table" {
  var t = Offices.sample(one_table, Options { rebalance_every: none })
  t.map.count_lookups(t.at("Japan"), 1_000_000)
  expect t.merged_names() == ""
  t.map.rebalance()
  t.map.count_lookups(t.at("Quebec"), 9_000_000)
  expect t.merged_names() == "Japan"
}

test "large tables are built one at a time, with a longer wait after each" {
  var t = Offices.sample(100_000, Options { rebalance_every: 500 })
  for layer in [t.at("Canada"), t.at("Japan")] {
    for number in 0..202 { t.map.set(layer, "{number}", "") }
  }

  t.map.count_lookups(t.at("Quebec"), 200)
  t.map.count_lookups(t.at("Japan"), 300)
  expect t.merged_names() == "Japan"

  t.map.count_lookups(t.at("Quebec"), 3000)
  expect t.merged_names() == "Japan"
  t.map.count_lookups(t.at("Quebec"), 500)
  expect t.merged_names() == "Quebec Japan"
}

test "a busy office soon gets a table, after a call of rebalance that built many" {
  var map = LayeredMap<Int>.new("Board", 7_200_000)
  region = map.add_layer(map.root(), "region")
  for number in 0..2000 { map.set(region, "{number}", number) }
  offices = List.filled_by(600, _ => map.add_layer(region, "office"))
  for office in offices[..300] { _ = map.get(office, "phone") }
  map.rebalance()
  expect offices[..300].all(office => map.is_merged(office))

  for _ in 0..40_000 { _ = map.get(offices[599], "phone") }
  expect map.is_merged(offices[599])
}

test "the wait after a call of rebalance is the shortest, whatever it built" (seed: u32) {
  var rng = random.new(seed)
  interval = rng.below(3000)
  var map = LayeredMap<Int>.new("Board", 1_000_000, Options { rebalance_every: interval })
  var layers: List<Layer> = [map.root()]
  for _ in 0..rng.below(20) {
    office = map.add_layer(layers[rng.below(layers.size)], "office")
    for _ in 0..rng.below(50) { map.set(office, "{rng.below(200)}", 0) }
    layers.push(office)
  }

  for layer in layers {
    if rng.chance(0.2) { map.pin(layer) }
    if rng.chance(0.2) {
      map.move(layer, map.root()) catch _ {}
    }

    map.count_lookups(layer, u32(rng.below(100)))
  }

  latecomer = map.add_layer(map.root(), "latecomer")
  map.rebalance()
  map.count_lookups(latecomer, u32(max(interval, 64 * (layers.size + 1)) - 1))
  expect not map.is_merged(latecomer)
  map.count_lookups(latecomer)
  expect map.is_merged(latecomer)
}

test "a table that's too large is kept until there's time to rebuild it" {
  var t = Offices.sample(100_000, Options { rebalance_every: 500 })
  for number in 0..200 { t.map.set(t.at("Canada"), "{number}", "") }
  for name in ["Canada", "Quebec"] { t.look_up(name, 1) }
  t.map.rebalance()
  for number in 100..200 { t.map.inherit(t.at("Canada"), "{number}") }

  for bytes in [1200 + 2400, 1200 + 1200] {
    t.map.count_lookups(t.at("Quebec"), 10_000)
    expect t.merged_names() == "Canada Quebec" and t.map.merged_bytes() == bytes
  }
}

test "shrinking a busier office's table doesn't keep one that has none waiting" {
  var t = Offices.sample(100_000, Options { rebalance_every: 500 })
  for number in 0..200 { t.map.set(t.at("Canada"), "{number}", "") }
  t.look_up("Canada", 1)
  t.map.rebalance()
  for number in 100..200 { t.map.inherit(t.at("Canada"), "{number}") }

  t.look_up("Japan", 1)
  t.look_up("Canada", 499)
  expect t.merged_names() == "Canada Japan" and t.map.merged_bytes() == 1200 + one_table
}

test "the allowance stays spent while equally busy offices serve pages at random" {
  allowance = 20 * 1200  // Half of the offices fit.
  var map = LayeredMap<Int>.new("Board", allowance, Options { rebalance_every: 0 })
  region = map.add_layer(map.root(), "region")
  for number in 0..100 { map.set(region, "{number}", number) }
  offices = List.filled_by(40, _ => map.add_layer(region, "office"))

  var rng = random.new(1)
  for page in 0..4000 {
    map.count_lookups(offices[rng.below(offices.size)], 40)
    if page >= 2000 { expect map.merged_bytes() == allowance }
  }
}

// The checksum records which layers are merged, and in how many bytes, after each of these calls.
// It should change only if a rule for sharing out the allowance does.
test "single lookups, edits, moves and new allowances merge the same offices at the same times" {
  var map = LayeredMap<Int>.new("Board", 4000, Options { rebalance_every: 0 })
  var layers: List<Layer> = [map.root()], rng = random.new(1), checksum: u64 = 0
  for _ in 0..30 {
    layers.push(map.add_layer(layers[rng.below(layers.size)], "office"))
  }

  for _ in 0..20_000 {
    (layer, key) = (layers[rng.below(layers.size)], "{rng.below(40)}")
    match rng.below(100) {
      0 | 1 => map.set_allowance(rng.below(15_000))
      2 => map.move(layer, layers[rng.below(layers.size)]) catch _ {}
      3..=35 => map.set(layer, key, 0)
      36..=80 => map.inherit(layer, key)
      else => for _ in 0..rng.below(1000) { map.count_lookups(layer) }
    }

    checksum = checksum *% 31 +% u64(map.merged_bytes())
    for other in layers { checksum = checksum *% 31 +% u64(Int(map.is_merged(other))) }
  }

  expect checksum == 16_622_596_048_488_916_351
}
