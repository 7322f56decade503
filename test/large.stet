// Runs maps far larger than the other tests can afford, in shapes whose answers are easy to
// predict.
import layered { Layer, LayeredMap }
import tasks

fn ensure(holds: Bool, what: Str) {
  if not holds { panic("expected that {what}") }
}

// The work takes about a second at most, and would take far longer than this if it were quadratic.
fn ensure_quick(what: Str, work: concurrent fn()) {
  tasks.isolated(limits: tasks.Limits { cpu: :total(10s) }, () => work()) catch report {
    panic("expected that {what} is quick, but: {report}")
  }
}

fn many_keys() {
  key_count = 500_000
  var map = LayeredMap<Int>.new("board", allowance: 2_880_000)
  for number in 0..key_count { map.set(map.root(), "key {number}", number) }

  // Each office hides one key in ten, and overrides another.
  offices = List.filled_by(3, _ => map.add_layer(map.root(), "office"))
  for at, office in offices {
    for number in at..key_count by 10 { map.hide(office, "key {number}") }
    for number in at + 5..key_count by 10 { map.set(office, "key {number}", -number) }
    map.count_lookups(office, u32(at + 1))
  }

  map.rebalance()
  ensure(offices.map(office => map.is_merged(office)) == [false, true, true], "the busiest two fit")

  // Keys go from the root while the tables are in use.
  for number in 9..key_count by 10 { map.inherit(map.root(), "key {number}") }
  for at, office in offices {
    for number in 0..key_count {
      answer = map.get(office, "key {number}")
      is_right = match number % 10 {
        9 => answer is :missing
        digit if digit == at => answer == :hidden(office)
        digit if digit == at + 5 => answer == :found(-number, office)
        else => answer == :found(number, map.root())
      }

      ensure(is_right and map.merged_bytes() <= 2_880_000, "each of many keys is right")
    }
  }
}

fn many_offices() {
  var map = LayeredMap<Int>.new("board", allowance: 2_400_000)
  offices = List.filled_by(100_000, _ => map.add_layer(map.root(), "office"))
  for at, office in offices {
    map.set(office, "phone", at)
    map.count_lookups(office)
  }

  map.rebalance()
  ensure(offices.count(office => map.is_merged(office)) == 50_000, "half of the offices fit")

  map.set(map.root(), "phone", -1)
  map.set(map.root(), "fax", -2)
  for at, office in offices {
    ensure(map.get(office, "phone") == :found(at, office), "each office keeps its own phone")
    ensure(map.get(office, "fax") == :found(-2, map.root()), "each office inherits the fax")
  }
}

fn long_chain() {
  var map = LayeredMap<Int>.new("board", allowance: 1000)
  var chain: List<Layer> = [map.root()]
  for depth in 0..200_000 { chain.push(map.add_layer(chain[depth], "office")) }
  (middle, bottom) = (chain[100_000], chain[200_000])

  map.set(map.root(), "phone", 1)
  ensure(map.get(bottom, "phone") == :found(1, map.root()), "the bottom inherits from the root")
  map.rebalance()
  ensure(map.is_merged(bottom), "the bottom is merged")
  map.hide(middle, "phone")
  ensure(map.get(bottom, "phone") == :hidden(middle), "the middle hides it from the bottom")
}

fn list_a_long_chain() {
  var map = LayeredMap<Int>.new("board", allowance: 0)
  region = map.add_layer(map.root(), "region")
  for number in 0..200_000 { map.set(region, "key {number}", number) }

  var bottom = region, listed = 0
  for _ in 0..200_000 { bottom = map.add_layer(bottom, "office") }
  map.each(bottom, (_, answer) => { listed += Int(answer.supplier() == region) })
  ensure(listed == 200_000, "the bottom lists all of the region's keys")
}

fn translate_in_listed_order() {
  var map = LayeredMap<Int>.new("board", allowance: 0), keys = List<Text>()
  for number in 0..2_000_000 { map.set(map.root(), "key {number}", number) }
  map.each(map.root(), (key, _) => keys.push(key))

  office = map.add_layer(map.root(), "office")
  for key in keys[..500_000] { map.set(office, key, -1) }
  for key in keys[..500_000] {
    ensure(map.get(office, key) == :found(-1, office), "the office has its translation")
  }
}

fn main() {
  many_keys()
  many_offices()
  long_chain()
  ensure_quick("listing the bottom of a long chain", list_a_long_chain)
  ensure_quick("translating keys in the order that they're listed", translate_in_listed_order)
}
