// Runs maps far larger than the other tests can afford, in shapes whose answers are easy to
// predict.
import layered { Answer, Layer, LayeredMap }
import ./ensure { ensure, ensure_quick, must_succeed }

fn many_keys() {
  key_count = 500_000
  var map = LayeredMap<Int>.new("board", allowance: 2_880_000)
  for number in 0..key_count { map.set(map.root(), "key {number}", number) }

  // Each office hides one key in ten, and overrides another.
  offices = List.filled_by(3, _ => map.add_layer(map.root(), "office"))
  for at, office in offices {
    for number in at..key_count by 10 { map.hide(office, "key {number}") }
    for number in at + 5..key_count by 10 { map.set(office, "key {number}", -number) }
    map.count_lookups(office, u32(at + 1))
  }

  map.rebalance()
  ensure(offices.map(office => map.is_merged(office)) == [false, true, true], "the busiest two fit")

  // Keys go from the root while the tables are in use.
  for number in 9..key_count by 10 { map.inherit(map.root(), "key {number}") }
  for at, office in offices {
    for number in 0..key_count {
      answer = map.get(office, "key {number}")
      is_right = match number % 10 {
        9 => answer is :missing
        digit if digit == at => answer == :hidden(office)
        digit if digit == at + 5 => answer == :found(-number, office)
        else => answer == :found(number, map.root())
      }

      ensure(is_right and map.merged_bytes() <= 2_880_000, "each of many keys is right")
    }
  }
}

fn many_offices() {
  var map = LayeredMap<Int>.new("board", allowance: 2_400_000)
  offices = List.filled_by(100_000, _ => map.add_layer(map.root(), "office"))
  for at, office in offices {
    map.set(office, "phone", at)
    map.count_lookups(office)
  }

  map.rebalance()
  ensure(offices.count(office => map.is_merged(office)) == 50_000, "half of the offices fit")

  map.set(map.root(), "phone", -1)
  map.set(map.root(), "fax", -2)
  for at, office in offices {
    ensure(map.get(office, "phone") == :found(at, office), "each office keeps its own phone")
    ensure(map.get(office, "fax") == :found(-2, map.root()), "each office inherits the fax")
  }
}

fn long_chain() {
  var map = LayeredMap<Int>.new("board", allowance: 1000)
  var chain: List<Layer> = [map.root()]
  for depth in 0..200_000 { chain.push(map.add_layer(chain[depth], "office")) }
  (middle, bottom) = (chain[100_000], chain[200_000])

  map.set(map.root(), "phone", 1)
  ensure(map.get(bottom, "phone") == :found(1, map.root()), "the bottom inherits from the root")
  map.rebalance()
  ensure(map.is_merged(bottom), "the bottom is merged")
  map.hide(middle, "phone")
  ensure(map.get(bottom, "phone") == :hidden(middle), "the middle hides it from the bottom")
  map.pin(middle)
  ensure(map.is_merged(middle) and map.peek(middle, "phone") == :hidden(middle), "it can be pinned")
}

fn list_a_long_chain() {
  var map = LayeredMap<Int>.new("board", allowance: 0)
  region = map.add_layer(map.root(), "region")
  for number in 0..200_000 { map.set(region, "key {number}", number) }

  var bottom = region, listed = 0
  for _ in 0..200_000 { bottom = map.add_layer(bottom, "office") }
  map.each(bottom, (_, answer) => { listed += Int(answer.supplier() == region) })
  ensure(listed == 200_000, "the bottom lists all of the region's keys")
}

fn translate_in_listed_order() {
  var map = LayeredMap<Int>.new("board", allowance: 0), keys = List<Text>()
  for number in 0..2_000_000 { map.set(map.root(), "key {number}", number) }
  map.each(map.root(), (key, _) => keys.push(key))

  office = map.add_layer(map.root(), "office")
  for key in keys[..500_000] { map.set(office, key, -1) }
  for key in keys[..500_000] {
    ensure(map.get(office, key) == :found(-1, office), "the office has its translation")
  }
}

// These are 10,000 moves and closings, so the limit allows under a millisecond for each.
fn reorganise_small_offices() {
  var map = LayeredMap<Int>.new("board", allowance: 4800)
  region = map.add_layer(map.root(), "region")
  for layer in [map.root(), region] {
    for number in 0..100_000 { map.set(layer, "key {number}", number) }
  }

  offices = List.filled_by(100_000, _ => map.add_layer(map.root(), "office"))
  for at, office in offices { map.set(office, "key {at}", -at) }
  map.count_lookups(offices[0])
  map.rebalance()

  // The last of the root's children takes the longest to find.
  for at in reverse 95_000..100_000 {
    branch = map.add_layer(offices[at], "branch")
    must_succeed(() => {
      map.move(offices[at], region)
      if at % 2 == 0 {
        map.close_handing_down(offices[at])
      } else {
        map.close_discarding(offices[at])
      }
    })

    expected: Answer<Int> = if at % 2 == 0 { :found(-at, branch) } else { :found(at, region) }
    ensure(map.get(branch, "key {at}") == expected, "the branch is now under the region")
  }

  ensure(map.is_merged(offices[0]), "an office that stayed keeps its table")
}

// Each layer has a key of its own, and overrides one that they all have. Setting the keys in a
// finished chain would be slow, so it's put together from halves.
fn chain_of(edit map: LayeredMap<Int>, from: Int, to: Int) -> (Layer, Layer) {
  require 0 <= from < to
  decreases to - from

  if to - from == 1 {
    layer = map.add_layer(map.root(), "office")
    map.set(layer, "key {from}", from)
    map.set(layer, "phone", from)
    return (layer, layer)
  }

  (top, middle) = chain_of(edit map, from, (from + to) / 2)
  (below_middle, bottom) = chain_of(edit map, (from + to) / 2, to)
  must_succeed(() => map.move(below_middle, middle))
  (top, bottom)
}

fn reorganise_a_long_chain() {
  var map = LayeredMap<Int>.new("board", allowance: 4_000_000)
  (top, bottom) = chain_of(edit map, 0, 200_000)
  region = map.add_layer(map.root(), "region")
  for number in 100_000..300_000 { map.set(region, "key {number}", -number) }

  must_succeed(() => {
    ensure(map.preview_move(top, region).size == 200_000, "the top would gain the region's keys")
    map.move(top, region)
  })

  ensure(map.get(bottom, "key 0") == :found(0, top), "the bottom still inherits from the top")
  map.rebalance()
  ensure(map.merged_bytes() == 48 * 300_001.ceil_div(4), "the bottom's table fits its new chain")

  must_succeed(() => map.close_handing_down(region))
  ensure(map.get(bottom, "key 299999") == :found(-299_999, top), "the top has the region's keys")
  must_succeed(() => map.close_discarding(top))
  ensure(map.get(bottom, "key 299999") is :missing, "the top's keys are discarded")
  map.rebalance()
  ensure(map.merged_bytes() == 48 * 50_000, "the bottom's table fits its shorter chain")
}

fn close_large_regions() {
  var map = LayeredMap<Int>.new("board", allowance: 0)
  wide = map.add_layer(map.root(), "wide")
  map.set(wide, "phone", 1)
  offices = List.filled_by(500_000, _ => map.add_layer(wide, "office"))
  must_succeed(() => map.close_handing_down(wide))
  ensure(map.children(map.root()) == offices, "the offices join the root in their order")
  ensure(offices.all(office => map.peek(office, "phone") == :found(1, office)), "each has a copy")

  wordy = map.add_layer(map.root(), "wordy")
  heir = map.add_layer(wordy, "heir")
  for number in 0..500_000 { map.set(wordy, "key {number}", number) }
  must_succeed(() => map.close_handing_down(wordy))
  for number in 0..500_000 {
    ensure(map.get(heir, "key {number}") == :found(number, heir), "the heir has every key")
  }
}

fn pin_among_many_offices() {
  var map = LayeredMap<Int>.new("board", allowance: 2_400_000)
  (north, south) = (map.add_layer(map.root(), "north"), map.add_layer(map.root(), "south"))
  busy = List.filled_by(100_000, _ => map.add_layer(north, "office"))
  for at, office in busy { map.count_lookups(office, u32(1 + at % 100)) }

  pinned = List.filled_by(100, _ => map.add_layer(north, "office"))
  for office in pinned { map.pin(office) }
  ensure(pinned.all(office => map.is_merged(office)), "the pinned offices are merged")
  ensure(busy.count(office => map.is_merged(office)) == 49_900, "the others share what's left")

  must_succeed(() => map.move(north, south))
  map.count_lookups(busy[0], 10_000_000)
  ensure(pinned.all(office => map.is_merged(office)), "no pinned office waits for its table")
}

type Sharing = pin | rebalance | set_allowance

fn share_out(edit map: LayeredMap<Int>, sharing: Sharing, office: Layer) {
  match sharing {
    :pin => map.pin(office)
    :rebalance => map.rebalance()
    :set_allowance => map.set_allowance(map.allowance())
  }
}

fn share_beside_a_long_chain(sharing: Sharing, has_phone: Bool) {
  var map = LayeredMap<Int>.new("board", allowance: 16_000_000)
  japan = map.add_layer(map.root(), "japan")
  var chain: List<Layer> = [map.root()]
  for depth in 0..200_000 { chain.push(map.add_layer(chain[depth], "office")) }
  (top, bottom) = (chain[1], chain[200_000])
  if has_phone { map.set(top, "phone", 100) }
  for office in chain[1..] { _ = map.get(office, "fax") }

  share_out(edit map, sharing, japan)
  ensure(map.is_merged(japan) == (sharing is :pin), "Japan is merged if it's pinned")

  // The first 20,000 lookups set off a rebalance, which faded them to nothing.
  ensure(chain[20_001..].all(office => map.is_merged(office)), "the rest of the chain is merged")
  expected: Answer<Int> = if has_phone { :found(100, top) } else { :missing }
  ensure(map.get(bottom, "phone") == expected, "the bottom sees what the top does")
}

fn main() {
  many_keys()
  many_offices()
  long_chain()
  ensure_quick("listing the bottom of a long chain", list_a_long_chain)
  ensure_quick("translating keys in the order that they're listed", translate_in_listed_order)
  ensure_quick("moving and closing small offices", reorganise_small_offices)
  ensure_quick("moving and closing the top of a long chain", reorganise_a_long_chain)
  ensure_quick("closing large regions", close_large_regions)
  ensure_quick("pinning among many offices", pin_among_many_offices)
  for sharing in Sharing.all {
    for has_phone in [false, true] {
      ensure_quick(
        "{sharing} beside a long chain",
        () => share_beside_a_long_chain(sharing, has_phone),
      )
    }
  }
}
