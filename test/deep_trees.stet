// Shares out small tables in very deep trees of several shapes. The time has to grow with the tree
// and the tables, and not with the tables times their depth.
import layered { Answer, Layer, LayeredMap, Options }
import random
import ./ensure { ensure, ensure_quick, must_succeed }

const depth = 200_000
const keys: List<Text> = ["phone", "greeting", "currency", "fax"]

// Which layers of the trunk set or hide a key, besides the one at the top.
table Wording | chance: F64 {
  only_top    | 0.0
  sparse      | 0.001
  every_layer | 1.0
}

// The offices that are read are those of the trunk itself, or a twig off each of them.
type Readers = trunk | twigs

// This decides the order in which the tables are built.
type Busiest = top | bottom | scattered

// A layer, and what it should answer for each of the keys.
type Office { layer: Layer, answers: List<Answer<Int>> }

fn add_trunk(edit map: LayeredMap<Int>, wording: Wording, edit rng: random.Rng) -> List<Office> {
  top = map.add_layer(map.root(), "top")
  for key in keys { map.set(top, key, 0) }

  var trunk: List<Office> = [Office { layer: top, answers: List.filled(keys.size, :found(0, top)) }]
  for at in 1..depth {
    layer = map.add_layer(trunk[at - 1].layer, "office")
    var answers = copy trunk[at - 1].answers

    // The first key is left to the top, so no table is complete without it.
    if rng.chance(wording.chance) {
      key = rng.between(1, keys.size - 1)
      if rng.chance(0.2) {
        map.hide(layer, keys[key])
        answers[key] = :hidden(layer)
      } else {
        map.set(layer, keys[key], at)
        answers[key] = :found(at, layer)
      }
    }

    trunk.push(Office { layer, answers })
  }

  trunk
}

fn ensure_merged(map: LayeredMap<Int>, layer: Layer, answers: [Answer<Int>]) {
  ensure(map.is_merged(layer), "each office is merged")
  for at, key in keys {
    (answer, expected) = (map.peek(layer, key), answers[at])
    is_right = answer.supplier() == expected.supplier() and answer.value() == expected.value()
    ensure(is_right, "each office sees the nearest entry")
  }
}

fn merge_readers(wording: Wording, readers: Readers, busiest: Busiest) {
  var map = LayeredMap<Int>.new("board", 48 * depth, Options { rebalance_every: none })
  var rng = random.new(1)
  var offices = add_trunk(edit map, wording, edit rng)
  for at, edit office in offices {
    if readers is :twigs { office.layer = map.add_layer(office.layer, "twig") }
    count = match busiest {
      :top => depth - at
      :bottom => at + 1
      :scattered => rng.between(1, depth)
    }

    map.count_lookups(office.layer, u32(count))
  }

  map.rebalance()
  for office in offices { ensure_merged(map, office.layer, office.answers) }
}

// An automatic rebalance has no limit on how many pinned offices' tables it builds.
fn merge_pinned(wording: Wording) {
  var map = LayeredMap<Int>.new("board", 48 * depth), rng = random.new(1)
  region = map.add_layer(map.root(), "region")
  pinned = List.filled_by(15_000, _ => {
    office = map.add_layer(region, "office")
    map.pin(office)
    office
  })

  trunk = add_trunk(edit map, wording, edit rng)
  for base in trunk.last_items(10) {
    must_succeed(() => map.move(region, base.layer))

    // The wait after so much work may be longer than one call can count.
    while not map.is_merged(pinned[0]) { map.count_lookups(map.root(), u32.max_value()) }
    for layer in pinned { ensure_merged(map, layer, base.answers) }
  }
}

fn main() {
  for wording in Wording.all {
    for readers in Readers.all {
      for busiest in Busiest.all {
        what = "merging {wording} {readers} {busiest}"
        ensure_quick(what, () => merge_readers(wording, readers, busiest))
      }
    }

    ensure_quick("merging pinned offices below {wording}", () => merge_pinned(wording))
  }
}
