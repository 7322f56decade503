// Times the package against a chain of built-in Maps, and checks that the two give the same
// answers. Build it to time it, since a development build isn't optimized.
import layered { Layer, LayeredMap }
import random

// The root has all the keys. Each layer at depth n has fan_outs[n] children, and each child changes
// a few keys. Only the deepest layers are read.
data Shape { key_count: Size, fan_outs: List<Size> }

const shapes: List<Shape> = [
  Shape { key_count: 2000, fan_outs: [8, 25, 3] },  // Regions, countries and languages.
  Shape { key_count: 2000, fan_outs: List.filled(9, 2) },
  Shape { key_count: 100_000, fan_outs: [20, 50, 50] },
]

const changes_per_layer = 20
const lookups_per_round = 200_000
const rounds = 25

// The plain version. A value of none hides its key.
type PlainLayer { parent: Int?, entries: Map<Text, Text?> = Map() }

fn plain_lookup(layers: [PlainLayer], start: Int, key: Str) -> Str? {
  from layers

  var at = start
  loop {
    if layers[at].entries.get(key) is some(entry) { return try entry }
    at = try layers[at].parent
  }
}

// The same tree in both forms. layers[n] and plain[n] are the same layer.
type Tree {
  map: LayeredMap<Text>,
  layers: List<Layer>,
  plain: List<PlainLayer>,
  keys: List<Text>,
  leaves: List<Int>,
}

fn Tree.new(shape: Shape, edit rng: random.Rng) -> Tree {
  map = LayeredMap<Text>.new("board", allowance: 0)
  var tree = Tree {
    layers: [map.root()],
    map,
    plain: [PlainLayer { parent: none }],
    keys: List.filled_by(shape.key_count, number => "wording.page{number / 10}.line{number % 10}"),
    leaves: [0],
  }

  for key in copy tree.keys { tree.change(0, key, edit rng) }
  for fan_out in shape.fan_outs {
    for parent in tree.leaves.take() {
      for _ in 0..fan_out { tree.add_leaf(parent, edit rng) }
    }
  }

  tree
}

fn Tree.add_leaf(edit self, parent: Int, edit rng: random.Rng) {
  at = @layers.size
  @layers.push(@map.add_layer(@layers[parent], "office {at}"))
  @plain.push(PlainLayer { parent })
  @leaves.push(at)
  for _ in 0..changes_per_layer { @change(at, @keys[rng.below(@keys.size)], edit rng) }
}

fn Tree.change(edit self, at: Int, key: Str, edit rng: random.Rng) {
  if at > 0 and rng.chance(0.1) {
    @map.hide(@layers[at], key)
    @plain[at].entries[key] = none
  } else {
    value = "w".repeat(rng.between(10, 60))
    @map.set(@layers[at], key, value)
    @plain[at].entries[key] = value
  }
}

data Query { at: u32, key: u32 }

// Spreads lookups over some offices, so that the nth busiest gets about 1/n as many as the first.
fn Tree.queries(self, office_count: Size, edit rng: random.Rng) -> List<Query> {
  var offices = copy @leaves
  rng.shuffle(edit offices)
  List.filled_by(lookups_per_round, _ => {
    rank = F64(office_count + 1).pow(rng.float()).to_int_clamped(1, office_count)
    Query { at: u32(offices[rank - 1]), key: u32(rng.below(@keys.size)) }
  })
}

data Timing { best: Duration, total_size: Int }

// The sizes of the values are added up, to compare the answers and to keep the work from being
// dropped.
fn time_lookups(queries: [Query], value_size: fn(Query) -> Int) -> Timing {
  var timing = Timing { best: 1h, total_size: 0 }
  for _ in 0..rounds {
    start = Clock.monotonic()
    total_size = queries.sum(query => value_size(query))
    timing = Timing { best: min(timing.best, Clock.monotonic() - start), total_size }
  }

  timing
}

fn report(label: Str, timing: Timing, plain: Timing) {
  if timing.total_size != plain.total_size { panic("the answers differ from the plain version's") }
  print_time(label, timing.best, lookups_per_round)
}

fn print_time(label: Str, total: Duration, count: Size) {
  nanoseconds = total.float_seconds() * 1e9 / F64(count)
  Console.print("  {label.pad_end(36)}{nanoseconds.to_fixed(0).pad_start(9)} ns")
}

fn time_reads(edit tree: Tree, queries: [Query]) {
  plain = time_lookups(
    queries,
    query => plain_lookup(tree.plain, query.at, tree.keys[query.key])?.size else 0,
  )
  report("a chain of Maps", plain, plain)

  for megabytes in [0, 1, 16] {
    tree.map.set_allowance(megabytes * 1_000_000)
    borrowed = time_lookups(queries, query => {
      layer = tree.layers[query.at]
      tree.map.count_lookups(layer)
      tree.map.peek(layer, tree.keys[query.key]).value()?.size else 0
    })

    merged_count = tree.layers.count(layer => tree.map.is_merged(layer))
    report("peek and count, {megabytes} MB, {merged_count} merged", borrowed, plain)
  }

  // The copy is kept, or the compiler would skip making it.
  var kept: List<Text?> = List.filled(4, none)
  copied = time_lookups(queries, query => {
    kept[query.key % 4] = tree.map.get(tree.layers[query.at], tree.keys[query.key]).value()
    kept[query.key % 4]?.size else 0
  })

  report("get, 16 MB", copied, plain)
}

fn time_changes(edit tree: Tree) {
  root = tree.map.root()
  keys = List.filled_by(100, number => "new key {number}")
  for label in ["adding a key to the root", "changing its value"] {
    start = Clock.monotonic()
    for key in keys { tree.map.set(root, key, "") }
    print_time(label, Clock.monotonic() - start, keys.size)
  }
}

fn main() {
  for shape in shapes {
    var rng = random.new(1), tree = Tree.new(shape, edit rng)
    Console.print(
      "{tree.layers.size} layers, {shape.fan_outs.size + 1} deep, {shape.key_count} keys"
    )
    for office_count in [8, tree.leaves.size] {
      Console.print(" reading {office_count} offices")
      time_reads(edit tree, tree.queries(office_count, edit rng))
    }

    Console.print(" writing")
    time_changes(edit tree)
  }
}
