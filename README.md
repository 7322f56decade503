# layered

A map of settings for a tree of offices. Each layer stores only its differences from the one above,
in one flat hash table, and a lookup hashes its key once for the whole chain. The map counts lookups,
and spends a memory allowance on merged tables for the busiest layers, which then answer from a
single table. Every answer names the layer that supplied it.

Add it to a Stet project with `stet add PATH/TO/THIS/FOLDER tourism/layered`, and then:

```stet
import tourism/layered { LayeredMap }

fn main() {
  // The values can be of any type. The allowance is in bytes.
  var settings = LayeredMap<Text>.new("Board", allowance: 500_000)
  board = settings.root()
  canada = settings.add_layer(board, "Canada")
  quebec = settings.add_layer(canada, "Quebec")

  settings.set(board, "greeting", "Welcome")
  settings.set(board, "freephone", "0800 555 010")
  settings.set(quebec, "greeting", "Bienvenue")
  settings.hide(canada, "freephone")

  // This prints "Bienvenue, from Quebec", "hidden by Canada" and "not set".
  for key in ["greeting", "freephone", "fax"] {
    match settings.get(quebec, key) {
      :found(value, layer) => Console.print("{value}, from {settings.name(layer)}")
      :hidden(layer) => Console.print("hidden by {settings.name(layer)}")
      :missing => Console.print("not set")
    }
  }
}
```

demo/main.stet is a longer example. Build and run it with
`stet build demo/main.stet -o tmp/demo && tmp/demo`.

| Call | What it does |
|-|-|
| `root()`, `add_layer(parent, name)` | Return a `Layer`. Use it only with the map that it came from. |
| `name(layer)`, `parent(layer)` | Describe a layer. |
| `set(layer, key, value)` | Gives a key a value, here and in the layers that inherit it. |
| `hide(layer, key)` | Hides a key, here and below, until a layer sets it again. |
| `inherit(layer, key)` | Undoes this layer's `set` or `hide`. |
| `get(layer, key)` | Counts a lookup, and answers with a copy of the value. An answer also has `value()` and `supplier()`. |
| `peek(layer, key)` | Gives the same answer, but borrows the value, counts nothing, and only reads the map. |
| `count_lookups(layer, count)` | Counts lookups that were made by `peek`. Together they're the fastest way to read. |
| `each(layer, visit)` | Visits every key that the layer sees or that's hidden from it, with its answer. |
| `rebalance()`, `set_allowance(bytes)` | Share out the allowance now. |
| `lookups(layer)`, `is_merged(layer)`, `merged_bytes()`, `allowance()` | Report how the map is doing. |

If someone hostile can choose the keys, pass `Options { seed }` to `new`, with a secret random seed.

## Merged tables
A merged table takes 40 bytes for every four keys that its layer sees or has hidden from it. It
shares its keys and values with the layers, and is updated as they change.

A rebalance goes through the layers from the busiest down, and chooses each one whose table still
fits. The map does that by itself every 20,000 counted lookups, or less often if it's large, and
builds a few tables each time. To keep that pause out of your lookups, pass
`Options { rebalance_every: none }` to `new`, and call `rebalance()` when it suits you.

**Keep the allowance near the size of the processor's L2 cache,** about 1 MB. A merged table that has
to come from slower memory can take longer than a short chain of small tables.

## Speed
These are from bench/main.stet on a shared Xeon, where runs differ by up to half. The root has 2,000
keys, each layer changes 20, and the nth busiest office gets 1/n as many lookups as the first.

| Nanoseconds for `peek` and `count_lookups` | A chain of Maps | No allowance | 1 MB | 16 MB |
|-|-:|-:|-:|-:|
| 809 layers, 4 deep, 8 offices read | 51 | 43 | 29 | 29 |
| 809 layers, 4 deep, 600 offices read | 56 | 52 | 54 | 74 |
| 1,023 layers, 10 deep, 8 offices read | 97 | 83 | 29 | 29 |
| 1,023 layers, 10 deep, 512 offices read | 108 | 92 | 79 | 76 |

`get` adds 30 to 50 ns to copy a Text. Changing a layer's existing entry takes about 100 ns. Adding
or removing one visits every layer that inherits it, which takes about 50 µs from the root of 809.

## What's proved
- The merged tables' buckets never total more than the allowance, `merged_bytes` is that total, and
  only `set_allowance` changes the allowance. That a bucket takes 40 bytes is only tested, and the
  allocator's own overhead isn't counted.
- Given the tables' sizes in order of priority, one is refused only if it doesn't fit beside those
  chosen before it. Ranking the layers, sizing their tables and building them are only tested.
- `get` and `peek` call the hash function exactly once, and `peek` never allocates.
- Comparing a bucket's seven tags at once finds exactly the slots that have the tag.

The claims about `LayeredMap` are proved for Int values.

## What's only tested
The answers themselves aren't proved. That the nearest layer decides, that a hidden key stays hidden,
that a change is seen at once and that merging changes no answer are tested against a plain model,
with random changes, lookups and allowances. The hash table is compared with a Map, with hashes that
are made to collide. test/large.stet runs 500,000 keys, 100,000 offices and a chain of 200,000 layers.

Indexes and arithmetic are checked at run time. A `Layer` from another map panics if it's out of
range, and otherwise names whichever layer has its position.
