# layered

This package keeps the settings of a tree of offices, such as a tourism board's wording and contact
details. Each office is a *layer*, which stores only its differences from the one above. The nearest
layer that sets or hides a key decides it, and every answer names that layer. The busiest offices get
*merged tables*, as far as a memory allowance goes, so that their lookups skip the chain of layers
above them.

## Setting and looking up
Add it to a Stet project with `stet add PATH/TO/THIS/FOLDER tourism/layered`, and then run this:

```stet
import tourism/layered { LayeredMap }

fn main() {
  // The values can be of any type. The allowance is in bytes.
  var settings = LayeredMap<Text>.new("Board", allowance: 500_000)
  board = settings.root()
  canada = settings.add_layer(board, "Canada")
  quebec = settings.add_layer(canada, "Quebec")

  settings.set(board, "greeting", "Welcome")
  settings.set(board, "freephone", "0800 555 010")
  settings.set(quebec, "greeting", "Bienvenue")
  settings.hide(canada, "freephone")

  for key in ["greeting", "freephone", "fax"] {
    match settings.get(quebec, key) {
      :found(value, layer) => Console.print("{value}, from {settings.name(layer)}")
      :hidden(layer) => Console.print("hidden by {settings.name(layer)}")
      :missing => Console.print("not set")
    }
  }
}
```
```text
Bienvenue, from Quebec
hidden by Canada
not set
```

demo/main.stet is a longer example, which you can run with `stet run demo/main.stet`.

| Call | What it does |
|-|-|
| `root()`, `add_layer(parent, name)` | They return a `Layer`, which is a handle. |
| `name(layer)`, `parent(layer)`, `is_open(layer)` | They describe a layer. |
| `children(layer)` | It lists a layer's children, in the order in which they came under it. |
| `rename(layer, name)` | It renames any open layer, and the root too. |
| `set(layer, key, value)` | It gives a key a value, here and in the layers that inherit it. |
| `hide(layer, key)` | It hides a key, here and below, until a layer sets it again. |
| `inherit(layer, key)` | It undoes this layer's `set` or `hide`. |
| `get(layer, key)` | It counts a lookup, and answers with a copy of the value. An answer also has `value()` and `supplier()`. |
| `peek(layer, key)` | It gives the same answer, but borrows the value and counts nothing. |
| `count_lookups(layer, count)` | It counts lookups that were made by `peek`. |
| `each(layer, visit)` | It visits every key that the layer sees or that's hidden from it, with its answer. |
| `rebalance()`, `set_allowance(bytes)` | They share out the allowance now. |
| `lookups(layer)`, `is_merged(layer)`, `is_pinned(layer)`, `merged_bytes()`, `allowance()` | They report how the map is doing. |

Use a `Layer` only with the map that it came from. In another map it panics if it's out of range, and
otherwise names whichever layer has its position. If someone hostile can choose the keys, pass
`Options { seed }` to `new`, with a secret random seed. The hash isn't cryptographic.

## Merged tables and pins
A merged table holds only its layer's differences from the root. It takes 48 bytes for every four of
those, and at least 48. It shares its values with the layers, and is updated as they change.

A *rebalance* goes through the pinned offices and then the rest, each from the busiest down, and
chooses each one whose table still fits. It then *fades* the lookups so far, by halving their weight,
so that an office that goes quiet gives way. The map does that by itself every 20,000 counted lookups,
or less often if it's large, and builds a few tables each time. To keep that pause out of your lookups,
pass `Options { rebalance_every: none }` to `new`, and call `rebalance()` when it suits you. A call of
your own never makes the next wait longer than usual, however much it builds.

Pin an office to have it merged before its traffic comes:

```stet
import tourism/layered { LayeredMap }

fn main() {
  // This allowance has room for just one table, which France earns.
  var settings = LayeredMap<Text>.new("Board", allowance: 48)
  france = settings.add_layer(settings.root(), "France")
  japan = settings.add_layer(settings.root(), "Japan")
  settings.count_lookups(france, 1000)
  settings.rebalance()

  // Nobody has read Japan yet.
  settings.pin(japan)
  Console.print("Japan is merged: {settings.is_merged(japan)}")

  // After the campaign, the room goes back to the busiest.
  settings.unpin(japan)
  settings.rebalance()
  Console.print("France is merged: {settings.is_merged(france)}")
}
```
```text
Japan is merged: true
France is merged: true
```

- Each `pin` shares the tables out again, and fades no lookups. One `unpin` undoes any number of them,
  and drops no table by itself.
- A pin covers just one office, and none below it. It lasts through moving and renaming, and ends when
  the office closes. Pinning the root does nothing.
- **A new pin can take an earlier pin's table.** A pin never stretches the allowance, so pinned offices
  that don't all fit compete by their recent lookups. `pin` doesn't fail, so afterwards ask `is_merged`
  of every pinned office that matters, and not just the new one.
- A pinned office may also lose its table by outgrowing it, or when its chain changes. The very next
  rebalance builds another. An automatic one does that for all the pinned offices, besides its few
  for the others, so its pause grows with how many need a table.

## Moving and closing offices
`move(office, parent)` puts an office, with everything below it, under another layer, and
`preview_move` lists the keys whose supplier that would change. Closing an office puts its children
last among its parent's. `close_discarding` loses its entries, and `close_handing_down` gives each
child a copy of those that it inherited.

```stet
import tourism/layered { LayeredMap }

fn main() {
  var settings = LayeredMap<Text>.new("Board", allowance: 500_000)
  americas = settings.add_layer(settings.root(), "Americas")
  canada = settings.add_layer(americas, "Canada")
  quebec = settings.add_layer(canada, "Quebec")
  europe = settings.add_layer(settings.root(), "Europe")
  settings.set(americas, "phone", "200")
  settings.set(europe, "phone", "300")
  settings.set(canada, "currency", "CAD")

  for change in settings.preview_move(canada, europe) {
    (before, after) = (change.before.value() else "none", change.after.value() else "none")
    Console.print("{change.key}: {before}, then {after}")
  }

  settings.move(canada, europe)
  settings.move(europe, quebec) catch :cycle { Console.print("Europe can't go under itself") }

  settings.close_handing_down(canada)
  if settings.get(quebec, "currency") is :found(value, layer) {
    Console.print("{value}, from {settings.name(layer)}")
  }
}
```
```text
phone: 200, then 300
Europe can't go under itself
CAD, from Quebec
```

- A move, a preview or a closing that can't be done fails with a `Refusal`, and changes nothing. It's
  the first that applies of `:closed`, `:root` and `:cycle`.
- Any other call panics on a closed layer, apart from `is_open`.
- The offices within the one that's moved or closed lose their merged tables until a rebalance. They
  keep their handles, names, entries, pins and lookups. A closed office's lookups pass to nobody.
- Of these calls, only `close_handing_down` needs values that can be copied.

## Limits
### How much memory to budget
The allowance counts just the tables' own bytes. It leaves out the shared keys and values, the
allocator's rounding, and the room of dropped tables, which can't always be used for tables of another
size. So budget for more, on top of what the map takes with no allowance:

| When | Budget | A 10 MB allowance grew the process by |
|-|-:|-:|
| The same offices stay busy, or their tables are all of one size | 1.6 times the allowance | 10 to 14 MB |
| The traffic shifts between tables of different sizes | 3 times | up to 28 MB |
| It shifts between many sizes, and a few offices of each size stay busy | 6 times | up to 57 MB |

These are peaks that were measured with bench/memory.stet, and not limits. Small tables cost the most,
and more sizes can cost more, so measure your own traffic if memory is tight.

A key takes about 100 bytes if the values are Text. One of over 48 bytes takes its own size as well,
and is slower. A closed office leaves a record of about 180 bytes on a 64-bit machine, which
`bytes.memory_size` counts as 224.

### Counting lookups in tallies
A *tally* is a call of `count_lookups` for more than one lookup. You can read with `peek`, and pass on
each office's tally in turn. **An automatic rebalance that comes among tallies fades nothing until some
office has had two since the last fading,** so they fade at most once in a round. One with no tally
since the rebalance before always fades, and so does `rebalance()`.

The rule has limits, since the map only guesses where a round ends:
- A fading can fall partway through a round, so one tally may weigh twice as much as another of the
  same size. Under steady rounds, in any fixed order, an office that's three times as busy as another
  comes to rank above it. Of two that are closer than that, the quieter may get the table.
- An office's second tally looks like a new round. If you split its count over several calls, the
  offices that are counted last are favored, so add it up first.
- A real shift that comes as one tally for each office looks like one round, so the earlier tallies
  keep their full weight.

To have every round weighed exactly, turn the automatic rebalances off, and call `rebalance()` after
each round.

### Speed
These times are from a shared Xeon, where one run can take twice as long as another. bench/day.stet
serves 100 million lookups and 10,000 edits for 600 offices in 2 to 4 seconds, and in 5.9 MB.

- In bench/main.stet, `peek` and `count_lookups` together take 20 to 32 ns with merged tables. With no
  allowance they take about as long as a chain of Maps, which is 45 ns at 4 deep and 90 ns at 10 deep.
  An unmerged lookup may walk its whole chain. `get` adds about 35 ns to copy a Text that you keep.
- Changing an existing entry takes under 100 ns, and loading a key that's new to the map about 250.
  Adding or removing an entry below the root searches the chain above it, and visits every layer that
  inherits it. A change to the root visits none.
- `each` reads the chain once, and gathers all the keys before its first visit. A preview reads both
  chains, apart from the root, and visits the layers within the office.
- Moving or closing an office visits the layers and entries within it, its siblings and its new chain.
  A small office averages 0.02 ms among 100,000 siblings, and up to 1 ms under a chain that's 100,000
  deep. A rare closing takes longer: among 100,000, one took 13 ms, or 28 ms with twice as many keys.
- Each `pin` ranks all the layers, as a rebalance does. Apart from building tables, it takes up to
  0.02 ms among 600 offices, and 0.5 to 4 ms among 100,000.
- Moving a chain of 200,000 layers takes under 0.1 s, and giving them all small tables about as long.

## What's proved
These hold for every call that returns, whatever the keys, the tree, the seed and the allowance are,
and whichever hashes collide. Running out of memory is outside them all. Most are proved for maps of
Int and of Text, and none for other values. Those in proved.stet are proved only for Text, and those
about `each` and `is_pinned` only for Int. A table's size here is the package's own figure.

**Answers**
- `get` and `peek` give the answer of the nearest layer that mentions the key, and name that layer.
  They say `missing` only if no layer on the chain mentions it. `each` gathers just the keys that aren't
  missing, with those answers.
- `set`, `hide` and `inherit` change what one layer says of one key, and return the value that it had.
  No other call but a closing changes what a layer says, so making or dropping a merged table changes
  no answer.
- After a `set`, the next lookup sees the value in every office that inherits the key from there,
  and every other answer is as it was.
- A hidden key stays hidden below the layer that hid it, even if that layer is moved. That can end only
  if it or a layer on the way down changes the key or is closed, or if one on the way down is moved.

**Moving and closing**
- Every open layer has one chain, which ends at the root. Its answers depend only on that chain and
  its entries, so they're those of a map built afresh.
- A move, a preview or a closing is refused just when one of the three reasons applies, and gives the
  first. It then changes nothing, and nor does a move under the present parent.
- A move changes one layer's parent, and no layer's entries. A closing puts the office's children
  under its parent. It discards the office's entries, or hands them down so that every remaining
  office sees the same values and hidden keys as before.
- An office that isn't within the one moved or closed keeps all its answers, and its merged table.
  Every open layer keeps its count of lookups.
- A preview lists just the keys whose supplier would change, or that would become or stop being
  missing. The move then gives those the answers that were listed, and changes no other for the office.
- A closed layer stays closed, and has no merged table. No new layer gets its handle, and a lookup,
  `pin`, `unpin` or `is_pinned` never returns for it.

**Memory**
- The merged tables never total more than the allowance, `merged_bytes` is that total, and only
  `set_allowance` changes the allowance.
- A table is built for just as many keys as its layer has differences from the root, or for one if
  it has none. A key is kept just as long as some layer mentions it.

**Who gets a table**
- Pinned offices rank above the rest. Within each group, the one with more recent lookups ranks higher,
  except that one with a table gives way to one without only for over a quarter more.
- Whenever the allowance is shared out, every pinned office gets a table, unless it doesn't fit beside
  the other pinned offices' tables. It's never left out just because one of those is larger than a
  new one would be.
- An office is refused a table only if it doesn't fit beside those already chosen, or if it isn't
  pinned and an automatic rebalance has no time to build it. None loses a table that would still fit
  in what's left.
- After `rebalance`, `set_allowance` or pinning an office, every open office that had recent lookups
  has a table, unless what's left of the allowance is too little for one.
- Every automatic rebalance gives a table to at least one office that had recent lookups but no pin or
  table, unless what's left of the allowance is too little for any of them.
- Only `pin` pins an office, and only `unpin` or closing it ends the pin. `pin` and `unpin` change no
  other office's pin, and no answer or count of lookups, old or recent. `unpin` changes no table, and
  pinning the root changes nothing.

**Work and panics**
- A lookup hashes its key's text once, however long the chain is. A merged layer skips its chain, and
  searches at most one table besides the root's. This leaves out any rebalance that `get` sets off.
- The layers' tables and the merged tables all use the hash that `new` made from the seed in `Options`.
- `peek` never allocates. On one of the map's open layers it never panics, and always ends.
- `rebalance` and `set_allowance` never panic, unless 2^32 keys all overflow one bucket of a table.
  Nor does `pin` on one of the map's open layers, or `get` and `count_lookups` until that layer passes
  2^59 lookups.

## What's only tested
- **The busiest offices get the tables.** That takes counting and fading the lookups, the rule for
  tallies, serving each group in order of rank, and taking the room from a quieter office.
- The map rebalances by itself at the right times, and catches up with the traffic. Pinned offices'
  tables don't count toward the few that it builds.
- A table's size is 48 bytes for every four keys, and it really takes that much.
- The other calls, such as `each`, `set`, `move` and the closings, return without a panic. Their
  indexes and arithmetic are checked at run time, and no call but `peek` is proved to end.
- The calls other than lookups and those for pins panic on a closed layer, unless they refuse it, and
  its memory is freed or used again.
- `each` visits all that it gathers. It and a preview give each key just once, in an order that tells
  nothing of the hashes.
- An answer's `value()`, a layer's name and the list that `children` gives are right.
- The hash spreads keys evenly, another seed scatters keys that were chosen to collide, and a table's
  filter turns most other keys away. These affect only speed.

## Changing the package
| To see | Read |
|-|-|
| The main calls, and the terms of their claims | layered.stet, meaning.stet and proved.stet |
| The tree, and how it changes | layers.stet, passing_down.stet, reorganising.stet and resettling.stet |
| How lookups are counted, tallied and faded | counting.stet |
| When the allowance is shared out | rebalancing.stet, pinning.stet and schedule.stet |
| Who gets a table | planning.stet, which uses ranking.stet and sharing.stet |
| How a table is built, and how it's stored | building.stet and merged_tables.stet |

Run `stet prove --thorough`, and then `stet test --thorough --scripts`. In tests/, the examples share
the fixture in offices.tests, and trial.tests compares the map with the plain model in model.tests
under random calls. The scripts in test/ run 2 million keys, 100,000 offices and chains of 200,000
layers, try the package from a user's project, and run this page's examples.
