# layered

A map of settings for a tree of offices. Each layer stores only its differences from the one above,
in one flat hash table, and a lookup hashes its key once for the whole chain. The map counts lookups,
and spends a memory allowance on merged tables for the busiest layers, which then skip their
chain. Every answer names the layer that supplied it. Offices can be moved, closed and renamed while
the map is in use, and pinned so that they're merged before their traffic comes.

Add it to a Stet project with `stet add PATH/TO/THIS/FOLDER tourism/layered`, and then:

```stet
import tourism/layered { LayeredMap }

fn main() {
  // The values can be of any type. The allowance is in bytes.
  var settings = LayeredMap<Text>.new("Board", allowance: 500_000)
  board = settings.root()
  canada = settings.add_layer(board, "Canada")
  quebec = settings.add_layer(canada, "Quebec")

  settings.set(board, "greeting", "Welcome")
  settings.set(board, "freephone", "0800 555 010")
  settings.set(quebec, "greeting", "Bienvenue")
  settings.hide(canada, "freephone")

  // This prints "Bienvenue, from Quebec", "hidden by Canada" and "not set".
  for key in ["greeting", "freephone", "fax"] {
    match settings.get(quebec, key) {
      :found(value, layer) => Console.print("{value}, from {settings.name(layer)}")
      :hidden(layer) => Console.print("hidden by {settings.name(layer)}")
      :missing => Console.print("not set")
    }
  }
}
```

demo/main.stet is a longer example. Build and run it with
`stet build demo/main.stet -o tmp/demo && tmp/demo`.

| Call | What it does |
|-|-|
| `root()`, `add_layer(parent, name)` | Return a `Layer`. Use it only with the map that it came from. |
| `name(layer)`, `parent(layer)`, `is_open(layer)` | Describe a layer. |
| `children(layer)` | Lists a layer's children, in the order in which they came under it. |
| `rename(layer, name)` | Renames any open layer, and the root too. |
| `move(office, parent)` | Moves an office, with everything below it, under another layer. |
| `preview_move(office, parent)` | Lists the keys whose supplier that would change for the office, with the answers before and after. |
| `close_discarding(office)` | Closes an office, and puts its children under its parent. Its entries are lost. |
| `close_handing_down(office)` | The same, but each child gets a copy of the entries that it inherited from the office. |
| `set(layer, key, value)` | Gives a key a value, here and in the layers that inherit it. |
| `hide(layer, key)` | Hides a key, here and below, until a layer sets it again. |
| `inherit(layer, key)` | Undoes this layer's `set` or `hide`. |
| `get(layer, key)` | Counts a lookup, and answers with a copy of the value. An answer also has `value()` and `supplier()`. |
| `peek(layer, key)` | Gives the same answer, but borrows the value, counts nothing, and only reads the map. |
| `count_lookups(layer, count)` | Counts lookups that were made by `peek`. Together they never copy a value. |
| `each(layer, visit)` | Visits every key that the layer sees or that's hidden from it, with its answer. |
| `rebalance()`, `set_allowance(bytes)` | Share out the allowance now. |
| `pin(office)` | Puts an office ahead of all that aren't pinned, and shares out the allowance now. |
| `unpin(office)`, `is_pinned(layer)` | Undo that, and ask about it. |
| `lookups(layer)`, `is_merged(layer)`, `merged_bytes()`, `allowance()` | Report how the map is doing. |

If someone hostile can choose the keys, pass `Options { seed }` to `new`, with a secret random seed.

## Reorganising
```stet
import tourism/layered { LayeredMap }

fn main() {
  var settings = LayeredMap<Text>.new("Board", allowance: 500_000)
  americas = settings.add_layer(settings.root(), "Americas")
  canada = settings.add_layer(americas, "Canada")
  quebec = settings.add_layer(canada, "Quebec")
  europe = settings.add_layer(settings.root(), "Europe")
  settings.set(americas, "phone", "200")
  settings.set(europe, "phone", "300")
  settings.set(canada, "currency", "CAD")

  // This prints "phone: 200, then 300".
  for change in settings.preview_move(canada, europe) {
    (before, after) = (change.before.value() else "none", change.after.value() else "none")
    Console.print("{change.key}: {before}, then {after}")
  }

  settings.move(canada, europe)
  settings.rename(europe, "Atlantic")

  // Quebec is now below that region, so this prints "it can't go under itself".
  settings.move(europe, quebec) catch refusal {
    match refusal {
      :closed => Console.print("one of them is closed")
      :root => Console.print("the root can't be moved")
      :cycle => Console.print("it can't go under itself")
    }
  }

  // Quebec keeps Canada's currency as its own, so this prints "CAD, from Quebec, in Atlantic".
  settings.close_handing_down(canada)
  if settings.get(quebec, "currency") is :found(value, layer)
      and settings.parent(quebec) is some(region) {
    Console.print("{value}, from {settings.name(layer)}, in {settings.name(region)}")
  }
}
```

- A move, a preview or a closing that can't be done fails with a `Refusal`, and changes nothing. It's
  the first that applies of `:closed`, `:root` and `:cycle`.
- Any other call panics on a closed layer, apart from `is_open`. Its handle never comes to mean
  another layer.
- Moved offices keep their handles, names, entries, pins and counts of lookups. A closed office's
  lookups pass to nobody, and its children join the end of its parent's list.
- The offices within the one that's moved or closed lose their merged tables until a rebalance. All
  the others keep theirs.
- A closed office leaves a record of about 180 bytes on a 64-bit machine, which `bytes.memory_size`
  counts as 224. Its name and tables are freed, and the room of its entries is used again.
- Of these calls, only `close_handing_down` needs values that can be copied.

## Merged tables
Every key is stored once, with the root's value beside it. So a merged table holds only its layer's
differences from the root: the keys that are set or hidden anywhere else on its chain. It takes 48
bytes for every four of those, including a filter that turns most other keys away. It shares its
values with the layers, and is updated as they change.

A rebalance goes through the pinned layers and then the rest, each from the busiest down, and chooses
each one whose table still fits. The map does that by itself every 20,000 counted lookups, or less
often if it's large, and builds a few tables each time. The tables that it has no time to replace stay
in use. After a `rebalance()` of your own, the next comes after that usual wait, however much yours
built. To keep the pause out of your lookups, pass `Options { rebalance_every: none }` to `new`, and
call `rebalance()` when it suits you.

## How much memory to budget
The allowance counts just the tables' own bytes. It leaves out the shared keys and values, the
allocator's rounding, and the room of dropped tables, which can't always be used for tables of another
size. So budget for more, on top of what the map takes with no allowance:

| When | Budget | A 10 MB allowance grew the process by |
|-|-:|-:|
| The same offices stay busy, or their tables are all of one size | 1.6 times the allowance | 10 to 14 MB |
| The traffic shifts between tables of different sizes | 3 times | up to 28 MB |
| It shifts between many sizes, and a few offices of each size stay busy | 6 times | up to 57 MB |

These are peaks that were measured with bench/memory.stet, and not limits. Small tables cost the most,
and more sizes can cost more, so measure your own traffic if memory is tight. `merged_bytes` stays
within the allowance throughout.

## Recent lookups and tallies
The busiest offices are those with the most recent lookups. A rebalance *fades* the lookups so far, by
halving their weight, so that an office that goes quiet gives way.

A *tally* is a call of `count_lookups` for more than one lookup. **An automatic rebalance that comes
among tallies fades nothing until some office has had two since the last fading.** So you can read
with `peek`, and pass on each office's tally in turn. However large the tallies are, they fade at most
once in a round. An automatic rebalance with no tally since the one before always fades, and so does
`rebalance()`.

The rule has limits, since the map only guesses where a round ends:
- A fading can fall partway through a round, so one tally may weigh twice as much as another of the
  same size. Under steady rounds, in any fixed order, an office that's three times as busy as another
  comes to rank above it. Of two that are closer than that, the quieter may get the table.
- An office's second tally looks like a new round. If you split its count over several calls, the
  offices that are counted last are favored, so add it up first.
- A real shift that comes as one tally for each office looks like one round, so the earlier tallies
  keep their full weight.

To have every round weighed exactly, pass `Options { rebalance_every: none }` to `new`, and call
`rebalance()` after each.

## Pinning
```stet
import tourism/layered { LayeredMap }

fn main() {
  // This allowance has room for just one table, which France earns.
  var settings = LayeredMap<Text>.new("Board", allowance: 48)
  france = settings.add_layer(settings.root(), "France")
  japan = settings.add_layer(settings.root(), "Japan")
  settings.count_lookups(france, 1000)
  settings.rebalance()

  // Nobody has read Japan yet, but this prints "pinned: true, merged: true".
  settings.pin(japan)
  Console.print("pinned: {settings.is_pinned(japan)}, merged: {settings.is_merged(japan)}")

  // After the campaign, the room goes back to the busiest. This prints "France is merged: true".
  settings.unpin(japan)
  settings.rebalance()
  Console.print("France is merged: {settings.is_merged(france)}")
}
```

- Each `pin` shares the tables out again, and fades no lookups. One `unpin` undoes any number of them,
  and drops no table by itself.
- A pin never stretches the allowance. If the pinned offices don't all fit, they compete among
  themselves by their recent lookups, and those left out are pinned but not merged. **So a new pin can
  take an earlier pin's table.** `pin` doesn't fail, so afterwards ask `is_merged` of every pinned
  office that matters, and not just the new one.
- A pinned office may still lose its table by outgrowing it, or when its chain changes. The very next
  rebalance builds another. An automatic one does that for all the pinned offices, so its pause grows
  with how many need a table. Theirs don't count toward the few that it builds for the others.
- A pin covers just one office, and none below it. It lasts through moving and renaming, and ends when
  the office closes. Pinning the root does nothing.

## Speed
These times are from a shared Xeon, where one run can take twice as long as another.

bench/day.stet serves a day of web pages for 600 offices, with 100 million lookups and 10,000 edits.
It takes 2 to 4 seconds and 5.9 MB in all, of which 0.5 MB is the merged tables of all 600.

The table is from bench/main.stet. The root has 2,000 keys, each layer changes 20, and the nth
busiest office gets 1/n as many lookups as the first.

| Nanoseconds for `peek` and `count_lookups` | A chain of Maps | No allowance | 1 MB | 16 MB |
|-|-:|-:|-:|-:|
| 809 layers, 4 deep, 8 offices read | 48 | 45 | 20 | 20 |
| 809 layers, 4 deep, 600 offices read | 52 | 48 | 23 | 24 |
| 1,023 layers, 10 deep, 8 offices read | 92 | 87 | 23 | 23 |
| 1,023 layers, 10 deep, 512 offices read | 100 | 86 | 32 | 29 |

- `get` adds about 35 ns to copy a Text that you keep. If you only read it, the compiler can skip
  the copy.
- Keys of up to 48 bytes are the fastest. A key takes about 100 bytes if the values are Text, and a
  longer one takes its own size as well.
- Changing an existing entry takes under 100 ns, and loading a key that's new to the map about 250.
- Adding or removing an entry below the root searches the chain above it, and visits every layer that
  inherits it. A change to the root visits none.
- `each` reads the chain once, and gathers all the keys before its first visit.
- Moving or closing an office visits the layers and entries within it, and its list of siblings. It
  goes up the new chain once, and never reads the root's keys. A small office takes about 0.02 ms
  among 100,000 siblings. Under a chain that's 100,000 deep, it takes 0.3 ms, or about 1 ms if each
  of those layers has an entry. Moving the top of a chain of 200,000 layers takes under 0.1 s.
- Those times are averages. Closing a small office averages well under a millisecond, but a rare one
  takes longer. Among 100,000 closings, one took 13 ms, or 28 ms with twice as many keys.
- A preview reads both chains, apart from the root, and visits the layers within the office.
- Each `pin` ranks all the layers, as a rebalance does. Apart from building tables, it takes up to
  0.02 ms among 600 offices, and 0.5 to 4 ms among 100,000.
- Tables that are built together share the reading of a long chain. Merging all 200,000 offices of one
  takes about 0.1 s if their tables are small. Until then, a lookup may still walk its whole chain.

## What's proved
These hold for every call that returns, whatever the keys, the tree, the seed and the allowance are,
and however the map has been reorganised. Most are proved for maps of Int and of Text, and none for
other values. Those in proved.stet are proved only for Text, and those about `each` and `is_pinned`
only for Int. meaning.stet defines the terms that the claims use.

**Answers**
- `get` and `peek` give the answer of the nearest layer that mentions the key, and name that layer.
  They say `missing` only if no layer on the chain mentions it.
- `set`, `hide` and `inherit` change what one layer says of one key, and return the value that it had.
  No other call but a closing changes what a layer says, so making or dropping a merged table changes
  no answer.
- After a `set`, the next lookup sees the value in every office that inherits the key from there,
  and every other answer is as it was.
- `each` gathers just the keys that aren't missing, with the answers that lookups would give. That it
  then visits them all is only tested.
- A hidden key stays hidden below the layer that hid it, even if that layer is moved. That can end only
  if it or a layer on the way down changes the key or is closed, or if one on the way down is moved.

**Reorganising**
- Every open layer has one chain, which ends at the root. Its answers depend only on that chain and
  its entries, so they're those of a map built afresh.
- A move, a preview or a closing is refused just when one of the three reasons applies, and gives the
  first. It then changes nothing, and nor does a move under the present parent.
- A move changes one layer's parent, and no layer's entries. A closing puts the office's children
  under its parent. It discards the office's entries, or copies each to the children that inherited it.
- An office that isn't within the one moved or closed keeps all its answers, and its merged table.
  Every open layer keeps its count of lookups, and a closed one has no merged table.
- After a handing down, every remaining office sees the same values and hidden keys as before.
- A preview lists just the keys whose supplier would change, or that would become or stop being
  missing. The move then gives those the answers that were listed, and changes no other for the
  office.
- A closed layer stays closed, no new layer gets its handle, and a lookup in it never returns.

The proof goes all the way down, through the index of keys, the quick comparisons, the hash tables,
the filters and the merged tables, and holds whichever hashes collide. It also shows that a
key is kept just as long as some layer mentions it.

**Memory**
- The merged tables never total more than the allowance, `merged_bytes` is that total, and only
  `set_allowance` changes the allowance.
- A table is built for just as many keys as its layer has differences from the root, or for one if
  it has none.

Here and below, a table's size is the package's own figure. That it's 48 bytes for every four keys, and
that the table really takes that much, is only tested. The allocator's overhead isn't counted.

**Who gets a table**
- Pinned offices rank above the rest. Within each group, the one with more recent lookups ranks higher,
  except that one with a table gives way to one without only for over a quarter more.
- An office is refused a table only if it doesn't fit beside those already chosen, or if it isn't
  pinned and an automatic rebalance has no time to build it.
- After `rebalance`, `set_allowance` or pinning an office, every open office that had recent lookups
  has a table, unless what's left of the allowance is too little for one.
- Every automatic rebalance gives a table to at least one office that had recent lookups but no pin or
  table, unless what's left of the allowance is too little for any of them. That it will also take the
  room from a quieter office is only tested.
- No rebalance, automatic or not, leaves an office without a table if the one that it had would
  still fit in what's left.

It isn't proved that the busiest offices get the tables. Counting and fading the lookups is only
tested, and so is serving each group in order of rank.

**Pinning**
- After pinning an office, `set_allowance` or any rebalance, automatic or not, every pinned office has
  a table, unless it doesn't fit beside the other pinned offices' tables. It's never left out just
  because one of those is larger than a new one would be.
- `pin` and `unpin` change just that office's pin, and no answer or count of lookups, old or recent.
  `unpin` changes no table, and pinning the root changes nothing.
- Only `pin` pins an office, and only `unpin` or closing it ends the pin. The root is never pinned.
- `pin`, `unpin` and `is_pinned` never return for a closed layer.

**Work**
- A lookup hashes its key's text once, however long the chain is. A merged layer skips its chain, and
  searches at most one table besides the root's. This leaves out any rebalance that `get` sets off.
- `peek` never allocates.
- The layers' tables and the merged tables all use the hash that `new` made from the seed in `Options`.
  That another seed gives other hashes is only tested.

**Panics**
- `peek` on one of the map's open layers never panics, and always ends.
- `rebalance` and `set_allowance` never panic, unless 2^32 keys all overflow one bucket of a table.
  Nor does `pin` on one of the map's open layers, or `get` and `count_lookups` until that layer passes
  2^59 lookups.

Running out of memory is outside all of these.

## What's only tested
- That the other calls, such as `each`, `set`, `move` and the closings, return without a panic. Their
  indexes and arithmetic are checked at run time. Only `peek` is proved to end.
- That the calls other than lookups and those for pins panic on a closed layer, and that its memory is
  freed or used again.
- That a map with no pins shares out its tables exactly as it did before there were pins, if its
  lookups are counted one at a time and it's left to rebalance by itself. NOTES.md has one exception.
- That steady tallies give the tables to the clearly busiest offices, and that pinned offices' tables
  don't count toward the few that an automatic rebalance builds.
- That `each` and a preview give every key on their lists just once, in an order that tells nothing of
  the hashes.
- An answer's `value()`, a layer's name, the list that `children` gives, the counting and fading of
  lookups, when the map rebalances by itself, and that it then catches up with the traffic.
- That the hash spreads keys evenly, that another seed scatters keys that were chosen to collide, and
  that a filter turns most other keys away. These affect only speed. The hash isn't cryptographic.

The tests also compare the map with a plain model, with random changes, lookups, allowances, pins,
moves and closings, and with numbers, text and optionals. test/large.stet runs 2 million keys, 100,000
offices and a chain of 200,000 layers, and reorganises and pins in such maps within a time limit.
test/deep_trees.stet builds 200,000 tables at once in such chains, within that limit too.
test/day.sh checks that the day of pages has the same checksum as it had before the package was tuned.
test/caller.sh checks that a user's project isn't warned of unproved guards, and that its release
doesn't have to repeat the proofs.

A `Layer` from another map panics if it's out of range, and otherwise names whichever layer has its
position.
