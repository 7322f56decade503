# Reviews

## 2027-01-07, at d8c5085
One bug, in who gets the allowance. I found no wrong answer, lost entry or unexpected panic.

### Bug: with lookups counted in batches, the tables go to those counted last, not the busiest
**Input.** With the default options and room for one table, count each round's lookups office by
office, as a caller of `peek` would:

```stet
var map = LayeredMap<Text>.new("Board", allowance: 48)
france = map.add_layer(map.root(), "France")
japan = map.add_layer(map.root(), "Japan")
canada = map.add_layer(map.root(), "Canada")
for _ in 0..100 {
  map.count_lookups(france, 60_000)
  map.count_lookups(japan, 20_000)
  map.count_lookups(canada, 20_000)
}
```

**Right answer.** France is merged. It has three times the lookups of either other office in every
round, including the latest. SPEC.md and rule 6 of NOTES.md give the allowance to the busiest, and
README.md offers `count_lookups(layer, count)` with no warning about a batch's size or order.

**What it did.** Canada is merged after all 100 rounds, and France after none. Calling `rebalance()`
after a round doesn't help. With the three calls in the opposite order, France is merged after all 100.

**At the board's size.** Take 600 offices with 44 differences each, and room for 60 tables (31,680
bytes). Make 20 million random lookups, of which the nth office gets 1/n as many as the first. Tally
the `peek`s, and pass each office's tally to `count_lookups`, from the first office to the last. The
traffic is the same in every row, and never shifts.

| How the lookups are counted | Of the 60 busiest, merged at the end | Lookups in a merged office |
|-|-:|-:|
| By `get` | 60 | 67% |
| After every 100,000 `peek`s | 60 | 67% |
| After every 250,000 | 58 | 66% |
| After every 500,000 | **0** | **4%** |
| After every 1,000,000 | **0** | **2%** |
| The same, with `rebalance_every: none` and a `rebalance()` each time | 60 | 64% |

NOTES.md says that each rebalance halves the weight of earlier lookups. But these lookups are all of
the same age, and an owner wouldn't want the whole allowance spent on offices between the 319th and
the 517th busiest, as it is in the fifth row.

### For the owner to decide
README.md or NOTES.md names each of these gaps. I tried them, and they could hurt a user.
- **Should `pin` say when the pins don't all fit?** With 48 bytes, pin Japan, and then France, which
  has one lookup. Japan silently loses its table. So asking `is_merged` of the office that was just
  pinned, as NOTES.md advises, isn't enough.
- **Should loading a campaign's wording cost a pinned office its table?** Pin an empty office, and set
  six keys. It's unmerged for the next 20,000 counted lookups, as the ticket allows. If 100,000 offices
  have come and gone, that's 6.4 million lookups, though only one office is open.
- **May pinned offices keep the others waiting indefinitely?** Move a pinned office with 1,300 keys
  after every 25,000 lookups. An office with all 2.5 million lookups never got its 48-byte table, out
  of a 4 MB allowance, until the moves stopped.
- **Is a way to load or pin in bulk wanted?** Setting 100,000 new keys in a region takes 87 s if its
  100,000 offices were added first, and 0.06 s if they're added afterwards. Pinning 10,000 offices takes
  0.3 s, and 100,000 take 31 s, though one sharing out builds all their tables in 6 ms.

A handle from another map silently closed the wrong office, but the owner has already settled that as
the caller's mistake.

### What else I tried
- 1.2 million random calls from a separate project, against a model in Python. After each, it compared
  the result, the names, children, pins and counts, which layers were merged, and their bytes. That
  covered ties, crowded pins, refusals, allowances from 0 to 2^56, intervals from 0, and counts up to
  2^32 - 1. Keys were empty, had NULs or accents, or were around 8, 16, 48 and 255 bytes long. All agreed.
- Keeping `get`'s answer through a change or a closing, editing a copy of a map, a map as another's
  value, and values that are none. All were right, and README.md's three examples print what they say.
- Replacing a million keys twice over in a merged office, at seven key sizes (3 to 4 s each), overriding
  every nth key, and closing 100,000 siblings (0.15 s).
- Opening, pinning and closing 20,000 offices with long names, keys and values stayed under 14 MB.

## 2027-01-07, a second review, at e78b108
One more bug, of speed, which needs a very deep tree. I found no wrong answer, lost entry or unexpected
panic. The code hasn't changed since the review above, so its bug is still open, and matters more.

### Bug: one `pin` or `rebalance` takes 88 s once the offices of a long chain have been read
**Input.** The options are the defaults, and no layer has any entry.

```stet
var map = LayeredMap<Int>.new("Board", allowance: 16_000_000)
japan = map.add_layer(map.root(), "Japan")
var chain: List<Layer> = [map.root()]
for depth in 0..200_000 { chain.push(map.add_layer(chain[depth], "office")) }
for office in chain { _ = map.get(office, "phone") }
map.pin(japan)
```

**Right answer.** It returns within a second or so. Every table is empty, and Japan isn't even on the
chain. With the same offices side by side under the root, it takes 0.01 s. The ticket on reorganising
asks for chains of 200,000 layers, and README.md says that its tests pin in such maps within a time limit.

**What it did.** That one `pin` took 88 s, and so did `rebalance()` in its place. It takes 2 ms with a
chain of 1,000, and 0.2 s with one of 10,000, so a tree of ordinary depth isn't affected.

### For the owner to decide
README.md or NOTES.md touches on each of these, but a user wouldn't expect what I measured.
- **How much memory should a user budget for?** README.md's figures, of 10% to 45% over `merged_bytes`,
  don't hold when the traffic shifts between tables of different sizes. Take six regions with 100, 200,
  400, 800, 1,200 and 2,000 keys, and offices with no entries. For each region in turn, count 1 to 10
  lookups at random for each of its offices and rebalance, five times over. Go round the regions three
  times. The table shows how much more the process took at its peak than with no allowance. It isn't a
  leak, since 300 rounds take about the same, and `merged_bytes` stayed within the allowance.

  | Offices | Allowance | The process grew by |
  |-|-:|-:|
  | 600 | 0.5 MB | 0.9 MB |
  | 6,000 | 1 MB | 2.5 MB |
  | 60,000 | 10 MB | **28 MB** |
  | 60,000, with all the regions at any one of those sizes | 10 MB | 10.2 to 10.6 MB |

- **Should calling `rebalance()` put off the automatic ones for millions of lookups?** Put 600 offices
  under a region with 2,000 keys, with room for 300 tables. Read the first 300 once each, call
  `rebalance()`, and then `get` only from the last office. It waits 9.6 million lookups for a table,
  while idle offices hold the whole allowance. With 500 keys it waits 2.4 million, but only 19,700 if
  `set_allowance` built the same tables, and 38,528 if `rebalance()` was called twice. A pinned office
  that loses its table waits in the same way. README.md says just "less often if it's large".
- **Does "under a millisecond" cover every closing, or the average?** Give the root 100,000 keys, and
  each of 100,000 offices five that no other layer has. Close the offices in order, discarding. They
  average under 0.003 ms, but the 93,786th took 12 to 15 ms in each of three runs. With ten keys each,
  the worst took 28 ms.

### What else I tried
- Values of types that the proofs leave out: floats, Bools, bytes, i128s, empty records, arrays of
  5,000 bytes, frozen text, a recursive variant, and a type that can't be copied. Each went through
  pinning, a preview, a listing and a closing.
- Names and values borrowed from the map that they're then given to, an `each` inside another, one that
  fails part way, and eight tasks setting and reading one shared map 1.6 million times. These and the
  values above were right in a plain build, a development build, a release and JavaScript.
- Setting, reading and removing 500,000 keys in each of 15 patterns, such as padded numbers, binary
  digits, UUIDs, URLs and Japanese, with four seeds. Each took under 2 s, and most under 0.5 s.
- A sudden change in which of 600 offices are busy, counted by `get`, with 40 to 2,000 keys in each
  region, in pages of 100 lookups, and while the regions were reloaded. The tables caught up within
  3 million lookups.
- Moving an office with 200,000 keys under a chain of 200,000 layers took 0.05 s. A million keys and a
  million closed offices each took the memory that README.md gives.
