# Notes

## Open questions about the spec
- **Should a map with no pins also serve a waiting office in every automatic rebalance?** Rules 17 and
  20 clash when a rebalance spends all its time on shrinking busier offices' tables. Here rule 20 wins,
  so it builds one table more than it used to.

## Rules that must always hold
1. An office gets its answer from the nearest layer that mentions the key, and is told which one,
   even if that layer hid the key.
2. A hidden key stays hidden in every layer below, until one of them sets it again.
3. A change reaches every office that inherits it by the next lookup, and reaches no other office.
4. Merged tables never take more memory than the allowance, through any reorganisation. That counts
   their own bytes, without the keys and values that they share, or the allocator's rounding.
5. Making, keeping or dropping a merged table never changes an answer, through any reorganisation.
6. The allowance goes to the pinned offices first, and then to the rest. Within each group, it goes to
   the busiest first.
7. A lookup hashes its key once, however long the chain is.
8. A merged layer answers without going through its chain. Its table needn't repeat the root's
   entries.
9. After any moves and closings, every open office has one chain that ends at the root, and answers
   exactly as it would in a map built afresh with that tree and those entries.
10. An office that isn't within the one moved or closed keeps all its answers, and its merged table.
11. A move keeps every handle, name, own entry, pin and count of lookups.
12. Closing an office and handing its entries down changes only the suppliers of the others' answers.
13. A closed office's handle never comes to mean another office. Moving, previewing and closing
    refuse it, and any other call but `is_open` panics.
14. A preview, a refused call and a move under the present parent change nothing and count nothing.
15. The order of a listing or a preview tells nothing of the hashes.
16. Pinning and unpinning change no answer and no count of lookups, and fade none.
17. A map in which nothing is ever pinned shares out its tables exactly as it did before there were
    pins, apart from when tallies fade, the wait after a call of `rebalance`, and rule 20.
18. Whenever the tables are shared out, even by an automatic rebalance, every pinned office gets one,
    unless it doesn't fit beside the other pinned offices' tables.
19. A pin covers one office, and lasts until that is unpinned or closed. The root is never pinned.
20. If offices that aren't pinned are waiting for tables that fit, every automatic rebalance builds at
    least one of those.

## Other rules
- Keys are compared byte for byte, and may be empty. A layer's name is a label, and needn't be unique.
- A key can be hidden before any layer above has it, and a later `set` above doesn't reveal it.
- An override stays in force even if it equals the value that it overrides.
- `set`, `hide` and `inherit` return the value that the layer itself had, and never an inherited one.
- A lookup counts only for the layer that was asked, even if the key is hidden or missing.
- "Busiest" goes by recent lookups: each rebalance halves the weight of those before it, apart from an
  automatic one during a round of tallies, as README.md explains. `set_allowance` and `pin` don't, and
  nor do they put off the next automatic rebalance.
- Within its group, a merged layer keeps its place until another has over a quarter more recent
  lookups. An idle one keeps its table until the room is wanted, even once it's unpinned.
- A layer with no differences from the root can still be merged, and takes the smallest table.
- The root is never merged, since it already answers from one table. Nor is a layer that nobody reads,
  unless it's pinned.
- A merged table has room for a quarter more keys. If it outgrows that it's dropped, and its layer
  answers from the chain until a rebalance builds another.
- A merged table that's over a quarter larger than it needs to be is rebuilt by a rebalance. So is one
  that no longer fits, if a new one would. If the pinned offices don't all fit otherwise, so is any of
  theirs that's larger than it needs to be.
- An automatic rebalance builds only a few tables, besides all those that pinned offices need. The
  layers that have to wait take no room, so a quieter one keeps its table meanwhile. `pin` leaves none
  waiting.
- The first automatic rebalance comes after the interval. Each later wait is the interval, or 64
  lookups for each layer if that's more. It's longer only after an automatic rebalance that built a
  lot, whether for pinned offices or others, and never after a call of `rebalance`.
- A handle that's out of range panics in every call, even `is_open` and those that refuse a closed
  one.
- A preview covers just the office that would move, and not those below it. It lists a key whose
  supplier would change even if the value is equal.
- A move or a closing drops the merged tables of all the offices whose chain changes. They keep their
  recent lookups, so the next rebalance can build new ones.
- The room of a removed key or entry is used again by the next, but isn't given back.
- A map holds at most 2^32 each of layers, keys and entries below the root, and panics beyond that.
  Closed layers count toward that, and toward the wait between automatic rebalances.
- A layer counts at most 2^59 lookups, and counting more panics.
