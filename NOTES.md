# Notes

## Rules that must always hold
1. An office gets its answer from the nearest layer that mentions the key, and is told which one,
   even if that layer hid the key. So a hidden key stays hidden below, until a layer sets it again.
2. A change reaches every office that inherits it by the next lookup, and reaches no other office.
3. Merged tables never take more memory than the allowance, through any reorganisation. That counts
   their own bytes, without the keys and values that they share, or the allocator's rounding.
4. Making, keeping or dropping a merged table never changes an answer, through any reorganisation.
5. The allowance goes to the pinned offices first, and then to the rest, with the busiest first in each
   group. Whenever it's shared out, even by an automatic rebalance, every pinned office gets a table,
   unless that doesn't fit beside the other pinned offices' tables.
6. If offices that aren't pinned are waiting for tables that fit, every automatic rebalance builds at
   least one of those, whether or not the map has pins.
7. A pin covers one office, and lasts until that is unpinned or closed. The root is never pinned.
8. Pinning and unpinning change no answer and no count of lookups, and fade none.
9. A lookup hashes its key once, however long the chain is.
10. A merged layer answers without going through its chain. Its table needn't repeat the root's
    entries.
11. After any moves and closings, every open office has one chain that ends at the root, and answers
    exactly as it would in a map built afresh with that tree and those entries.
12. An office that isn't within the one moved or closed keeps all its answers, and its merged table.
13. A move keeps every handle, name, own entry, pin and count of lookups, old or recent.
14. Closing an office and handing its entries down changes only the suppliers of the others' answers.
15. A closed office's handle never comes to mean another office. Moving, previewing and closing
    refuse it, and any other call but `is_open` panics.
16. A preview, a refused call and a move under the present parent change nothing and count nothing.
17. The order of a listing or a preview tells nothing of the hashes.

## Other rules
- Keys are compared byte for byte, and may be empty. A layer's name is a label, and needn't be unique.
- A key can be hidden before any layer above has it, and a later `set` above doesn't reveal it.
- An override stays in force even if it equals the value that it overrides.
- `set`, `hide` and `inherit` return the value that the layer itself had, and never an inherited one.
- A lookup counts only for the layer that was asked, even if the key is hidden or missing.
- `set_allowance` fades no lookups. Neither it nor `pin` puts off the next automatic rebalance.
- An idle layer keeps its table until the room is wanted, even once it's unpinned.
- The root is never merged, since it already answers from one table. Nor is a layer that nobody reads,
  unless it's pinned.
- A merged table has room for a quarter more keys. If it outgrows that it's dropped, and its layer
  answers from the chain until a rebalance builds another.
- A merged table that's over a quarter larger than it needs to be is rebuilt by a rebalance. So is one
  that no longer fits, if a new one would. If the pinned offices don't all fit otherwise, so is any of
  theirs that's larger than it needs to be.
- The layers that an automatic rebalance leaves waiting take no room, so a quieter one keeps its table
  meanwhile.
- The first automatic rebalance comes after the interval. Each later wait is the interval, or 64
  lookups for each layer if that's more. It's longer only after an automatic rebalance that built a
  lot, whether for pinned offices or others.
- A handle that's out of range panics in every call, even `is_open` and those that refuse a closed
  one.
- A preview covers just the office that would move, and not those below it. It lists a key whose
  supplier would change even if the value is equal.
- The room of a removed key or entry is used again by the next, but isn't given back.
- A map holds at most 2^32 each of layers, keys and entries below the root, and panics beyond that.
  Closed layers count toward that, and toward the wait between automatic rebalances.
- A layer counts at most 2^59 lookups, and counting more panics.
