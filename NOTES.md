# Notes

## Open questions about the spec
- **Does a hidden key's answer name a layer?** The spec says that each answer includes the layer that
  supplied it, so here it names the layer that hid the key.
- **What counts toward the allowance?** Here it's the bytes of the merged tables' buckets and
  filters. A merged table shares its keys and values with the layers, so those aren't counted.
  Nor is the allocator's rounding, so the process grows by more than the allowance: by about 45% more
  if every table is the smallest size, and up to 15% at the other sizes measured. Counting that would
  merge fewer offices, and tie the sizes to one allocator.
- **Should a `Layer` from another map always be refused?** Here it panics only if it's out of range,
  and otherwise silently means this map's layer at that position. To refuse it, `new` would need an
  id from the caller, or a source of random numbers.
- **Must a merged table repeat the root's entries to count as "flattened"?** Here it needn't. Finding
  the key also finds the root's value, and the one merged table then says whether anything overrides it.
- **Can an office be removed, or moved under another?** The spec doesn't say, so it can't.

## Rules that must always hold
1. An office gets its answer from the nearest layer that mentions the key, and is told which one.
2. A hidden key stays hidden in every layer below, until one of them sets it again.
3. A change reaches every office that inherits it by the next lookup, and reaches no other office.
4. Merged tables never take more memory than the allowance.
5. Making or dropping a merged table never changes an answer.
6. The allowance goes to the busiest offices first.
7. A lookup hashes its key once, however long the chain is.
8. A merged layer answers without going through its chain.

## Other rules
- Keys are compared byte for byte, and may be empty. A layer's name is a label, and needn't be unique.
- A key can be hidden before any layer above has it, and a later `set` above doesn't reveal it.
- An override stays in force even if it equals the value that it overrides.
- `set`, `hide` and `inherit` return the value that the layer itself had, and never an inherited one.
- A lookup counts only for the layer that was asked, even if the key is hidden or missing.
- "Busiest" goes by recent lookups: each rebalance halves the weight of those before it.
  `set_allowance` doesn't.
- A merged layer keeps its place until another has over a quarter more recent lookups. An idle one
  keeps its table until the room is wanted.
- A layer with no differences from the root can still be merged, and takes the smallest table.
- The root is never merged, since it already answers from one table. Nor is a layer that nobody reads.
- A merged table has room for a quarter more keys. If it outgrows that it's dropped, and its layer
  answers from the chain until a rebalance builds another.
- A merged table that's over a quarter larger than it needs to be is rebuilt by a rebalance. So is one
  that no longer fits, if a new one would.
- An automatic rebalance builds only a few tables. The layers that have to wait take no room, so a
  quieter one keeps its table meanwhile.
- The room of a removed key or entry is used again by the next, but isn't given back.
- A map holds at most 2^32 each of layers, keys and entries below the root, and panics beyond that.
- A layer counts at most 2^59 lookups, and counting more panics.
