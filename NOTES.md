# Notes

## Open questions about the spec
- **Does a hidden key's answer name a layer?** The spec says that each answer includes the layer that
  supplied it, so here it names the layer that hid the key.
- **What counts toward the allowance?** Here it's the bytes of the merged tables' buckets. A merged
  table shares its keys and values with the layers, so those aren't counted.
- **Can an office be removed, or moved under another?** The spec doesn't say, so it can't.

## Rules that must always hold
1. An office gets its answer from the nearest layer that mentions the key, and is told which one.
2. A hidden key stays hidden in every layer below, until one of them sets it again.
3. A change reaches every office that inherits it by the next lookup, and reaches no other office.
4. Merged tables never take more memory than the allowance.
5. Making or dropping a merged table never changes an answer.
6. The allowance goes to the busiest offices first.
7. A lookup hashes its key once, however long the chain is.
