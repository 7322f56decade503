import random

fn KeyIndex.has(self, hash: u64, id: Id) -> Bool { @find(hash, other => other == id) == id }

// Masking the hashes makes them share a bucket, a slot under every multiplier, or both.
const masks: [u64; 4] = [0xffff_ffff_ffff_ffff, 0xffff_ffff, 0xffff_ffff_0000_0000, 0]

test "it agrees with a list as it grows and empties, even if the hashes collide" (seed: u32) {
  mask = masks[each(0..4)]
  var rng = random.new(seed), index = KeyIndex.new(), model = List<Id>()
  hashes = List.filled_by(120, _ => rng.next() & mask)
  for step in 0..hashes.size {
    if model.is_empty() or rng.chance(if step < 60 { 0.85 } else { 0.15 }) {
      index.insert(Id(step), id => hashes[id])
      model.push(Id(step))
    } else {
      removed = model.swap_remove(rng.below(model.size))
      index.remove(removed, id => hashes[id])
      expect not index.has(hashes[removed], removed)
    }

    expect index.size == model.size
    for id in model {
      expect index.has(hashes[id], id)
      expect index.candidate(hashes[id]) == id or index.may_have_spilled(hashes[id])
    }
  }

  for removed in model { index.remove(removed, id => hashes[id]) }
  expect index.spill.size == 0 and index.buckets.size == 1
  expect index.buckets[0].used == 0 and index.buckets[0].spilled == 0
}

test "few ids spill, even when it's full" {
  var rng = random.new(1), index = KeyIndex.new()
  hashes = List.filled_by(4096, _ => rng.next())
  for step in 0..hashes.size { index.insert(Id(step), id => hashes[id]) }
  expect index.buckets.size == 1024 and index.spill.size < hashes.size / 25
}
