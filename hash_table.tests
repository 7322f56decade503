import bytes
import random

fn HashTable.sorted_ids(self) -> List<Id> { @ids().list().sorted() }

test "a table with no buckets finds nothing, and has no room" {
  empty = HashTable.new(0)
  expect empty.bytes() == 0 and empty.is_full() and not empty.has(7, 0)
}

test "a table has room for the count that it was made for" {
  count = each(1..30)
  var ids = HashTable.new(count)
  for id in 0..count { ids.insert(0, Id(id)) }
  expect ids.size == count
}

test "a bucket takes as much memory as the table reports" {
  small = try bytes.memory_size(HashTable.new(4096))
  large = try bytes.memory_size(HashTable.new(8192))
  expect large - small == bytes_for(8192) - bytes_for(4096)
}

// Masking the hashes makes them share a tag, a bucket, or both.
const masks: [u64; 4] = [0xffff_ffff_ffff_ffff, 0xffff_ffff_ffff_ff00, 0xff, 0]

test "it agrees with a Map, even if the hashes collide" (seed: u32) {
  mask = masks[each(0..4)]
  var rng = random.new(seed), ids = HashTable.new(16), model = Map<Id, u64>()
  for step in 0..150 {
    new_id = Id(step)
    if model.is_empty() or (not ids.is_full() and rng.chance(0.7)) {
      // Flipping the bits crowds the last bucket, so that searches wrap around.
      hash = ~(rng.next() & mask)
      ids.insert(hash, new_id)
      model[new_id] = hash
    } else {
      id = model.key_at(rng.below(model.size))
      hash = try model.swap_remove(id)
      if rng.chance(0.3) {
        ids.replace(hash, id, new_id)
        model[new_id] = hash
      } else {
        ids.remove(hash, id)
      }

      expect not ids.has(hash, id)
    }

    expect ids.size == model.size and model.all((id, hash) => ids.has(hash, id))
  }

  expect ids.sorted_ids() == model.keys().sorted()

  for id, hash in model { ids.remove(hash, id) }
  expect ids.buckets.all(bucket => bucket.tags == 0 and bucket.overflow == 0)
}

test "a search ends even if every bucket has overflowed" {
  var ids = HashTable.new(8)
  for id in 0..8 { ids.insert(0, Id(id)) }
  for id in 0..7 { ids.remove(0, Id(id)) }
  for id in 8..15 { ids.insert(u64.max_value(), Id(id)) }
  expect ids.buckets.all(bucket => bucket.overflow > 0)
  expect ids.has(0, 7) and ids.has(u64.max_value(), 14) and not ids.has(0, 99)
}
