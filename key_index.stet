// A hash table of ids in which nearly every search has just one candidate, and so needs no loop.
//
// A hash picks a bucket, and the bucket's multiplier then picks a slot. An insertion looks for a
// multiplier that gives each id in the bucket a slot to itself. The few ids for which it finds none
// spill into an ordinary HashTable.

part proofs/key_index

import ./hash_table { HashTable, Id }

const slot_bits = 3
const slots_per_bucket = 1 << slot_bits

// A full index has this many ids in an average bucket, and then doubles.
const max_load = 4

// This is nearly always enough for six ids in a bucket, and usually for seven.
const max_tries = 64

type Slot = Int where 0 <= it < slots_per_bucket

// Bit n of `used` says whether ids[n] is in use. `spilled` counts the bucket's ids that are in the
// spill.
type Bucket {
  multiplier: u16 = 0x9e37,
  used: u8 = 0,
  spilled: u32 = 0,
  ids: [Id; slots_per_bucket] = [0; slots_per_bucket],
  spilled_ids: ProofOnly<SpecSet<Id>> = proof_only(SpecSet()),
}

// The number of buckets is a power of two.
pub type KeyIndex {
  buckets: List<Bucket>,
  spill: HashTable,
  pub readonly size: Size,
  // The hash that each id was inserted with.
  pub readonly hashes: ProofOnly<SpecMap<Id, u64>> = proof_only(SpecMap()),
} where buckets.size > 0
  claim @is_sound()

pub fn KeyIndex.new(count: Size = 0) -> KeyIndex {
  claim every id: Id { not result.hashes.has(id) }

  buckets = List.filled(1 << (count / max_load).bit_width(), Bucket {})
  KeyIndex { buckets, spill: HashTable.new(0), size: 0 }
}

// Returns the id that has this hash, unless that has spilled. If there's none, the result is
// arbitrary: it may be another id, one that was removed, or 0.
pub inline fn KeyIndex.candidate(self, hash: u64) -> Id {
  claim every id: Id {
    @hashes.get(id) != hash or id == result or @may_have_spilled(hash)
  }

  bucket = @bucket(hash)
  prove every id: Id { not bucket.spilled_ids.has(id) or bucket.spilled > 0 }

  bucket.ids[slot_for(hash, bucket.multiplier)]
}

// Returns false if `candidate` is the only id that could have this hash.
pub inline fn KeyIndex.may_have_spilled(self, hash: u64) -> Bool { @bucket(hash).spilled > 0 }

// Returns an id that was inserted with this hash, and that `matches` accepts.
pub inline fn KeyIndex.find(self, hash: u64, matches: pure fn(Id) -> Bool) -> Id? {
  claim if result is some(id) { @hashes.has(id) and matches(id) }
  claim if result is none {
    every id: Id { @hashes.get(id) != hash or not matches(id) }
  }

  bucket = @bucket(hash)
  prove every id: Id { not bucket.spilled_ids.has(id) or bucket.spilled > 0 }

  slot = slot_for(hash, bucket.multiplier)
  if has_slot(bucket.used, slot) and matches(bucket.ids[slot]) { return bucket.ids[slot] }
  if bucket.spilled > 0 { @spill.find(hash, matches) } else { none }
}

internal fn KeyIndex.insert(edit self, id: Id, hash_of: pure fn(Id) -> u64) {
  proved require agrees(hash_of, @hashes) and not @hashes.has(id)
  claim every other: Id {
    @hashes.get(other) == if other == id { hash_of(id) } else { (old @hashes).get(other) }
  }

  if @size >= @buckets.size * max_load { self = @resized(hash_of) }
  @place(id, hash_of)
}

// Removes an id, and gives memory back if the index is then mostly empty.
internal fn KeyIndex.remove(edit self, id: Id, hash_of: pure fn(Id) -> u64) {
  proved require agrees(hash_of, @hashes) and @hashes.has(id)
  claim every other: Id {
    @hashes.get(other) == if other == id { none } else { (old @hashes).get(other) }
  }

  hash = hash_of(id)
  edit bucket = @bucket(hash)
  slot = slot_for(hash, bucket.multiplier)
  if has_slot(bucket.used, slot) and bucket.ids[slot] == id {
    bucket.used = without_slot(bucket.used, slot)
  } else {
    bucket.spilled -= 1
    bucket.spilled_ids = proof_only(bucket.spilled_ids.without(id))
    @spill.remove_shrinking(id, hash_of)
  }

  @size -= 1
  @hashes = proof_only(@hashes.without(id))
  if @buckets.size > 2 * @size + 1 { self = @resized(hash_of) }
}

fn KeyIndex.place(edit self, id: Id, hash_of: pure fn(Id) -> u64) {
  proved require agrees(hash_of, @hashes) and not @hashes.has(id)
  claim every other: Id {
    @hashes.get(other) == if other == id { hash_of(id) } else { (old @hashes).get(other) }
  }

  hash = hash_of(id)
  hashes: ProofOnly<SpecMap<Id, u64>> = proof_only(@hashes.with_entry(id, hash))
  edit bucket = @bucket(hash)
  slot = slot_for(hash, bucket.multiplier)
  if not has_slot(bucket.used, slot) {
    bucket.ids[slot] = id
    bucket.used = with_slot(bucket.used, slot)
  } else if not bucket.rearrange_for(id, hash_of, hashes) {
    bucket.spilled += 1
    bucket.spilled_ids = proof_only(bucket.spilled_ids.with_key(id))
    @spill.insert_growing(id, hash_of)
  }

  @size += 1
  @hashes = hashes
}

fn KeyIndex.resized(self, hash_of: pure fn(Id) -> u64) -> KeyIndex {
  proved require agrees(hash_of, @hashes)
  claim every id: Id { result.hashes.get(id) == @hashes.get(id) }

  var resized = KeyIndex.new(@size)
  for at, bucket in @buckets {
    var left = bucket.used
    while left != 0 {
      invariant every slot in 0..slots_per_bucket {
        has_bit(bucket.used, slot) or not has_bit(left, slot)
      }

      invariant every id: Id { resized.hashes.get(id) == @hash_if_before(id, at, left) }

      resized.place(bucket.ids[take_first(edit left)], hash_of)
    }
  }

  for id in @spill.ids() {
    invariant every other: Id {
      resized.hashes.get(other) == if _rest.is_to_come(other) { none } else { @hashes.get(other) }
    }

    resized.place(id, hash_of)
  }

  resized
}

inline fn KeyIndex.bucket(self, hash: u64) -> edit Bucket {
  @buckets[bucket_at(hash, @buckets.size)]
}

inline fn bucket_at(hash: u64, bucket_count: Size) -> Int {
  require bucket_count > 0
  claim result == bucket_for(hash, bucket_count)

  Int(hash & u64(bucket_count - 1))
}

// Adds an id under another multiplier. Returns false, and changes nothing, if it finds none.
fn Bucket.rearrange_for(
  edit self,
  id: Id,
  hash_of: pure fn(Id) -> u64,
  known: ProofOnly<SpecMap<Id, u64>>,
) -> Bool {
  proved require agrees(hash_of, known) and known.has(id) and @is_arranged(known)
  claim result or identical(self, old self)
  claim @spilled == old @spilled
    and identical(@spilled_ids, old @spilled_ids)
    and @is_arranged(known)
  claim every other: Id {
    if result and known.get(other) is some(hash) {
      @holds(other, hash) == (other == id or (old self).holds(other, hash))
    }
  }

  if @used.count_ones() == slots_per_bucket { return false }

  var ids = [id; slots_per_bucket], count = 1, left = @used
  while left != 0 {
    invariant 1 <= count <= slots_per_bucket and ids[0] == id
    invariant every slot in 0..slots_per_bucket { has_bit(@used, slot) or not has_bit(left, slot) }
    invariant every n in 0..count {
      known.get(ids[n]) is some(hash) and (ids[n] == id or @holds(ids[n], hash))
    }

    invariant every slot in 0..slots_per_bucket {
      if has_bit(@used, slot) and not has_bit(left, slot) {
        any n in 0..count { ids[n] == @ids[slot] }
      }
    }

    ids[count] = @ids[take_first(edit left)]
    count += 1
  }

  var hashes = [u64(0); slots_per_bucket], multiplier = @multiplier
  for n in 0..count {
    invariant every done in 0..n { known.get(ids[done]) == hashes[done] }

    hashes[n] = hash_of(ids[n])
  }

  for _ in 0..max_tries {
    // This is a linear congruential generator, which goes through every u16.
    multiplier = multiplier *% 25_173 +% 13_849
    used = slots_for(hashes[..count], multiplier)
    if used.count_ones() < count { continue }

    (@multiplier, @used) = (multiplier, used)
    for n in 0..count {
      invariant every done in 0..n { @ids[slot_of(hashes[done], multiplier)] == ids[done] }

      @ids[slot_for(hashes[n], multiplier)] = ids[n]
    }

    return true
  }

  false
}

// Returns the slots that a multiplier gives these hashes. There are fewer if two share a slot.
inline fn slots_for(hashes: [u64], multiplier: u16) -> u8 {
  claim every n in 0..hashes.size { has_bit(result, slot_of(hashes[n], multiplier)) }
  claim every slot in 0..slots_per_bucket {
    if has_bit(result, slot) {
      any n in 0..hashes.size { slot_of(hashes[n], multiplier) == slot }
    }
  }

  claim result.count_ones() < hashes.size or are_apart(hashes, hashes.size, multiplier)

  var used: u8 = 0
  for at, hash in hashes {
    invariant every n in 0..at { has_bit(used, slot_of(hashes[n], multiplier)) }

    invariant used.count_ones() <= at
    invariant used.count_ones() < at or are_apart(hashes, at, multiplier)

    used = with_slot(used, slot_for(hash, multiplier))
  }

  used
}

// A set of a bucket's slots is a u8, in which bit n stands for slot n.
inline fn has_slot(slots: u8, slot: Slot) -> Bool {
  claim result == has_bit(slots, slot)

  slots & (u8(1) << slot) != 0
}

inline fn with_slot(slots: u8, slot: Slot) -> u8 {
  claim every other in 0..slots_per_bucket {
    has_bit(result, other) == (other == slot or has_bit(slots, other))
  }

  claim result.count_ones() == slots.count_ones() + Int(not has_bit(slots, slot))

  slots | (u8(1) << slot)
}

inline fn without_slot(slots: u8, slot: Slot) -> u8 {
  claim every other in 0..slots_per_bucket {
    has_bit(result, other) == (other != slot and has_bit(slots, other))
  }

  slots & ~(u8(1) << slot)
}

inline fn take_first(edit slots: u8) -> Slot {
  require slots != 0
  claim has_bit(old slots, result)
  claim every other in 0..slots_per_bucket {
    has_bit(slots, other) == (other != result and has_bit(old slots, other))
  }

  first = slots.trailing_zeros()
  slots &= slots - 1
  first
}

// The bucket came from the bottom of the hash, so this uses the top.
inline fn slot_for(hash: u64, multiplier: u16) -> Slot {
  claim result == slot_of(hash, multiplier)

  Int((hash *% u64(multiplier)) >> (64 - slot_bits))
}
