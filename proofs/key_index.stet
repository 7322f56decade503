// What a KeyIndex keeps true, so that each id is either its hash's candidate or in the spill.
part of key_index

spec fn KeyIndex.is_sound(self) -> Bool {
  opaque

  (every at, bucket in @buckets {
    bucket.is_arranged(@hashes)
      and bucket.spilled >= bucket.spilled_ids.size()
      and every slot in 0..slots_per_bucket {
        if has_bit(bucket.used, slot) { bucket_for(@hashes[bucket.ids[slot]], @buckets.size) == at }
      }
  }) and every id: Id { @keeps(id) }
}

// An id is in its bucket or in the spill, but not in both.
spec fn KeyIndex.keeps(self, id: Id) -> Bool {
  hash = @hashes.get(id) else return @spill.stored_hash(id) is none
  bucket = @buckets[bucket_for(hash, @buckets.size)]
  if bucket.holds(id, hash) {
    @spill.stored_hash(id) is none
  } else {
    @spill.stored_hash(id) == hash and bucket.spilled_ids.has(id)
  }
}

spec fn Bucket.holds(self, id: Id, hash: u64) -> Bool {
  has_bit(@used, slot_of(hash, @multiplier)) and @ids[slot_of(hash, @multiplier)] == id
}

// Each id is in the slot that the multiplier gives it.
spec fn Bucket.is_arranged(self, hashes: SpecMap<Id, u64>) -> Bool {
  every slot in 0..slots_per_bucket {
    if has_bit(@used, slot) {
      hashes.get(@ids[slot]) is some(hash) and slot_of(hash, @multiplier) == slot
    }
  }
}

// Returns an id's hash if it's in a bucket before this one, or in a slot of it that isn't `left`.
spec fn KeyIndex.hash_if_before(self, id: Id, at: Int, left: u8) -> u64? {
  hash = try @hashes.get(id)
  home = bucket_for(hash, @buckets.size)
  is_before =
    home < at or (home == at and not has_bit(left, slot_of(hash, @buckets[home].multiplier)))
  if is_before and @spill.stored_hash(id) is none { hash } else { none }
}

spec fn are_apart(hashes: [u64], count: Int, multiplier: u16) -> Bool {
  count <= hashes.size and every later in 0..count {
    every n in 0..later {
      slot_of(hashes[n], multiplier) != slot_of(hashes[later], multiplier)
    }
  }
}

spec fn agrees(hash_of: pure fn(Id) -> u64, hashes: SpecMap<Id, u64>) -> Bool {
  every id: Id {
    if hashes.get(id) is some(hash) { hash_table.known_hash(hash_of, id) == hash }
  }
}

spec fn bucket_for(hash: u64, bucket_count: Int) -> Int {
  opaque

  claim if bucket_count > 0 { 0 <= result < bucket_count }

  if 0 < bucket_count <= 1 << 56 { Int(hash & u64(bucket_count - 1)) } else { 0 }
}

spec fn slot_of(hash: u64, multiplier: u16) -> Int {
  opaque

  claim 0 <= result < slots_per_bucket

  Int((hash *% u64(multiplier)) >> (64 - slot_bits))
}

spec fn has_bit(bits: u8, slot: Int) -> Bool {
  opaque

  claim if result { bits != 0 and 0 <= slot < slots_per_bucket }

  0 <= slot < slots_per_bucket and (bits >> slot) & 1 == 1
}
