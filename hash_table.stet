// A flat hash table of ids. It holds no keys, so the caller supplies each hash, and says which id
// is the one that it wants. That lets one hash serve many tables, and many tables share one entry.
//
// A search compares a byte of the hash with all seven tags of a bucket at once, so it rarely looks
// at an id that's wrong, or at a second bucket.

part proofs/hash_table

import ./slots {
  empty_tag, has_slot, is_slot_set, slots_per_bucket, slots_tagged, tag_at, used_slots,
}

pub type Id = u32

// A new table has this many ids in an average bucket, and a full one has the next number. Beyond
// that, too many searches would need a second bucket.
const starting_load = 4
const max_load = 5

// The size of a Bucket in memory. A test checks it.
const bucket_bytes = 40

// Byte n of `tags` belongs to ids[n]. `overflow` counts the ids that are stored further on because
// this bucket was full. A search can stop where it's 0, so a removal needs no tombstone.
type Bucket {
  tags: u64 = 0,
  overflow: u32 = 0,
  ids: [Id; slots_per_bucket] = [0; slots_per_bucket],
}

type Position { bucket: Int, slot: Int }

// A table only resizes when it's asked to, so its owner decides when memory is spent.
pub type HashTable {
  buckets: List<Bucket>,
  pub readonly size: Size,
  places: ProofOnly<SpecMap<Id, Place>> = proof_only(SpecMap()),
}
  claim @is_sound()

// Returns the hash that an id was inserted with, or none if it isn't in the table.
pub spec fn HashTable.stored_hash(self, id: Id) -> u64? {
  opaque

  @places.get(id)?.hash
}

pub spec fn HashTable.is_hashed_by(self, hash_of: pure fn(Id) -> u64) -> Bool {
  every id: Id {
    if @stored_hash(id) is some(hash) { known_hash(hash_of, id) == hash }
  }
}

// To a proof, this is none if `hash_of` panics, as it may for an id that isn't in the table.
pub fn known_hash(hash_of: pure fn(Id) -> u64, id: Id) -> u64? { hash_of(id) }

// Makes a table for `count` ids, with room for a quarter more. For 0, it takes no memory.
pub fn HashTable.new(count: Size) -> HashTable {
  claim result.bytes() == bytes_for(count) and result.size == 0
  claim every id: Id { result.stored_hash(id) is none }

  HashTable { buckets: List.filled(count.ceil_div(starting_load), Bucket {}), size: 0 }
}

pub fn bytes_for(count: Size) -> Int { count.ceil_div(starting_load) * bucket_bytes }

pub fn HashTable.bytes(self) -> Int { @buckets.size * bucket_bytes }

pub fn HashTable.is_full(self) -> Bool { @size >= @buckets.size * max_load }

// Returns an id that was inserted with this hash, and that `matches` accepts.
pub inline fn HashTable.find(self, hash: u64, matches: pure fn(Id) -> Bool) -> Id? {
  claim if result is some(id) { @stored_hash(id) is not none and matches(id) }
  claim if result is none {
    every id: Id { @stored_hash(id) != hash or not matches(id) }
  }

  Position { bucket, slot } = try @position(hash, matches)
  @buckets[bucket].ids[slot]
}

pub fn HashTable.has(self, hash: u64, id: Id) -> Bool {
  claim if result { @stored_hash(id) is not none } else { @stored_hash(id) != hash }

  @position(hash, other => other == id) is not none
}

internal fn HashTable.insert(edit self, hash: u64, id: Id) {
  require not @is_full()
  proved require @stored_hash(id) is none
  claim never panics except [too_many_collisions]
  claim @bytes() == (old self).bytes() and @size == old @size + 1
  claim every other: Id {
    @stored_hash(other) == if other == id { hash } else { (old self).stored_hash(other) }
  }

  home = @home(hash)
  var at = home
  loop {
    invariant 0 <= at < @buckets.size and differs_in_overflows(@buckets, old @buckets)
    invariant every n, bucket in @buckets {
      bucket.overflow >= passing(@places, n) + Int(passes(home, at, n))
    }

    edit bucket = @buckets[at]
    var vacant = slots_tagged(bucket.tags, empty_tag)
    if vacant != 0 {
      slot = slots.take_first(edit vacant)
      bucket.tags = slots.with_tag(bucket.tags, slot, tag_of(hash))
      bucket.ids[slot] = id
      @size += 1
      spec place = Place { hash, home, bucket: at, slot }
      proof passing_with(@places, id, place)
      @places = proof_only(@places.with_entry(id, place))
      return
    }

    bucket.overflow = bucket.overflow.checked_add(1) else too_many_collisions()
    at = after(at, @buckets.size)
  }
}

// This takes 2^32 ids that have all found the same bucket full.
pub fn too_many_collisions() -> never { panic("a bucket's count of overflows is full") }

// Puts another id with the same hash in the place of one that's in the table.
internal fn HashTable.replace(edit self, hash: u64, id: Id, replacement: Id) {
  proved require @stored_hash(id) == hash and @stored_hash(replacement) is none
  claim @bytes() == (old self).bytes() and @size == old @size
  claim every other: Id {
    @stored_hash(other)
      == if other == replacement {
        hash
      } else if other == id {
        none
      } else {
        (old self).stored_hash(other)
      }
  }

  Position { bucket, slot } = @position_of(hash, id)
  @buckets[bucket].ids[slot] = replacement
  proof passing_without(@places, id)
  proof passing_with(@places.without(id), replacement, @places[id])
  @places = proof_only(@places.without(id).with_entry(replacement, @places[id]))
}

internal fn HashTable.remove(edit self, hash: u64, id: Id) {
  proved require @stored_hash(id) == hash
  claim @bytes() == (old self).bytes() and @size == old @size - 1
  claim every other: Id {
    @stored_hash(other) == if other == id { none } else { (old self).stored_hash(other) }
  }

  var passed = @home(hash)
  Position { bucket, slot } = @position_of(hash, id)
  @buckets[bucket].tags = slots.without_tag(@buckets[bucket].tags, slot)
  @size -= 1
  proof passing_without(@places, id)
  @places = proof_only(@places.without(id))

  spec cleared = @buckets
  while passed != bucket {
    invariant 0 <= passed < @buckets.size and differs_in_overflows(@buckets, cleared)
    invariant every n, each in @buckets {
      each.overflow >= passing(@places, n) + Int(passes(passed, bucket, n))
    }

    @buckets[passed].overflow -= 1
    passed = after(passed, @buckets.size)
  }
}

// Inserts an id, into a table with room for as many again if this one is full.
internal inline fn HashTable.insert_growing(edit self, id: Id, hash_of: pure fn(Id) -> u64) {
  proved require @is_hashed_by(hash_of) and @stored_hash(id) is none
  claim every other: Id {
    @stored_hash(other) == if other == id { hash_of(id) } else { (old self).stored_hash(other) }
  }

  if @is_full() { self = @resized(hash_of) }
  @insert(hash_of(id), id)
}

// Removes an id, and gives memory back if the table is then mostly empty.
internal inline fn HashTable.remove_shrinking(edit self, id: Id, hash_of: pure fn(Id) -> u64) {
  proved require @is_hashed_by(hash_of) and @stored_hash(id) is not none
  claim every other: Id {
    @stored_hash(other) == if other == id { none } else { (old self).stored_hash(other) }
  }

  @remove(hash_of(id), id)
  if @bytes() > bytes_for(4 * @size + 1) { self = @resized(hash_of) }
}

fn HashTable.resized(self, hash_of: pure fn(Id) -> u64) -> HashTable {
  proved require @is_hashed_by(hash_of)
  claim every id: Id { result.stored_hash(id) == @stored_hash(id) }

  var resized = HashTable.new(2 * @size + 1)
  for id in @ids() {
    invariant every other: Id {
      resized.stored_hash(other) == if _rest.is_to_come(other) { none } else { @stored_hash(other) }
    }

    resized.insert(hash_of(id), id)
  }

  resized
}

// Goes through a table's ids, in no particular order. `unvisited` is a set of the last bucket's
// slots.
pub type Ids { pub readonly table: read HashTable, next_bucket: Size = 0, unvisited: u64 = 0 }
  claim @is_sound()

pub inline fn HashTable.ids(self) -> Ids {
  claim identical(result.table, self)
  claim every id: Id { result.is_to_come(id) == (@stored_hash(id) is not none) }

  Ids { table: self }
}

pub Ids is Iterator {
  inline fn next(edit self) -> Id? {
    claim identical(@table, old @table)
    claim if result is some(id) {
      (old self).is_to_come(id) and @table.stored_hash(id) is not none
    }

    claim every id: Id {
      @is_to_come(id) == ((old self).is_to_come(id) and result != id)
    }

    claim if result is none {
      every id: Id { not @is_to_come(id) }
    }

    while @unvisited == 0 {
      invariant @is_sound()
      invariant every id: Id { @is_to_come(id) == (old self).is_to_come(id) }

      @unvisited = used_slots((try @table.buckets.get(@next_bucket)).tags)
      @next_bucket += 1
    }

    @table.buckets[@next_bucket - 1].ids[slots.take_first(edit @unvisited)]
  }
}

pub spec fn Ids.is_to_come(self, id: Id) -> Bool {
  opaque

  place = @table.places.get(id) else return false
  place.bucket >= @next_bucket
    or (place.bucket == @next_bucket - 1 and has_slot(@unvisited, place.slot))
}

inline fn HashTable.position(self, hash: u64, matches: pure fn(Id) -> Bool) -> Position? {
  claim if result is some(found) {
    0 <= found.bucket < @buckets.size
      and 0 <= found.slot < slots_per_bucket
      and tag_at(@buckets[found.bucket].tags, found.slot) != empty_tag
      and matches(@buckets[found.bucket].ids[found.slot])
  }

  claim if result is none {
    every id: Id { @stored_hash(id) != hash or not matches(id) }
  }

  tag = tag_of(hash)
  var at = @home(hash)
  spec home = at

  // After many removals every bucket may have an overflow, so one lap is the limit.
  for step in 0..@buckets.size {
    invariant at == home + step - if home + step < @buckets.size { 0 } else { @buckets.size }
    invariant every id: Id {
      if @places.get(id) is some(place) and place.hash == hash and matches(id) {
        step < @buckets.size and not passes(home, at, place.bucket)
      }
    }

    bucket = @buckets[at]
    var candidates = slots_tagged(bucket.tags, tag)
    while candidates != 0 {
      invariant every n in 0..slots_per_bucket {
        if has_slot(candidates, n) {
          tag_at(bucket.tags, n) == tag
        } else {
          tag_at(bucket.tags, n) != tag or not matches(bucket.ids[n])
        }
      }

      slot = slots.take_first(edit candidates)
      if matches(bucket.ids[slot]) { return Position { bucket: at, slot } }
    }

    proof none_passing(@places, at)
    if bucket.overflow == 0 { break }
    at = after(at, @buckets.size)
  }

  none
}

fn HashTable.position_of(self, hash: u64, id: Id) -> Position {
  claim @places.get(id) is some(place)
    and place.bucket == result.bucket
    and place.slot == result.slot

  @position(hash, other => other == id) else panic("the id isn't in the table")
}

// Scaling the hash, and not masking it, allows any number of buckets. Rounding up to a power of two
// would waste up to half of a merged table's memory.
inline fn HashTable.home(self, hash: u64) -> Int {
  claim result == home_of(hash, @buckets.size)

  Int(hash.mul_high(u64(@buckets.size)))
}

inline fn after(at: Int, bucket_count: Size) -> Int {
  if at + 1 == bucket_count { 0 } else { at + 1 }
}

inline fn tag_of(hash: u64) -> u8 { max(u8.wrap(hash), empty_tag + 1) }
