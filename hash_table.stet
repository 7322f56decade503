// A flat hash table of ids. It holds no keys, so the caller supplies each hash, and says which id
// is the one that it wants. That lets one hash serve many tables, and many tables share one entry.
//
// A search compares a byte of the hash with all seven tags of a bucket at once, so it rarely looks
// at an id that's wrong, or at a second bucket.

import ./slots { empty_tag, slots_per_bucket, slots_tagged, used_slots }

pub type Id = u32

// A new table has this many ids in an average bucket, and a full one has the next number. Beyond
// that, too many searches would need a second bucket.
const starting_load = 4
const max_load = 5

// The size of a Bucket in memory. A test checks it.
const bucket_bytes = 40

// Byte n of `tags` belongs to ids[n]. `overflow` counts the ids that are stored further on because
// this bucket was full. A search can stop where it's 0, so a removal needs no tombstone.
type Bucket {
  tags: u64 = 0,
  overflow: u32 = 0,
  ids: [Id; slots_per_bucket] = [0; slots_per_bucket],
}

type Position { bucket: Int, slot: Int }

// A table only resizes when it's asked to, so its owner decides when memory is spent.
pub type HashTable { buckets: List<Bucket>, pub readonly size: Size }

// Makes a table for `count` ids, with room for a quarter more. For 0, it takes no memory.
pub fn HashTable.new(count: Size) -> HashTable {
  claim result.bytes() == bytes_for(count) and result.size == 0

  HashTable { buckets: List.filled(count.ceil_div(starting_load), Bucket {}), size: 0 }
}

pub fn bytes_for(count: Size) -> Int { count.ceil_div(starting_load) * bucket_bytes }

pub fn HashTable.bytes(self) -> Int { @buckets.size * bucket_bytes }

pub fn HashTable.is_full(self) -> Bool { @size >= @buckets.size * max_load }

// Returns an id that was inserted with this hash, and that `matches` accepts.
pub inline fn HashTable.find(self, hash: u64, matches: fn(Id) -> Bool) -> Id? {
  Position { bucket, slot } = try @position(hash, matches)
  @buckets[bucket].ids[slot]
}

pub fn HashTable.has(self, hash: u64, id: Id) -> Bool {
  @position(hash, other => other == id) is not none
}

// The id mustn't be in the table already.
pub fn HashTable.insert(edit self, hash: u64, id: Id) {
  require not @is_full()
  claim @bytes() == (old self).bytes()

  var at = @home(hash)
  loop {
    edit bucket = @buckets[at]
    var vacant = slots_tagged(bucket.tags, empty_tag)
    if vacant != 0 {
      slot = slots.take_first(edit vacant)
      bucket.tags = slots.with_tag(bucket.tags, slot, tag_of(hash))
      bucket.ids[slot] = id
      @size += 1
      return
    }

    bucket.overflow += 1
    at = @after(at)
  }
}

// Puts another id with the same hash in the place of one that's in the table.
pub fn HashTable.replace(edit self, hash: u64, id: Id, replacement: Id) {
  claim @bytes() == (old self).bytes()

  Position { bucket, slot } = @position_of(hash, id)
  @buckets[bucket].ids[slot] = replacement
}

// Removes an id that's in the table.
pub fn HashTable.remove(edit self, hash: u64, id: Id) {
  claim @bytes() == (old self).bytes()

  Position { bucket, slot } = @position_of(hash, id)
  @buckets[bucket].tags = slots.without_tag(@buckets[bucket].tags, slot)
  @size -= 1

  var passed = @home(hash)
  while passed != bucket {
    @buckets[passed].overflow -= 1
    passed = @after(passed)
  }
}

// Inserts an id, into a table with room for as many again if this one is full.
pub inline fn HashTable.insert_growing(edit self, id: Id, hash_of: fn(Id) -> u64) {
  if @is_full() { self = @resized(hash_of) }
  @insert(hash_of(id), id)
}

// Removes an id, and gives memory back if the table is then mostly empty.
pub inline fn HashTable.remove_shrinking(edit self, id: Id, hash_of: fn(Id) -> u64) {
  @remove(hash_of(id), id)
  if @bytes() > bytes_for(4 * @size + 1) { self = @resized(hash_of) }
}

fn HashTable.resized(self, hash_of: fn(Id) -> u64) -> HashTable {
  var result = HashTable.new(2 * @size + 1)
  @each(id => result.insert(hash_of(id), id))
  result
}

// Visits every id, in no particular order.
pub inline fn HashTable.each<E>(self, visit: fn(Id) fails E) fails E {
  for bucket in @buckets {
    var used = used_slots(bucket.tags)
    while used != 0 { visit(bucket.ids[slots.take_first(edit used)]) }
  }
}

inline fn HashTable.position(self, hash: u64, matches: fn(Id) -> Bool) -> Position? {
  tag = tag_of(hash)
  var at = @home(hash)

  // After many removals every bucket may have an overflow, so one lap is the limit.
  for _ in 0..@buckets.size {
    bucket = @buckets[at]
    var candidates = slots_tagged(bucket.tags, tag)
    while candidates != 0 {
      slot = slots.take_first(edit candidates)
      if matches(bucket.ids[slot]) { return Position { bucket: at, slot } }
    }

    if bucket.overflow == 0 { break }
    at = @after(at)
  }

  none
}

fn HashTable.position_of(self, hash: u64, id: Id) -> Position {
  @position(hash, other => other == id) else panic("the id isn't in the table")
}

// Scaling the hash, and not masking it, allows any number of buckets. Rounding up to a power of two
// would waste up to half of a merged table's memory.
inline fn HashTable.home(self, hash: u64) -> Int { Int(hash.mul_high(u64(@buckets.size))) }

inline fn HashTable.after(self, at: Int) -> Int {
  if at + 1 == @buckets.size { 0 } else { at + 1 }
}

inline fn tag_of(hash: u64) -> u8 { max(u8.wrap(hash), empty_tag + 1) }
