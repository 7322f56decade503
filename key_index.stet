// A hash table of ids in which nearly every search has just one candidate, and so needs no loop.
//
// A hash picks a bucket, and the bucket's multiplier then picks a slot. An insertion looks for a
// multiplier that gives each id in the bucket a slot to itself. The few ids for which it finds none
// spill into an ordinary HashTable.
import ./hash_table { HashTable, Id }

const slot_bits = 3
const slots_per_bucket = 1 << slot_bits

// A full index has this many ids in an average bucket, and then doubles.
const max_load = 4

// This is nearly always enough for six ids in a bucket, and usually for seven.
const max_tries = 64

type Slot = Int where 0 <= it < slots_per_bucket

// Bit n of `used` says whether ids[n] is in use. `spilled` counts the bucket's ids that are in the
// spill.
type Bucket {
  multiplier: u16 = 0x9e37,
  used: u8 = 0,
  spilled: u32 = 0,
  ids: [Id; slots_per_bucket] = [0; slots_per_bucket],
}

// The number of buckets is a power of two.
pub type KeyIndex { buckets: List<Bucket>, spill: HashTable, pub readonly size: Size }
  where buckets.size > 0

pub fn KeyIndex.new(count: Size = 0) -> KeyIndex {
  buckets = List.filled(1 << (count / max_load).bit_width(), Bucket {})
  KeyIndex { buckets, spill: HashTable.new(0), size: 0 }
}

// Returns the id that has this hash, unless that has spilled. If there's none, the result is
// arbitrary: it may be another id, one that was removed, or 0.
pub inline fn KeyIndex.candidate(self, hash: u64) -> Id {
  bucket = @bucket(hash)
  bucket.ids[slot_for(hash, bucket.multiplier)]
}

// Returns false if `candidate` is the only id that could have this hash.
pub inline fn KeyIndex.may_have_spilled(self, hash: u64) -> Bool { @bucket(hash).spilled > 0 }

// Returns an id that was inserted with this hash, and that `matches` accepts.
pub inline fn KeyIndex.find(self, hash: u64, matches: pure fn(Id) -> Bool) -> Id? {
  bucket = @bucket(hash)
  slot = slot_for(hash, bucket.multiplier)
  if bucket.is_used(slot) and matches(bucket.ids[slot]) { return bucket.ids[slot] }
  if bucket.spilled > 0 { @spill.find(hash, matches) } else { none }
}

// The id mustn't be in the index already.
pub fn KeyIndex.insert(edit self, id: Id, hash_of: pure fn(Id) -> u64) {
  if @size >= @buckets.size * max_load { self = @resized(hash_of) }
  @place(id, hash_of)
}

// Removes an id that's in the index, and gives memory back if that's then mostly empty.
pub fn KeyIndex.remove(edit self, id: Id, hash_of: pure fn(Id) -> u64) {
  hash = hash_of(id)
  edit bucket = @bucket(hash)
  slot = slot_for(hash, bucket.multiplier)
  if bucket.is_used(slot) and bucket.ids[slot] == id {
    bucket.used ^= bit_of(slot)
  } else {
    bucket.spilled -= 1
    @spill.remove_shrinking(id, hash_of)
  }

  @size -= 1
  if @buckets.size > 2 * @size + 1 { self = @resized(hash_of) }
}

fn KeyIndex.place(edit self, id: Id, hash_of: pure fn(Id) -> u64) {
  hash = hash_of(id)
  edit bucket = @bucket(hash)
  slot = slot_for(hash, bucket.multiplier)
  if not bucket.is_used(slot) {
    bucket.ids[slot] = id
    bucket.used |= bit_of(slot)
  } else if not bucket.rearrange_for(id, hash_of) {
    bucket.spilled += 1
    @spill.insert_growing(id, hash_of)
  }

  @size += 1
}

fn KeyIndex.resized(self, hash_of: pure fn(Id) -> u64) -> KeyIndex {
  var result = KeyIndex.new(@size)
  for bucket in @buckets { bucket.each(id => result.place(id, hash_of)) }
  for id in @spill.ids() { result.place(id, hash_of) }
  result
}

inline fn KeyIndex.bucket(self, hash: u64) -> edit Bucket {
  @buckets[Int(hash & u64(@buckets.size - 1))]
}

// Adds an id under another multiplier. Returns false, and changes nothing, if it finds none.
fn Bucket.rearrange_for(edit self, id: Id, hash_of: pure fn(Id) -> u64) -> Bool {
  if @used.count_ones() == slots_per_bucket { return false }

  var ids = [id; slots_per_bucket], count = 1
  @each(other => {
    ids[count] = other
    count += 1
  })

  var hashes = [u64(0); slots_per_bucket], multiplier = @multiplier
  for n in 0..count { hashes[n] = hash_of(ids[n]) }

  for _ in 0..max_tries {
    // This is a linear congruential generator, which goes through every u16.
    multiplier = multiplier *% 25_173 +% 13_849
    var used: u8 = 0
    for hash in hashes[..count] { used |= bit_of(slot_for(hash, multiplier)) }
    if used.count_ones() < count { continue }

    (@multiplier, @used) = (multiplier, used)
    for n in 0..count { @ids[slot_for(hashes[n], multiplier)] = ids[n] }
    return true
  }

  false
}

inline fn Bucket.each(self, visit: fn(Id)) {
  var left = @used
  while left != 0 {
    visit(@ids[left.trailing_zeros()])
    left &= left - 1
  }
}

inline fn Bucket.is_used(self, slot: Slot) -> Bool { @used & bit_of(slot) != 0 }

inline fn bit_of(slot: Slot) -> u8 { u8(1) << slot }

// The bucket came from the bottom of the hash, so this uses the top.
inline fn slot_for(hash: u64, multiplier: u16) -> Slot {
  Int((hash *% u64(multiplier)) >> (64 - slot_bits))
}
