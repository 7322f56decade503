// A fast, seeded hash for keys. It isn't cryptographic.
//
// A key of up to 48 bytes is first packed into six words. It's then hashed, stored and compared as
// those, with no loop and no branch on its size, which the processor would often guess wrong.

must not panic

// These are digits of pi, chosen only for having no pattern.
const pi_words: [u64; 4] = [
  0x243f_6a88_85a3_08d3,
  0x1319_8a2e_0370_7345,
  0xa409_3822_299f_31d1,
  0x082e_fa98_ec4e_6c89,
]

pub const max_packed_size = 48

pub type PackedSize = Int where 0 <= it <= max_packed_size

// Two keys of one size are equal only if their words are.
pub type Words = [u64; 6]

// Both factors of each product are masked by the seed. Otherwise a key could be written that makes
// one of them zero, and erases the rest of that key whatever the seed is.
pub type Hasher { masks: Words }

pub fn Hasher.new(seed: u64) -> Hasher {
  var masks: Words = [0; 6], state = seed
  for edit mask in masks {
    state = fold(fold(state ^ pi_words[0], pi_words[1]) ^ pi_words[2], pi_words[3])
    mask = state
  }

  Hasher { masks }
}

pub fn Hasher.hash(self, key: [u8]) -> u64 {
  if key.size > max_packed_size { @hash_long(key) } else { hash_packed(@pack(key), key.size) }
}

// The words are masked here, and stay so, which saves keeping two copies in registers.
pub inline fn Hasher.pack(self, key: [u8]) -> Words {
  require key.size <= max_packed_size

  var words = @masks
  if key.size < 8 {
    words[0] ^= key.load_le64_padded()
  } else {
    starts = word_starts(key.size)
    for n in 0..6 { words[n] ^= key.load_le64(starts[n]) }
  }

  words
}

// Returns the key that was packed, followed by zeros.
pub fn Hasher.unpack(self, words: Words, size: PackedSize) -> [u8; max_packed_size] {
  var key = [u8(0); max_packed_size]
  if size < 8 {
    key.store_le64(0, words[0] ^ @masks[0])
  } else {
    starts = word_starts(size)
    for n in 0..6 { key.store_le64(starts[n], words[n] ^ @masks[n]) }
  }

  key
}

// There's a pair of words at each end of the key, and one in the middle. They overlap where they
// have to.
inline fn word_starts(size: PackedSize) -> [Int; 6] {
  require size >= 8

  gap = min(size - 8, 8)
  last = size - 8 - gap
  middle = last >> 1
  [0, gap, middle, middle + gap, last, size - 8]
}

pub inline fn are_equal(a: Words, b: Words) -> Bool {
  var differences: u64 = 0
  for n in 0..6 { differences |= a[n] ^ b[n] }
  differences == 0
}

pub inline fn hash_packed(words: Words, size: PackedSize) -> u64 {
  fold(words[0], words[1]) ^ fold(words[2], words[3]) ^ fold(words[4], words[5]) ^ u64(size)
}

pub fn Hasher.hash_long(self, key: [u8]) -> u64 {
  require key.size > max_packed_size

  size = key.size
  var state = @masks[1]
  for at in 0..size - 16 by 16 {
    state = fold(key.load_le64(at) ^ @masks[0], key.load_le64(at + 8) ^ state)
  }

  state = fold(key.load_le64(size - 16) ^ @masks[0], key.load_le64(size - 8) ^ state)
  fold(state ^ u64(size), pi_words[1])
}

// Spreads out the ids of keys, which are small and consecutive.
pub inline fn Hasher.scatter(self, id: u32) -> u64 { fold(u64(id) ^ @masks[0], pi_words[1]) }

// Mixes the two halves of a 128-bit product.
inline fn fold(a: u64, b: u64) -> u64 { (a *% b) ^ a.mul_high(b) }
