// A fast, seeded hash for keys. It isn't cryptographic.

must not panic

// These are digits of pi, chosen only for having no pattern.
const pi_words: [u64; 4] = [
  0x243f_6a88_85a3_08d3,
  0x1319_8a2e_0370_7345,
  0xa409_3822_299f_31d1,
  0x082e_fa98_ec4e_6c89,
]

// Both factors of each product are masked by the seed. Otherwise a key could be written that makes
// one of them zero, and erases the rest of that key whatever the seed is.
pub type Hasher { first_mask: u64, second_mask: u64 }

pub fn Hasher.new(seed: u64) -> Hasher {
  first_mask = fold(seed ^ pi_words[0], pi_words[1])
  Hasher { first_mask, second_mask: fold(first_mask ^ pi_words[2], pi_words[3]) }
}

// The loads overlap where they have to. From 16 to 48 bytes there's no branch on the size, which
// the processor would often guess wrong.
pub inline fn Hasher.hash(self, key: [u8]) -> u64 {
  size = key.size
  if 16 <= size <= 48 {
    last = size - 16
    state = @fold_block(@fold_block(@second_mask, key, 0), key, last >> 1)
    @fold_block(state, key, last) ^ u64(size)
  } else if size > 48 {
    @hash_long(key)
  } else if size >= 8 {
    finish(@fold_words(@second_mask, key.load_le64(0), key.load_le64(size - 8)), size)
  } else {
    finish(@fold_words(@second_mask, key.load_le64_padded(), 0), size)
  }
}

fn Hasher.hash_long(self, key: [u8]) -> u64 {
  require key.size >= 16

  var state = @second_mask
  for at in 0..key.size - 16 by 16 { state = @fold_block(state, key, at) }
  finish(@fold_block(state, key, key.size - 16), key.size)
}

inline fn Hasher.fold_block(self, state: u64, key: [u8], at: Size) -> u64 {
  require at + 16 <= key.size

  @fold_words(state, key.load_le64(at), key.load_le64(at + 8))
}

// With the factors in this order, the compiler leaves the state in one register.
inline fn Hasher.fold_words(self, state: u64, first: u64, second: u64) -> u64 {
  fold(second ^ state, first ^ @first_mask)
}

inline fn finish(state: u64, size: Size) -> u64 { fold(state ^ u64(size), pi_words[1]) }

// Spreads out the ids of keys, which are small and consecutive.
pub inline fn Hasher.scatter(self, id: u32) -> u64 { fold(u64(id) ^ @first_mask, pi_words[1]) }

// Mixes the two halves of a 128-bit product.
inline fn fold(a: u64, b: u64) -> u64 { (a *% b) ^ a.mul_high(b) }

// Proofs use these in place of `hash` and `scatter`, since they only need to know that the same key
// always gives the same hash.
pub spec fn Hasher.hash_of(self, key: [u8]) -> u64 {
  opaque

  @hash(key)
}

pub spec fn Hasher.scatter_of(self, id: u32) -> u64 {
  opaque

  @scatter(id)
}
