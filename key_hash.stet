// A fast, seeded hash for short keys. It isn't cryptographic.

must not panic

// These are digits of pi, chosen only for having no pattern.
const pi_words: [u64; 4] = [
  0x243f_6a88_85a3_08d3,
  0x1319_8a2e_0370_7345,
  0xa409_3822_299f_31d1,
  0x082e_fa98_ec4e_6c89,
]

// Both factors of each product are masked by the seed. Otherwise a key could be written that makes
// one of them zero, and erases the rest of that key whatever the seed is.
pub type Hasher { first_mask: u64, second_mask: u64 }

pub fn Hasher.new(seed: u64) -> Hasher {
  first_mask = fold(seed ^ pi_words[0], pi_words[1])
  Hasher { first_mask, second_mask: fold(first_mask ^ pi_words[2], pi_words[3]) }
}

pub inline fn Hasher.hash(self, key: [u8]) -> u64 {
  size = key.size
  var state = @second_mask, first: u64 = 0, last: u64 = 0

  // The two loads overlap where they have to, so that no size needs a loop over single bytes.
  if size > 16 {
    for at in 0..size - 16 by 16 {
      state = fold(key.load_le64(at) ^ @first_mask, key.load_le64(at + 8) ^ state)
    }

    (first, last) = (key.load_le64(size - 16), key.load_le64(size - 8))
  } else if size >= 8 {
    (first, last) = (key.load_le64(0), key.load_le64(size - 8))
  } else if size >= 4 {
    (first, last) = (u64(key.load_le32(0)), u64(key.load_le32(size - 4)))
  } else if size > 0 {
    (first, last) = (u64(key[0]), (u64(key[size / 2]) << 8) | u64(key[size - 1]))
  }

  fold(fold(first ^ @first_mask, last ^ state) ^ u64(size), pi_words[1])
}

// Spreads out the ids of keys, which are small and consecutive.
pub inline fn Hasher.scatter(self, id: u32) -> u64 { fold(u64(id) ^ @first_mask, pi_words[1]) }

// Mixes the two halves of a 128-bit product.
inline fn fold(a: u64, b: u64) -> u64 { (a *% b) ^ a.mul_high(b) }
