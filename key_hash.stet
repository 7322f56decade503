// A fast, seeded hash for keys. It isn't cryptographic.

must not panic

// These are digits of pi, chosen only for having no pattern.
const pi_words: [u64; 4] = [
  0x243f_6a88_85a3_08d3,
  0x1319_8a2e_0370_7345,
  0xa409_3822_299f_31d1,
  0x082e_fa98_ec4e_6c89,
]

// Both factors of each product are masked by the seed. Otherwise a key could be written that makes
// one of them zero, and erases the rest of that key whatever the seed is.
pub type Hasher { masks: [u64; 6] }

pub fn Hasher.new(seed: u64) -> Hasher {
  var masks = [u64(0); 6], state = seed
  for edit mask in masks {
    state = fold(fold(state ^ pi_words[0], pi_words[1]) ^ pi_words[2], pi_words[3])
    mask = state
  }

  Hasher { masks }
}

// The loads overlap where they have to. From 16 to 48 bytes there's no branch on the size, which
// the processor would often guess wrong.
pub inline fn Hasher.hash(self, key: [u8]) -> u64 {
  size = key.size
  if 16 <= size <= 48 {
    last = size - 16
    @fold_block(key, 0, 0) ^ @fold_block(key, last >> 1, 1) ^ @fold_block(key, last, 2) ^ u64(size)
  } else if size > 48 {
    @hash_long(key)
  } else if size >= 8 {
    @finish(key.load_le64(0), key.load_le64(size - 8) ^ @masks[1], size)
  } else {
    @finish(key.load_le64_padded(), @masks[1], size)
  }
}

// Each of a key's three blocks has its own masks, so that equal blocks don't cancel out.
inline fn Hasher.fold_block(self, key: [u8], at: Size, block: Size) -> u64 {
  require at + 16 <= key.size, block < 3

  fold(key.load_le64(at) ^ @masks[2 * block], key.load_le64(at + 8) ^ @masks[2 * block + 1])
}

fn Hasher.hash_long(self, key: [u8]) -> u64 {
  require key.size >= 16

  size = key.size
  var state = @masks[1]
  for at in 0..size - 16 by 16 {
    state = fold(key.load_le64(at) ^ @masks[0], key.load_le64(at + 8) ^ state)
  }

  @finish(key.load_le64(size - 16), key.load_le64(size - 8) ^ state, size)
}

inline fn Hasher.finish(self, word: u64, state: u64, size: Size) -> u64 {
  fold(fold(word ^ @masks[0], state) ^ u64(size), pi_words[1])
}

// Spreads out the ids of keys, which are small and consecutive.
pub inline fn Hasher.scatter(self, id: u32) -> u64 { fold(u64(id) ^ @masks[0], pi_words[1]) }

// Mixes the two halves of a 128-bit product.
inline fn fold(a: u64, b: u64) -> u64 { (a *% b) ^ a.mul_high(b) }
