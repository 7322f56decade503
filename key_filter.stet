// A Bloom filter of key ids. Nearly every lookup asks a merged table for a key that it doesn't
// have, and this says so from one word, on a branch that's easy to predict.
import ./keys { KeyId }

// With two bits set for each key, about one absent key in 60 gets through. A filter four times the
// size was no faster, since less of it stayed in the processor's cache.
const keys_per_word = 4

pub type KeyFilter { words: List<u64> }

// Makes a filter for `count` keys. For 0, it takes no memory, and rules nothing out.
pub fn KeyFilter.new(count: Size) -> KeyFilter {
  claim result.bytes() == bytes_for(count)
  claim every key: KeyId { result.rules_out(key) == (count > 0) }

  KeyFilter { words: List.filled(count.ceil_div(keys_per_word), 0) }
}

pub fn bytes_for(count: Size) -> Int { count.ceil_div(keys_per_word) * 8 }

pub fn KeyFilter.bytes(self) -> Int { @words.size * 8 }

// Returns true only if the key hasn't been added since the filter was cleared.
pub inline fn KeyFilter.rules_out(self, key: KeyId) -> Bool {
  word = @words.get(@word_for(key)) else return false
  (word >> first_bit(key)) & (word >> second_bit(key)) & 1 == 0
}

pub fn KeyFilter.add(edit self, key: KeyId) {
  claim @bytes() == (old self).bytes()

  // It lets this key through, and all that it did before.
  claim not @rules_out(key)
  claim every other: KeyId { (old self).rules_out(other) or not @rules_out(other) }

  @words[@word_for(key)] |= (u64(1) << first_bit(key)) | (u64(1) << second_bit(key))
}

pub fn KeyFilter.clear(edit self) {
  claim @bytes() == (old self).bytes()
  claim every key: KeyId { @rules_out(key) == (@bytes() > 0) }

  @words.fill(0)
}

inline fn KeyFilter.word_for(self, key: KeyId) -> Int {
  Int(spread(key).mul_high(u64(@words.size)))
}

inline fn first_bit(key: KeyId) -> Int { Int(key & 63) }

inline fn second_bit(key: KeyId) -> Int { Int((spread(key) >> 32) & 63) }

// This needs no seed, since keys that collide only cost a search of the table.
inline fn spread(key: KeyId) -> u64 { u64(key) *% 0x9e37_79b9_7f4a_7c15 }
