// A key as it's kept in its record. One of up to 48 bytes is held in place, where it needs no
// allocation, and can be compared with no loop.
import masks
import ./hash_table { Id }

pub const max_inline_size = 48

// No inline key has either of these sizes, so none can match them.
const long_size: u8 = 254
const free_size: u8 = 255

// For a long key, `bytes` has the id of its text and then its hash. A variant would say that more
// plainly, but its padding would add 8 bytes to every record.
pub type StoredKey { size: u8, bytes: [u8; max_inline_size] = [0; max_inline_size] }
  // An inline key is padded with zeros.
  claim every at in 0..max_inline_size { at < @size or @bytes[at] == 0 }

// Returns the key's bytes if they're held in place.
pub spec fn StoredKey.inline_text(self) -> [u8]? {
  if @size <= max_inline_size { @bytes[..@size] } else { none }
}

pub fn StoredKey.short(key: Str) -> StoredKey {
  require key.size <= max_inline_size
  claim result.inline_text() == some(key.bytes) and not result.is_long()

  var stored = StoredKey { size: u8(key.size) }
  stored.bytes[..key.size].copy_from(key)
  stored
}

pub fn StoredKey.long(text_id: Id, hash: u64) -> StoredKey {
  claim result.is_long() and result.inline_text() is none
  claim result.text_id() == text_id and result.long_hash() == hash

  var stored = StoredKey { size: long_size }
  stored.bytes.store_le32(0, text_id)
  stored.bytes.store_le64(4, hash)
  stored
}

// Returns a key that equals no other.
pub fn StoredKey.free() -> StoredKey {
  claim result.inline_text() is none and not result.is_long()

  StoredKey { size: free_size }
}

pub inline fn StoredKey.is_long(self) -> Bool { @size == long_size }

pub fn StoredKey.text_id(self) -> Id { @bytes.load_le32(0) }

pub fn StoredKey.long_hash(self) -> u64 { @bytes.load_le64(4) }

pub inline fn StoredKey.short_bytes(self) -> [u8] { @bytes[..@size] }

pub inline fn StoredKey.equals(self, key: [u8]) -> Bool {
  require key.size <= max_inline_size
  claim result == (@inline_text() == some(key))

  @size == key.size and @bytes[..key.size] == key
}

// Compares a word at each end. They overlap where they have to, and a tiny key is padded with
// zeros.
pub inline fn StoredKey.equals_words(self, key: [u8]) -> Bool {
  require key.size <= 16
  claim result == (@inline_text() == some(key))

  if @size != u8(key.size) { return false }
  if key.size < 8 { return key.load_le64_padded() == @bytes.load_le64(0) }

  last = key.size - 8
  first_differences = key.load_le64(0) ^ @bytes.load_le64(0)
  first_differences | (key.load_le64(last) ^ @bytes.load_le64(last)) == 0
}

// Compares a vector of 16 bytes at each end, and one in the middle.
pub inline fn StoredKey.equals_blocks(self, key: [u8]) -> Bool {
  require 16 <= key.size <= max_inline_size
  claim result == (@inline_text() == some(key))

  if @size != u8(key.size) { return false }

  last = key.size - 16
  middle = last >> 1
  equal_lanes = masks.bitmask_x16(lane => {
    (key[lane] ^ @bytes[lane])
        | (key[middle + lane] ^ @bytes[middle + lane])
        | (key[last + lane] ^ @bytes[last + lane])
      == 0
  })

  // The three vectors cover every byte between them.
  prove if equal_lanes == 0xffff {
    every at in 0..key.size { key[at] == @bytes[at] }
  }

  equal_lanes == 0xffff
}
