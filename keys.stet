// Every key that a layer mentions, stored once. A lookup turns its key into an id here, so the
// layers' tables never compare text.
import ./hash_table { HashTable, Id }
import ./key_hash { Hasher }
import ./pool { Pool }

pub type KeyId = Id

type Record { text: Text, hash: u64, mentions: u32 }

pub type Keys { hasher: Hasher, index: HashTable, records: Pool<Record> }

pub fn Keys.new(hasher: Hasher) -> Keys {
  Keys { hasher, index: HashTable.new(0), records: Pool.new() }
}

pub inline fn Keys.find(self, key: Str) -> KeyId? {
  @index.find(@hasher.hash(key), id => @records.at(id).text == key)
}

// Returns a key's id, and adds the key if it's new. The caller then has to `hold` a new one.
pub fn Keys.find_or_add(edit self, key: Str) -> KeyId {
  hash = @hasher.hash(key)
  if @index.find(hash, id => @records.at(id).text == key) is some(id) { return id }

  id = @records.add(Record { text: key, hash, mentions: 0 })
  @index.insert_growing(id, other => @records.at(other).hash)
  id
}

// Counts one more layer that mentions the key.
pub fn Keys.hold(edit self, id: KeyId) { @records.at(id).mentions += 1 }

// Counts one fewer, and forgets the key after the last.
pub fn Keys.release(edit self, id: KeyId) {
  @records.at(id).mentions -= 1
  if @records.at(id).mentions > 0 { return }

  @index.remove_shrinking(id, other => @records.at(other).hash)
  @records.at(id).text = ""
  @records.release(id)
}

pub fn Keys.text(self, id: KeyId) -> Str { @records.at(id).text }
