// The entries of every layer below the root. The tables hold only ids, so a value is stored once,
// however many tables lead to it.
import ./hash_table { HashTable, Id }
import ./key_hash { Hasher }
import ./keys { KeyId }
import ./pool { Pool }

// An entry with no value hides its key. `layer` is the position of the layer that it belongs to.
pub data Entry<V: Owned> { key: KeyId, layer: u32, value: V? }

// A key, with its place in every table of entries.
pub data Probe { key: KeyId, hash: u64 }

pub type Entries<V: Owned> { hasher: Hasher, pool: Pool<Entry<V>> }

pub fn Entries.new(hasher: Hasher) -> Entries<V> { Entries { hasher, pool: Pool.new() } }

pub inline fn Entries.at(self, id: Id) -> edit Entry<V> { @pool.at(id) }

pub inline fn Entries.probe(self, key: KeyId) -> Probe { Probe { key, hash: @hasher.scatter(key) } }

// Returns the entry that a table has for a key.
pub inline fn Entries.find_in(self, ids: HashTable, probe: Probe) -> Id? {
  ids.find(probe.hash, id => @pool.get(id)?.key == probe.key)
}

// Adds an entry to its layer's own table.
pub fn Entries.add(edit self, edit own: HashTable, take entry: Entry<V>) -> Id {
  id = @pool.add(entry)
  own.insert_growing(id, other => @hash_of(other))
  id
}

// Removes an entry from its layer's own table, and returns its value.
pub fn Entries.remove(edit self, edit own: HashTable, id: Id) -> V? {
  own.remove_shrinking(id, other => @hash_of(other))
  @pool.release(id)
  @at(id).value.take()
}

inline fn Entries.hash_of(self, id: Id) -> u64 { @probe(@at(id).key).hash }
