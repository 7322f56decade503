// The entries of every layer below the root. The tables hold only ids, so a value is stored once,
// however many tables lead to it.
import ./hash_table { HashTable, Id }
import ./key_hash { Hasher }
import ./keys { KeyId }
import ./pool { Pool }

// An entry with no value hides its key. `layer` is the position of the layer that it belongs to.
pub data Entry<V: Owned> { key: KeyId, layer: u32, value: V? }

// A key, with its place in every table of entries.
pub data Probe { key: KeyId, hash: u64 }

pub type Entries<V: Owned> { pub readonly hasher: Hasher, pub readonly pool: Pool<Entry<V>> }

// Returns none unless the entry is in use.
pub spec fn Entries.entry(self, id: Id) -> Entry<V>? {
  if @pool.taken.has(id) { @pool.items.get(id) } else { none }
}

// Whether a table has just these entries, each under its key's hash.
pub spec fn Entries.are_listed(self, table: HashTable, ids: SpecMap<KeyId, Id>) -> Bool {
  (every key: KeyId {
    if ids.get(key) is some(id) {
      @entry(id) is some(entry)
        and entry.key == key
        and table.stored_hash(id) == @hasher.scatter_of(key)
    }
  })
    and every id: Id {
      if table.stored_hash(id) is not none {
        @entry(id) is some(entry) and ids.get(entry.key) == id
      }
    }
}

pub spec fn Entries.is_probe(self, probe: Probe) -> Bool {
  probe.hash == @hasher.scatter_of(probe.key)
}

pub fn Entries.new(hasher: Hasher) -> Entries<V> {
  claim result.hasher == hasher and every id: Id { result.entry(id) is none }

  Entries { hasher, pool: Pool.new() }
}

pub inline fn Entries.at(self, id: Id) -> read Entry<V> { @pool.at(id) }

pub inline fn Entries.probe(self, key: KeyId) -> Probe {
  claim result.key == key and @is_probe(result)

  Probe { key, hash: @hasher.scatter(key) }
}

// Returns the entry that a table has for a key.
pub inline fn Entries.find_in(self, ids: HashTable, probe: Probe) -> Id? {
  claim if result is some(id) {
    ids.stored_hash(id) is not none and @pool.items.get(id)?.key == probe.key
  }

  claim if result is none {
    every id: Id {
      ids.stored_hash(id) != probe.hash or @pool.items.get(id)?.key != probe.key
    }
  }

  ids.find(probe.hash, id => @pool.get(id)?.key == probe.key)
}

// Returns the value that an entry had.
pub fn Entries.replace_value(edit self, id: Id, take value: V?) -> V? {
  claim @hasher == old @hasher
  claim every other: Id {
    other == id or identical(@entry(other), (old self).entry(other))
  }

  claim if (old self).entry(id) is some(was) {
    identical(result, was.value) and identical(@entry(id), some(Entry { ..was, value: old value }))
  } else {
    @entry(id) is none
  }

  replace(edit @pool.at(id).value, value)
}

// Whether a table's entries are all in use, and each is under its key's hash.
pub spec fn Entries.are_hashed_in(self, table: HashTable) -> Bool {
  every id: Id {
    if table.stored_hash(id) is some(hash) {
      @entry(id) is some(entry) and hash == @hasher.scatter_of(entry.key)
    }
  }
}

// Adds an entry to its layer's own table.
internal fn Entries.add(edit self, edit own: HashTable, take entry: Entry<V>) -> Id {
  proved require @are_hashed_in(own)
  claim @hasher == old @hasher and (old self).entry(result) is none
  claim every id: Id {
    identical(@entry(id), if id == result { some(old entry) } else { (old self).entry(id) })
  }

  claim every id: Id {
    own.stored_hash(id)
      == if id == result { @hasher.scatter_of(old entry.key) } else { (old own).stored_hash(id) }
  }

  id = @pool.add(entry)
  own.insert_growing(id, other => @hash_of(other))
  id
}

// Removes an entry from its layer's own table, and returns its value.
internal fn Entries.remove(edit self, edit own: HashTable, id: Id) -> V? {
  proved require @are_hashed_in(own) and own.stored_hash(id) is not none
  claim @hasher == old @hasher
    and (old self).entry(id) is some(was)
    and identical(result, was.value)
  claim every other: Id {
    identical(@entry(other), if other == id { none } else { (old self).entry(other) })
  }

  claim every other: Id {
    own.stored_hash(other) == if other == id { none } else { (old own).stored_hash(other) }
  }

  own.remove_shrinking(id, other => @hash_of(other))
  @pool.release(id)
  @pool.at(id).value.take()
}

inline fn Entries.hash_of(self, id: Id) -> u64 { @probe(@at(id).key).hash }
