// Every key that a layer mentions, stored once, together with the root layer's table. A lookup
// turns its key into an id here, so the other layers' tables never compare text. Most answers come
// from the root, so its value is kept beside the key, which the lookup has just read.
import ./hash_table { HashTable, Id }
import ./key_hash { Hasher }
import ./pool { Pool }

pub type KeyId = Id

// `overrides` counts the layers below the root that set or hide the key.
type Record<V: Owned> { text: Text, hash: u64, overrides: u32 = 0, root_value: V? = none }

// `in_root` has the keys that the root mentions. It hides those that have no `root_value`.
pub type Keys<V: Owned> {
  hasher: Hasher,
  index: HashTable,
  records: Pool<Record<V>>,
  in_root: HashTable,
}

pub fn Keys.new(hasher: Hasher) -> Keys<V> {
  Keys { hasher, index: HashTable.new(0), records: Pool.new(), in_root: HashTable.new(0) }
}

pub inline fn Keys.find(self, key: Str) -> KeyId? {
  @index.find(@hasher.hash(key), id => @records.at(id).text == key)
}

// Returns a key's id, and adds the key if it's new. A layer then has to mention a new one.
pub fn Keys.find_or_add(edit self, key: Str) -> KeyId {
  hash = @hasher.hash(key)
  if @index.find(hash, id => @records.at(id).text == key) is some(id) { return id }

  id = @records.add(Record { text: key, hash })
  @index.insert_growing(id, other => @records.at(other).hash)
  id
}

pub fn Keys.text(self, id: KeyId) -> Str { @records.at(id).text }

pub inline fn Keys.is_overridden(self, id: KeyId) -> Bool { @records.at(id).overrides > 0 }

pub fn Keys.add_override(edit self, id: KeyId) { @records.at(id).overrides += 1 }

pub fn Keys.remove_override(edit self, id: KeyId) {
  @records.at(id).overrides -= 1
  @forget_if_unused(id)
}

pub inline fn Keys.root_value(self, id: KeyId) -> read V? {
  if @records.at(id).root_value is some(value) { value } else { none }
}

pub fn Keys.is_in_root(self, id: KeyId) -> Bool {
  @records.at(id).root_value is not none or @in_root.has(@hasher.scatter(id), id)
}

pub inline fn Keys.each_in_root<V: Owned, E>(self, visit: fn(KeyId) fails E) fails E {
  @in_root.each(visit)
}

// Sets a key in the root, or hides it if the value is none. Returns the value that it had.
pub fn Keys.mention_in_root(edit self, id: KeyId, take value: V?) -> V? {
  if not @is_in_root(id) { @in_root.insert_growing(id, other => @hasher.scatter(other)) }
  replace(edit @records.at(id).root_value, value)
}

pub fn Keys.remove_from_root(edit self, id: KeyId) -> V? {
  if not @is_in_root(id) { return none }

  @in_root.remove_shrinking(id, other => @hasher.scatter(other))
  value = @records.at(id).root_value.take()
  @forget_if_unused(id)
  value
}

fn Keys.forget_if_unused(edit self, id: KeyId) {
  if @is_overridden(id) or @is_in_root(id) { return }

  @index.remove_shrinking(id, other => @records.at(other).hash)
  @records.at(id).text = ""
  @records.release(id)
}
