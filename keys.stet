// Every key that a layer mentions, stored once, together with the root layer's table. A lookup
// turns its key into an id here, so the other layers' tables never compare text. Most answers come
// from the root, so its value is kept beside the key, which the lookup has just read.
import ./hash_table { HashTable, Id }
import ./key_hash { Hasher }
import ./key_index { KeyIndex }
import ./pool { Pool }
import ./stored_key { StoredKey, max_inline_size }

pub type KeyId = Id

// `overrides` counts the layers below the root that set or hide the key. The key comes last, so
// that a short one leaves the end of the record unread.
pub type Record<V: Owned> { pub readonly root_value: V? = none, overrides: u32 = 0, key: StoredKey }

pub data Found<V: Owned> { id: KeyId, record: read Record<V> }

// `in_root` has the keys that the root mentions. It hides those that have no `root_value`.
pub type Keys<V: Owned> {
  hasher: Hasher,
  index: KeyIndex,
  records: Pool<Record<V>>,
  long_texts: Pool<Text>,
  in_root: HashTable,
}

pub fn Keys.new(hasher: Hasher) -> Keys<V> {
  Keys {
    hasher,
    index: KeyIndex.new(),
    records: Pool.new(),
    long_texts: Pool.new(),
    in_root: HashTable.new(0),
  }
}

// The usual sizes each get their own copy of the search, so that it tests the size only once.
pub inline fn Keys.look_up(self, key: Str) -> Found<V>? {
  from self

  if 16 <= key.size <= 48 {
    @look_up_by(key, stored => stored.equals_blocks(key))
  } else if key.size < 16 {
    @look_up_by(key, stored => stored.equals_words(key))
  } else {
    @found(try @find(key))
  }
}

inline fn Keys.look_up_by(self, key: Str, is_key: fn(StoredKey) -> Bool) -> Found<V>? {
  from self

  hash = @hasher.hash(key)
  id = @index.candidate(hash)
  if @records.get(id) is some(record) and is_key(record.key) { return Found { id, record } }
  if @index.may_have_spilled(hash) { @found(try @find_hashed(key, hash)) } else { none }
}

inline fn Keys.found(self, id: KeyId) -> Found<V> { Found { id, record: @records.at(id) } }

// This is the plain search, which finds the same id as `look_up`.
pub fn Keys.find(self, key: Str) -> KeyId? { @find_hashed(key, @hasher.hash(key)) }

fn Keys.find_hashed(self, key: Str, hash: u64) -> KeyId? {
  @index.find(hash, id => @is_id_of(id, key))
}

inline fn Keys.is_id_of(self, id: KeyId, key: Str) -> Bool {
  stored = @records.at(id).key
  if key.size <= max_inline_size { return stored.equals(key) }
  stored.is_long() and @long_texts.at(stored.text_id()) == key
}

// Returns a key's id, and adds the key if it's new. A layer then has to mention a new one.
pub fn Keys.find_or_add(edit self, key: Str) -> KeyId {
  hash = @hasher.hash(key)
  @find_hashed(key, hash) else @add(key, hash)
}

fn Keys.add(edit self, key: Str, hash: u64) -> KeyId {
  stored = if key.size <= max_inline_size {
    StoredKey.short(key)
  } else {
    StoredKey.long(@long_texts.add(key), hash)
  }

  id = @records.add(Record { key: stored })
  @index.insert(id, other => @records.at(other).hash(@hasher))
  id
}

fn Record.hash(self, hasher: Hasher) -> u64 {
  if @key.is_long() { @key.long_hash() } else { hasher.hash(@key.short_bytes()) }
}

pub fn Keys.text(self, id: KeyId) -> Str {
  stored = @records.at(id).key
  if stored.is_long() { return @long_texts.at(stored.text_id()) }
  stored.short_bytes().utf8() else panic("the key was text when it was stored")
}

pub inline fn Keys.is_overridden(self, id: KeyId) -> Bool { @records.at(id).overrides > 0 }

pub fn Keys.add_override(edit self, id: KeyId) { @records.at(id).overrides += 1 }

pub fn Keys.remove_override(edit self, id: KeyId) {
  @records.at(id).overrides -= 1
  @forget_if_unused(id)
}

pub inline fn Keys.root_value(self, id: KeyId) -> read V? {
  if @records.at(id).root_value is some(value) { value } else { none }
}

pub fn Keys.is_in_root(self, id: KeyId) -> Bool {
  @records.at(id).root_value is not none or @in_root.has(@hasher.scatter(id), id)
}

pub inline fn Keys.each_in_root<V: Owned, E>(self, visit: fn(KeyId) fails E) fails E {
  for id in @in_root.ids() { visit(id) }
}

// Sets a key in the root, or hides it if the value is none. Returns the value that it had.
pub fn Keys.mention_in_root(edit self, id: KeyId, take value: V?) -> V? {
  if not @is_in_root(id) { @in_root.insert_growing(id, other => @hasher.scatter(other)) }
  replace(edit @records.at(id).root_value, value)
}

pub fn Keys.remove_from_root(edit self, id: KeyId) -> V? {
  if not @is_in_root(id) { return none }

  @in_root.remove_shrinking(id, other => @hasher.scatter(other))
  value = @records.at(id).root_value.take()
  @forget_if_unused(id)
  value
}

fn Keys.forget_if_unused(edit self, id: KeyId) {
  if @is_overridden(id) or @is_in_root(id) { return }

  @index.remove(id, other => @records.at(other).hash(@hasher))
  stored = replace(edit @records.at(id).key, StoredKey.free())
  if stored.is_long() {
    @long_texts.at(stored.text_id()) = ""
    @long_texts.release(stored.text_id())
  }

  @records.release(id)
}
