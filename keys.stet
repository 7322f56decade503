// Every key that a layer mentions, stored once, together with the root layer's table. A lookup
// turns its key into an id here, so the other layers' tables never compare text. Most answers come
// from the root, so its value is kept beside the key, which the lookup has just read.
import ./hash_table { HashTable, Id }
import ./key_hash { Hasher, PackedSize, Words, max_packed_size }
import ./key_index { KeyIndex }
import ./pool { Pool }

pub type KeyId = Id

// The size of a record whose key is too long to pack, and of one that's free. No packed key has
// either, so neither can match one.
const long_size: u8 = 254
const free_size: u8 = 255

// A long key's first word is its id in `long_texts`, and its second is its hash. `overrides` counts
// the layers below the root that set or hide the key.
type Record<V: Owned> { words: Words, size: u8, overrides: u32 = 0, root_value: V? = none }

inline fn Record.has_packed(self, words: Words, size: PackedSize) -> Bool {
  key_hash.are_equal(@words, words) and @size == u8(size)
}

fn Record.text_id(self) -> Id { Id(@words[0]) }

inline fn Record.hash(self) -> u64 {
  if @size == long_size { @words[1] } else { key_hash.hash_packed(@words, @size) }
}

// `in_root` has the keys that the root mentions. It hides those that have no `root_value`.
pub type Keys<V: Owned> {
  hasher: Hasher,
  index: KeyIndex,
  records: Pool<Record<V>>,
  long_texts: Pool<Text>,
  in_root: HashTable,
}

pub fn Keys.new(hasher: Hasher) -> Keys<V> {
  Keys {
    hasher,
    index: KeyIndex.new(),
    records: Pool.new(),
    long_texts: Pool.new(),
    in_root: HashTable.new(0),
  }
}

pub inline fn Keys.find(self, key: Str) -> KeyId? {
  if not 8 <= key.size <= max_packed_size { return @find_hashed(key, @hasher.hash(key)) }

  words = @hasher.pack(key)
  hash = key_hash.hash_packed(words, key.size)
  id = @index.candidate(hash)
  if @records.get(id) is some(record) and record.has_packed(words, key.size) { return id }
  if @index.may_have_spilled(hash) { @find_hashed(key, hash) } else { none }
}

fn Keys.find_hashed(self, key: Str, hash: u64) -> KeyId? {
  @index.find(hash, id => @is_id_of(id, key))
}

inline fn Keys.is_id_of(self, id: KeyId, key: Str) -> Bool {
  record = @records.at(id)
  if key.size <= max_packed_size { return record.has_packed(@hasher.pack(key), key.size) }
  record.size == long_size and @long_texts.at(record.text_id()) == key
}

// Returns a key's id, and adds the key if it's new. A layer then has to mention a new one.
pub fn Keys.find_or_add(edit self, key: Str) -> KeyId {
  hash = @hasher.hash(key)
  @find_hashed(key, hash) else @add(key, hash)
}

fn Keys.add(edit self, key: Str, hash: u64) -> KeyId {
  record: Record<V> = if key.size <= max_packed_size {
    Record { words: @hasher.pack(key), size: u8(key.size) }
  } else {
    Record { words: [u64(@long_texts.add(key)), hash, 0, 0, 0, 0], size: long_size }
  }

  id = @records.add(record)
  @index.insert(id, other => @records.at(other).hash())
  id
}

// A packed key has no text to return a borrow of, so it's lent to a closure.
pub fn Keys.with_text<V: Owned, E>(self, id: KeyId, use: fn(Str) fails E) fails E {
  record = @records.at(id)
  if record.size == long_size { return use(@long_texts.at(record.text_id())) }

  bytes = @hasher.unpack(record.words, record.size)
  use(bytes[..record.size].utf8() else panic("the key was text when it was packed"))
}

pub inline fn Keys.is_overridden(self, id: KeyId) -> Bool { @records.at(id).overrides > 0 }

pub fn Keys.add_override(edit self, id: KeyId) { @records.at(id).overrides += 1 }

pub fn Keys.remove_override(edit self, id: KeyId) {
  @records.at(id).overrides -= 1
  @forget_if_unused(id)
}

pub inline fn Keys.root_value(self, id: KeyId) -> read V? {
  if @records.at(id).root_value is some(value) { value } else { none }
}

pub fn Keys.is_in_root(self, id: KeyId) -> Bool {
  @records.at(id).root_value is not none or @in_root.has(@hasher.scatter(id), id)
}

pub inline fn Keys.each_in_root<V: Owned, E>(self, visit: fn(KeyId) fails E) fails E {
  @in_root.each(visit)
}

// Sets a key in the root, or hides it if the value is none. Returns the value that it had.
pub fn Keys.mention_in_root(edit self, id: KeyId, take value: V?) -> V? {
  if not @is_in_root(id) { @in_root.insert_growing(id, other => @hasher.scatter(other)) }
  replace(edit @records.at(id).root_value, value)
}

pub fn Keys.remove_from_root(edit self, id: KeyId) -> V? {
  if not @is_in_root(id) { return none }

  @in_root.remove_shrinking(id, other => @hasher.scatter(other))
  value = @records.at(id).root_value.take()
  @forget_if_unused(id)
  value
}

fn Keys.forget_if_unused(edit self, id: KeyId) {
  if @is_overridden(id) or @is_in_root(id) { return }

  @index.remove(id, other => @records.at(other).hash())
  edit record = @records.at(id)
  if record.size == long_size {
    @long_texts.at(record.text_id()) = ""
    @long_texts.release(record.text_id())
  }

  record.size = free_size
  @records.release(id)
}
