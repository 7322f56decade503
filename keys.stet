// Every key that a layer mentions, stored once, together with the root layer's table. A lookup
// turns its key into an id here, so the other layers' tables never compare text. Most answers come
// from the root, so its value is kept beside the key, which the lookup has just read.

part proofs/keys

import ./hash_table { HashTable, Id, Ids }
import ./key_hash { Hasher }
import ./key_index { KeyIndex }
import ./pool { Pool }
import ./stored_key { StoredKey, max_inline_size }

pub type KeyId = Id

// `overrides` counts the layers below the root that set or hide the key. The key comes last, so
// that a short one leaves the end of the record unread.
pub type Record<V: Owned> { pub readonly root_value: V? = none, overrides: u32 = 0, key: StoredKey }

pub data Found<V: Owned> { id: KeyId, record: read Record<V> }

// `in_root` has the keys that the root mentions. It hides those that have no `root_value`.
pub type Keys<V: Owned> {
  pub readonly hasher: Hasher,
  index: KeyIndex,
  records: Pool<Record<V>>,
  long_texts: Pool<Text>,
  in_root: HashTable,
  // Each key's id, and the reverse.
  pub readonly ids: ProofOnly<SpecMap<Text, KeyId>> = proof_only(SpecMap()),
  pub readonly texts: ProofOnly<SpecMap<KeyId, Text>> = proof_only(SpecMap()),
}
  claim @is_sound()

// All that's known of a key, apart from its text.
pub spec data Usage<V: Owned> { is_in_root: Bool, root_value: V?, overrides: Int }

// Returns none if no key has this id.
pub spec fn Keys.usage(self, id: KeyId) -> Usage<V>? {
  opaque

  claim (result is not none) == @texts.has(id)

  if not @texts.has(id) { return none }
  record = @records.items[id]
  Usage {
    is_in_root: @in_root.stored_hash(id) is not none,
    root_value: record.root_value,
    overrides: record.overrides,
  }
}

// Whether a change left all the other keys as they were, and gave this one a usage. With none, it's
// forgotten.
pub spec fn Keys.is_changed_from(self, before: Keys<V>, id: KeyId, usage: Usage<V>?) -> Bool {
  @hasher == before.hasher
    and (every other: KeyId {
      identical(@usage(other), if other == id { usage } else { before.usage(other) })
    })
    and every key: Text {
      @ids.get(key)
        == if usage is none and before.ids.get(key) == id { none } else { before.ids.get(key) }
    }
}

// No two keys have the same id.
pub proof fn ids_are_distinct<V: Owned>(keys: Keys<V>) {
  claim every key: Text {
    if keys.ids.get(key) is some(id) { keys.texts.get(id) == key and keys.usage(id) is not none }
  }
}

// A key is forgotten as soon as no layer mentions it.
pub spec fn Usage.if_used(self) -> Usage<V>? {
  if @is_in_root or @overrides > 0 { self } else { none }
}

pub fn Keys.new(hasher: Hasher) -> Keys<V> {
  claim result.hasher == hasher
  claim every key: Text { not result.ids.has(key) }
  claim every id: KeyId { result.usage(id) is none }

  Keys {
    hasher,
    index: KeyIndex.new(),
    records: Pool.new(),
    long_texts: Pool.new(),
    in_root: HashTable.new(0),
  }
}

// The usual sizes each get their own copy of the search, so that it tests the size only once.
pub inline fn Keys.look_up(self, key: Str) -> Found<V>? {
  from self
  claim result?.id == @ids.get(key)
  claim if result is some(found) {
    @usage(found.id) is some(usage) and identical(found.record.root_value, usage.root_value)
  }

  if 16 <= key.size <= 48 {
    @look_up_by(key, stored => stored.equals_blocks(key))
  } else if key.size < 16 {
    @look_up_by(key, stored => stored.equals_words(key))
  } else {
    @found(try @find(key))
  }
}

inline fn Keys.look_up_by(self, key: Str, is_key: fn(StoredKey) -> Bool) -> Found<V>? {
  from self

  hash = @hasher.hash(key)
  id = @index.candidate(hash)
  if @records.get(id) is some(record) and is_key(record.key) { return Found { id, record } }
  if @index.may_have_spilled(hash) { @found(try @find_hashed(key, hash)) } else { none }
}

inline fn Keys.found(self, id: KeyId) -> Found<V> { Found { id, record: @records.at(id) } }

// This is the plain search, which finds the same id as `look_up`.
pub fn Keys.find(self, key: Str) -> KeyId? {
  claim result == @ids.get(key)

  @find_hashed(key, @hasher.hash(key))
}

fn Keys.find_hashed(self, key: Str, hash: u64) -> KeyId? {
  proved require hash == @hasher.hash_of(key)
  claim result == @ids.get(key)

  @index.find(hash, id => @is_id_of(id, key))
}

inline fn Keys.is_id_of(self, id: KeyId, key: Str) -> Bool {
  claim if @texts.has(id) { result == (@texts[id] == key) }

  record = @records.get(id) else return false
  if key.size <= max_inline_size { return record.key.equals(key) }
  record.key.is_long() and @long_texts.get(record.key.text_id()) == key
}

// Returns a key's id, and adds the key if it's new. A layer then has to mention a new one.
pub fn Keys.find_or_add(edit self, key: Str) -> KeyId {
  claim if (old @ids).get(key) is some(id) {
    result == id and identical(self, old self)
  } else {
    @is_added_to(old self, result, key)
  }

  hash = @hasher.hash(key)
  @find_hashed(key, hash) else @add(key, hash)
}

pub spec fn Keys.is_added_to(self, before: Keys<V>, id: KeyId, key: Str) -> Bool {
  unused = Usage<V> { is_in_root: false, root_value: none, overrides: 0 }
  @hasher == before.hasher
    and before.usage(id) is none
    and (every other: KeyId {
      identical(@usage(other), if other == id { unused } else { before.usage(other) })
    })
    and every other: Text {
      @ids.get(other) == if other == key { id } else { before.ids.get(other) }
    }
}

fn Keys.add(edit self, key: Str, hash: u64) -> KeyId {
  proved require hash == @hasher.hash_of(key) and not @ids.has(key)
  claim @is_added_to(old self, result, key)

  stored = if key.size <= max_inline_size {
    StoredKey.short(key)
  } else {
    StoredKey.long(@long_texts.add(key), hash)
  }

  id = @records.add(Record { key: stored })
  @index.insert(id, other => @records.at(other).hash(@hasher))
  @ids = proof_only(@ids.with_entry(key, id))
  @texts = proof_only(@texts.with_entry(id, key))
  id
}

fn Record.hash(self, hasher: Hasher) -> u64 {
  if @key.is_long() { @key.long_hash() } else { hasher.hash(@key.short_bytes()) }
}

pub fn Keys.text(self, id: KeyId) -> Str {
  claim if @texts.has(id) { result == @texts[id] }

  stored = @records.at(id).key
  if stored.is_long() { return @long_texts.at(stored.text_id()) }
  stored.short_bytes().utf8() else panic("the key was text when it was stored")
}

pub inline fn Keys.is_overridden(self, id: KeyId) -> Bool {
  claim if @usage(id) is some(usage) { result == (usage.overrides > 0) }

  @records.at(id).overrides > 0
}

internal fn Keys.add_override(edit self, id: KeyId) {
  proved require @usage(id) is not none
  claim (old self).usage(id) is some(was)
    and @is_changed_from(old self, id, Usage { ..was, overrides: was.overrides + 1 })

  @records.at(id).overrides += 1
}

internal fn Keys.remove_override(edit self, id: KeyId) {
  proved require @usage(id) is not none
  claim (old self).usage(id) is some(was)
    and @is_changed_from(old self, id, Usage { ..was, overrides: was.overrides - 1 }.if_used())

  @records.at(id).overrides -= 1
  @forget_if_unused(id)
}

pub inline fn Keys.root_value(self, id: KeyId) -> read V? {
  claim if @usage(id) is some(usage) { identical(result, usage.root_value) }

  if @records.at(id).root_value is some(value) { value } else { none }
}

pub fn Keys.is_in_root(self, id: KeyId) -> Bool {
  claim if @usage(id) is some(usage) { result == usage.is_in_root }

  @records.at(id).root_value is not none or @in_root.has(@hasher.scatter(id), id)
}

pub inline fn Keys.ids_in_root(self) -> Ids {
  claim every id: KeyId {
    result.is_to_come(id) == (@usage(id) is some(usage) and usage.is_in_root)
  }

  @in_root.ids()
}

// Sets a key in the root, or hides it if the value is none. Returns the value that it had.
internal fn Keys.mention_in_root(edit self, id: KeyId, take value: V?) -> V? {
  proved require @usage(id) is not none
  claim (old self).usage(id) is some(was)
    and identical(result, was.root_value)
    and @is_changed_from(old self, id, Usage { ..was, is_in_root: true, root_value: old value })

  if not @is_in_root(id) { @in_root.insert_growing(id, other => @hasher.scatter(other)) }
  replace(edit @records.at(id).root_value, value)
}

internal fn Keys.remove_from_root(edit self, id: KeyId) -> V? {
  proved require @usage(id) is some(usage) and usage.if_used() is not none
  claim (old self).usage(id) is some(was)
    and identical(result, was.root_value)
    and @is_changed_from(
      old self,
      id,
      Usage { ..was, is_in_root: false, root_value: none }.if_used(),
    )

  if not @is_in_root(id) { return none }

  @in_root.remove_shrinking(id, other => @hasher.scatter(other))
  value = @records.at(id).root_value.take()
  @forget_if_unused(id)
  value
}

fn Keys.forget_if_unused(edit self, id: KeyId) {
  proved require @usage(id) is not none
  claim (old self).usage(id) is some(was) and @is_changed_from(old self, id, was.if_used())

  if @is_overridden(id) or @is_in_root(id) { return }

  @index.remove(id, other => @records.at(other).hash(@hasher))
  stored = replace(edit @records.at(id).key, StoredKey.free())
  if stored.is_long() {
    @long_texts.at(stored.text_id()) = ""
    @long_texts.release(stored.text_id())
  }

  @records.release(id)
  @ids = proof_only(@ids.without(@texts[id]))
  @texts = proof_only(@texts.without(id))
}
