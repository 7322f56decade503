// What Keys keeps true, so that a key has one id, and a search finds it.
part of keys

spec fn Keys.is_sound(self) -> Bool {
  opaque

  (every key: Text {
    if @ids.get(key) is some(id) { @texts.get(id) == key }
  })
    and (every id: KeyId { @keeps(id) })
    and every id: KeyId { @keeps_root_entry(id) }
}

spec fn Keys.keeps(self, id: KeyId) -> Bool {
  // The index's candidate may be a free record, so that mustn't look like a key.
  key = @texts.get(id) else {
    return not @records.taken.has(id)
      and not @index.hashes.has(id)
      and if @records.items.get(id) is some(record) { record.key.inline_text() is none }
  }

  @ids.get(key) == id
    and @records.taken.has(id)
    and id < @records.items.size
    and @index.hashes.get(id) == @hasher.hash_of(key)
    and stores(@records.items[id].key, key, @long_texts, @hasher)
}

spec fn stores(stored: StoredKey, key: Text, long_texts: Pool<Text>, hasher: Hasher) -> Bool {
  if key.size <= max_inline_size {
    return stored.inline_text() == some(key.bytes) and not stored.is_long()
  }

  stored.is_long()
    and stored.inline_text() is none
    and stored.long_hash() == hasher.hash_of(key)
    and long_texts.taken.has(stored.text_id())
    and long_texts.items.get(stored.text_id()) == key
}

spec fn Keys.keeps_root_entry(self, id: KeyId) -> Bool {
  if @in_root.stored_hash(id) is some(hash) {
    @texts.has(id) and hash == @hasher.scatter_of(id)
  } else {
    not @texts.has(id) or @records.items.get(id) is some(record) and record.root_value is none
  }
}
