// Tries each way of comparing that suits the key's size.
fn expect_equality(stored: StoredKey, key: [u8], is_equal: Bool) {
  expect stored.equals(key) == is_equal
  if key.size <= 16 { expect stored.equals_words(key) == is_equal }
  if key.size >= 16 { expect stored.equals_blocks(key) == is_equal }
}

test "a difference in any byte makes keys unequal" {
  size = each(0..=max_inline_size)
  key = "abcdefg".repeat(7)[..size]
  stored = StoredKey.short(key)
  expect stored.short_bytes() == key.bytes
  expect_equality(stored, key, true)
  for at in 0..size {
    var other = copy key.bytes
    other[at] ^= 1
    expect_equality(stored, other, false)
  }
}

test "a key of zeros equals only the one of its own size" {
  zeros = "\u{0}".repeat(each(0..=max_inline_size))
  for size in 0..=max_inline_size {
    expect_equality(StoredKey.short("\u{0}".repeat(size)), zeros, size == zeros.size)
  }

  expect_equality(StoredKey.long(0, 0), zeros, false)
  expect_equality(StoredKey.free(), zeros, false)
}

test "a long key keeps its text's id and its hash" (text_id: Id, hash: u64) {
  stored = StoredKey.long(text_id, hash)
  expect stored.is_long() and stored.text_id() == text_id and stored.long_hash() == hash
}
