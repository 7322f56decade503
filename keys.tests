test "a key is kept until its last mention goes" {
  root_goes_first = each(false, true)
  var keys = Keys<Int>.new(Hasher.new(0))
  id = keys.find_or_add("phone")
  _ = keys.mention_in_root(id, each(none, 5))
  expect keys.find_or_add("phone") == id
  keys.add_override(id)

  if root_goes_first { _ = keys.remove_from_root(id) } else { keys.remove_override(id) }
  expect keys.find("phone") == id and keys.find("fax") is none
  if root_goes_first { keys.remove_override(id) } else { _ = keys.remove_from_root(id) }
  expect keys.find("phone") is none and keys.index.size == 0
}

test "the root's table shrinks when its entries are removed" {
  var keys = Keys<Int>.new(Hasher.new(0))
  for number in 0..500 {
    _ = keys.mention_in_root(keys.find_or_add("{number}"), number)
  }

  for number in 1..500 { _ = keys.remove_from_root(try keys.find("{number}")) }
  expect keys.in_root.bytes() <= 80 and keys.index.size == 1
  expect keys.root_value(try keys.find("0")) == 0
}

test "long keys with the same hash are told apart" {
  var keys = Keys<Int>.new(Hasher.new(0))
  (phone, fax) = ("phone".repeat(12), "fax".repeat(20))
  expect keys.add(fax, keys.hasher.hash(phone)) == 0 and keys.find(phone) is none
  expect keys.find_or_add(phone) == 1 and keys.find(phone) == 1
}

test "keys that differ only in size are told apart, and keep their text" {
  letter = each("k", "\u{0}", "é")
  var keys = Keys<Int>.new(Hasher.new(0))
  for count in 0..70 { expect keys.find_or_add(letter.repeat(count)) == count }
  for count in 0..70 {
    (id, key) = (KeyId(count), letter.repeat(count))
    expect keys.look_up(key)?.id == id and keys.text(id) == key
    for other in 0..70 { expect keys.is_id_of(KeyId(other), key) == (other == count) }
  }
}

test "the quick search agrees with the plain one, for keys that are there and that aren't" {
  var keys = Keys<Int>.new(Hasher.new(each(0, 1)))
  texts = List.filled_by(2000, number => "{number}".pad_start(number % 60, '.'))
  for text in texts[..1000] { _ = keys.find_or_add(text) }
  expect texts.any(text => keys.index.may_have_spilled(keys.hasher.hash(text)))
  for at, text in texts {
    expected = if at < 1000 { KeyId(at) } else { none }
    expect keys.find(text) == expected and keys.look_up(text)?.id == expected
  }
}

test "a key that's gone isn't found, though the index still leads to its record" {
  var keys = Keys<Int>.new(Hasher.new(0))
  expect keys.look_up("contact.phone") is none
  id = keys.find_or_add("contact.phone")
  keys.add_override(id)
  keys.remove_override(id)
  expect keys.index.candidate(keys.hasher.hash("contact.phone")) == id
  expect keys.look_up("contact.phone") is none
}

test "a long key's text is freed with it" {
  var keys = Keys<Int>.new(Hasher.new(0))
  for number in 0..10 {
    id = keys.find_or_add("{number}".repeat(60))
    keys.add_override(id)
    expect keys.records.at(id).key.text_id() == 0
    keys.remove_override(id)
    expect keys.long_texts.at(0) == ""
  }
}

test "keys that were chosen to collide under one seed don't under another" {
  prefix = each("", "contact.", "wording.brochure.page.", "wording.".repeat(7))

  // These all fall in one bucket of an index for 32 keys.
  known = Hasher.new(0)
  candidates = List.filled_by(1000, number => "{prefix}{number}")
  hostile = candidates.filter(key => known.hash(key) & 7 == 0)[..32]

  var unseeded = Keys<Int>.new(known), seeded = Keys<Int>.new(Hasher.new(0x5eed))
  for key in hostile { expect unseeded.find_or_add(key) == seeded.find_or_add(key) }
  expect hostile.count(key => unseeded.has_spilled(key)) >= 24
  expect hostile.count(key => seeded.has_spilled(key)) <= 4
}

fn Keys.has_spilled(self, key: Str) -> Bool { @index.candidate(@hasher.hash(key)) != @find(key) }
