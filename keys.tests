test "a key is kept until its last mention goes" {
  root_goes_first = each(false, true)
  var keys = Keys<Int>.new(Hasher.new(0))
  id = keys.find_or_add("phone")
  _ = keys.mention_in_root(id, each(none, 5))
  expect keys.find_or_add("phone") == id
  keys.add_override(id)

  if root_goes_first { _ = keys.remove_from_root(id) } else { keys.remove_override(id) }
  expect keys.find("phone") == id and keys.find("fax") is none
  if root_goes_first { keys.remove_override(id) } else { _ = keys.remove_from_root(id) }
  expect keys.find("phone") is none and keys.index.size == 0
}

test "the root's table shrinks when its entries are removed" {
  var keys = Keys<Int>.new(Hasher.new(0))
  for number in 0..500 {
    _ = keys.mention_in_root(keys.find_or_add("{number}"), number)
  }

  for number in 1..500 { _ = keys.remove_from_root(try keys.find("{number}")) }
  expect keys.in_root.bytes() <= 80 and keys.index.bytes() <= 80
  expect keys.root_value(try keys.find("0")) == 0
}

test "keys with the same hash are told apart" {
  var keys = Keys<Int>.new(Hasher.new(0))
  for text in ["fax", "email"] {
    id = keys.records.add(Record { text, hash: keys.hasher.hash("phone") })
    keys.index.insert_growing(id, other => keys.records.at(other).hash)
  }

  expect keys.find("phone") is none
  expect keys.find_or_add("phone") == 2 and keys.find("phone") == 2
}
