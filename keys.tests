test "a key is kept until its last mention goes" {
  var keys = Keys.new(Hasher.new(0))
  id = keys.find_or_add("phone")
  keys.hold(id)
  expect keys.find_or_add("phone") == id
  keys.hold(id)

  keys.release(id)
  expect keys.find("phone") == id and keys.find("fax") is none
  keys.release(id)
  expect keys.find("phone") is none and keys.index.size == 0
}

test "keys with the same hash are told apart" {
  var keys = Keys.new(Hasher.new(0))
  for text in ["fax", "email"] {
    id = keys.records.add(Record { text, hash: keys.hasher.hash("phone"), mentions: 1 })
    keys.index.insert_growing(id, other => keys.records.at(other).hash)
  }

  expect keys.find("phone") is none
  expect keys.find_or_add("phone") == 2 and keys.find("phone") == 2
}
