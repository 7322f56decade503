test "a steady turnover of entries needs no more memory" {
  var entries = Entries<Int>.new()
  for value in 0..100 {
    id = entries.add(Entry { key: "phone", hash: 0, layer: 0, value })
    expect entries.remove(id) == value
  }

  expect entries.list.size == 1
}

test "keys with the same hash are told apart" {
  var entries = Entries<Int>.new(), ids = HashTable.new(2)
  for key in ["phone", "fax"] {
    ids.insert(7, entries.add(Entry { key, hash: 7, layer: 0, value: 0 }))
  }

  expect entries.find_in(ids, 7, "phone") == 0 and entries.find_in(ids, 7, "fax") == 1
  expect entries.find_in(ids, 7, "email") is none
}
