test "a steady turnover of entries needs no more memory" {
  var entries = Entries<Int>.new(Hasher.new(0)), own = HashTable.new(0)
  for value in 0..100 {
    id = entries.add(edit own, Entry { key: 7, layer: 0, value })
    expect id == 0 and entries.remove(edit own, id) == value
  }
}

test "keys with the same hash are told apart" {
  var entries = Entries<Int>.new(Hasher.new(0)), ids = HashTable.new(2)
  for key in 0..2 {
    ids.insert(7, entries.pool.add(Entry { key: KeyId(key), layer: 0, value: 0 }))
  }

  expect entries.find_in(ids, Probe { key: 0, hash: 7 }) == 0
  expect entries.find_in(ids, Probe { key: 1, hash: 7 }) == 1
  expect entries.find_in(ids, Probe { key: 2, hash: 7 }) is none
}
