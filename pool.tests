test "a steady turnover of items needs no more memory" {
  var pool = Pool<Int>.new()
  for value in 0..100 {
    id = pool.add(value)
    expect pool.at(id) == value
    pool.release(id)
  }

  expect pool.items.size == 1
}
