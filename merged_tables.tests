fn two_layers(allowance: Size) -> MergedTables {
  var merged = MergedTables.new(allowance)
  merged.add_layer()
  merged.add_layer()
  merged
}

test "a table opens only if it fits in what's left" {
  var merged = two_layers(80)
  expect merged.open(0, 8) and merged.used == 80
  expect not merged.open(1, 1)
  merged.close(0)
  expect not merged.open(1, 9)
  expect merged.open(1, 1) and merged.used == 40
}

test "a table that runs out of room is closed, and stays closed" {
  var merged = two_layers(1000)
  expect merged.open(0, 4)
  for id in 0..5 { merged.redirect(0, 0, none, Id(id)) }
  expect merged.of(0).size == 5
  for id in 5..7 { merged.redirect(0, 0, none, Id(id)) }
  expect not merged.has(0) and merged.used == 0
}

test share {
  [], 100            => []
  [40, 40], 0        => [0, 0]
  [40, 40, 40], 80   => [40, 40, 0]
  [80, 80, 40], 120  => [80, 0, 40]
  [200, 40, 40], 100 => [0, 40, 40]
}
