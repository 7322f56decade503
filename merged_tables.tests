import bytes

fn two_layers(allowance: Size) -> MergedTables {
  var merged = MergedTables.new(allowance)
  merged.add_layer()
  merged.add_layer()
  merged
}

test "a table opens only if it fits in what's left" {
  var merged = two_layers(96)
  expect merged.open(0, 8) and merged.used == 96
  expect not merged.open(1, 1)
  merged.close(0)
  expect not merged.open(1, 9)
  expect merged.open(1, 1) and merged.used == 48
}

test "a table takes as much memory as it reports" {
  small = try bytes.memory_size(Table.new(4096))
  large = try bytes.memory_size(Table.new(8192))
  expect large - small == bytes_for(8192) - bytes_for(4096)
}

test "a table that runs out of room is closed, and stays closed" {
  var merged = two_layers(1000)
  expect merged.open(0, 4)
  for id in 0..5 { merged.insert(0, Probe { key: 0, hash: 0 }, Id(id)) }
  expect merged.of(0).size == 5
  for id in 5..7 { merged.insert(0, Probe { key: 0, hash: 0 }, Id(id)) }
  expect not merged.has(0) and merged.used == 0
}

test "a filter doesn't fill up with keys that have come and gone" {
  var merged = two_layers(1000)
  expect merged.open(0, 16)
  merged.insert(0, Probe { key: 5000, hash: 0 }, 5000)
  for number in 0..1000 {
    probe = Probe { key: KeyId(number), hash: 0 }
    merged.insert(0, probe, probe.key)
    merged.remove(0, probe, probe.key, id => id)
    expect not merged.filter_of(0).rules_out(5000)
  }

  var passed = 0
  for key in 0..1000 { passed += Int(not merged.filter_of(0).rules_out(KeyId(key))) }
  expect passed <= 10
}
