test "a key that was added is never ruled out" (keys: List<KeyId>, count: u8) {
  var filter = KeyFilter.new(Int(count) + 1)
  for key in keys { filter.add(key) }
  expect not keys.any(key => filter.rules_out(key))

  filter.clear()
  expect keys.all(key => filter.rules_out(key))
}

test "a filter with no memory rules nothing out" (key: KeyId) {
  expect not KeyFilter.new(0).rules_out(key)
}

test "it rules out nearly every other key, however the ids are spaced" {
  spacing = each(1, 7, 55, 64)
  var filter = KeyFilter.new(64)
  for number in 0..64 { filter.add(KeyId(number * spacing)) }

  var passed = 0
  for key in 0..5000 { passed += Int(not filter.rules_out(KeyId(key))) }
  expect passed <= 64 + 5000 / 40
}
