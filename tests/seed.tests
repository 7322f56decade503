import layered { Layer, LayeredMap, Options }

// `each` goes through a table in the order of its hashes, which is how a caller can see the seed.
fn listing_order(seed: u64, is_in_root: Bool) -> List<Text> {
  var map = LayeredMap<Int>.new("board", 0, Options { seed })
  layer = if is_in_root { map.root() } else { map.add_layer(map.root(), "office") }
  for number in 0..100 { map.set(layer, "{number}", number) }

  var keys = List<Text>()
  map.each(layer, (key, _) => keys.push(key))
  keys
}

test "the seed decides where a key goes, in the root's table and in an office's" {
  is_in_root = each(true, false)
  seed: u64 = each(1, 2, 1 << 32, 1 << 63)
  expect listing_order(seed, is_in_root) == listing_order(seed, is_in_root)
  expect listing_order(seed, is_in_root) != listing_order(0, is_in_root)
}
