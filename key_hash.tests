test "every byte of a key, and its size, affects the hash" {
  hasher = Hasher.new(0)
  var hashes = List<u64>()
  for size in 0..70 {
    var key = List.filled(size, u8(0))
    hashes.push(hasher.hash(key))
    for at in 0..size {
      key[at] = 1
      hashes.push(hasher.hash(key))
      key[at] = 0
    }
  }

  expect Set.of(hashes).size == hashes.size
}

test "another seed gives another hash" {
  key = each("", "a", "phone", "contact.phone", "contact.phone.after_hours")
  expect Hasher.new(1).hash(key) != Hasher.new(2).hash(key)
}

// The index takes its bucket from the bottom of the hash, and its slot from the top.
test "similar keys spread evenly over both ends of the hash" {
  hasher = Hasher.new(0)
  prefix = each("", "page.", "wording.brochure.page.", "wording.".repeat(7))
  var by_top = [0; 16], by_bottom = [0; 16]
  for number in 0..4096 {
    hash = hasher.hash("{prefix}{number}")
    by_top[Int(hash >> 60)] += 1
    by_bottom[Int(hash & 15)] += 1
  }

  // Each count should be within four standard deviations of 256.
  expect by_top.all(count => 194 <= count <= 318)
  expect by_bottom.all(count => 194 <= count <= 318)
}
