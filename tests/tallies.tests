// These callers read without counting, and then pass on each office's tally in turn.
import layered { LayeredMap }

test "the office with the largest tally keeps the table, in any order" {
  var map = LayeredMap<Int>.new("Board", 48)
  offices = ["France", "Japan", "Canada"].map(name => map.add_layer(map.root(), name))
  order = each([0, 1, 2], [0, 2, 1], [1, 0, 2], [1, 2, 0], [2, 0, 1], [2, 1, 0])
  for round in 1..=100 {
    for at in order {
      map.count_lookups(offices[at], if at == 0 { 60_000 } else { 20_000 })
    }

    if round >= 10 {
      expect offices.map(office => map.is_merged(office)) == [true, false, false]
    }
  }

  expect map.lookups(offices[0]) == 6_000_000
}

test "the busiest of 600 tallied offices get tables, and again once the traffic shifts" {
  var map = LayeredMap<Int>.new("Board", 31_680)
  region = map.add_layer(map.root(), "region")
  for number in 0..44 { map.set(region, "{number}", number) }
  offices = List.filled_by(600, _ => map.add_layer(region, "office"))
  numbers = List.filled_by(600, at => at + 1)
  order = each(numbers, numbers.reversed())

  for _ in 0..20 {
    for n in order { map.count_lookups(offices[n - 1], u32(150_000 / n)) }
  }

  expect offices.first_items(30).all(office => map.is_merged(office))
  for _ in 0..20 {
    for n in order { map.count_lookups(offices[n - 1], u32(150_000 / (601 - n))) }
  }

  expect offices.last_items(30).all(office => map.is_merged(office))
}
