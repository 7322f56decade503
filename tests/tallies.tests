// These callers read without counting, and then pass on each office's tally in turn.
import layered { LayeredMap, Options }
import random
import ./offices { Offices, one_table }

test "the office with the largest tally keeps the table, in any order" {
  var map = LayeredMap<Int>.new("Board", one_table)
  offices = ["France", "Japan", "Canada"].map(name => map.add_layer(map.root(), name))
  order = each([0, 1, 2], [0, 2, 1], [1, 0, 2], [1, 2, 0], [2, 0, 1], [2, 1, 0])
  for round in 1..=100 {
    for at in order {
      map.count_lookups(offices[at], if at == 0 { 60_000 } else { 20_000 })
    }

    if round >= 10 {
      expect offices.map(office => map.is_merged(office)) == [true, false, false]
    }
  }

  expect map.lookups(offices[0]) == 6_000_000
}

test "the busiest of 600 tallied offices get tables, and again once the traffic shifts" {
  var map = LayeredMap<Int>.new("Board", 31_680)
  region = map.add_layer(map.root(), "region")
  for number in 0..44 { map.set(region, "{number}", number) }
  offices = List.filled_by(600, _ => map.add_layer(region, "office"))
  numbers = List.filled_by(600, at => at + 1)
  order = each(numbers, numbers.reversed())

  for _ in 0..20 {
    for n in order { map.count_lookups(offices[n - 1], u32(150_000 / n)) }
  }

  expect offices.first_items(30).all(office => map.is_merged(office))
  for _ in 0..20 {
    for n in order { map.count_lookups(offices[n - 1], u32(150_000 / (601 - n))) }
  }

  expect offices.last_items(30).all(office => map.is_merged(office))
}

test "steady tallies of any size and order give the tables to the clearly busiest" (seed: u32) {
  var rng = random.new(seed)
  room = rng.between(1, 5)
  var map = LayeredMap<Int>.new("Board", one_table * room, Options { rebalance_every: 0 })
  offices = List.filled_by(room + rng.between(1, 20), _ => map.add_layer(map.root(), "office"))
  for _ in 0..rng.below(40) { _ = map.add_layer(map.root(), "never counted") }

  // A tally may be a small part of the wait between rebalances, or many times as long.
  scale = 1000 << rng.below(12)
  for _ in 0..3 {
    // Each shift has other busy offices. The rest have up to a third as many lookups, or next to
    // none.
    var tallies = List.filled_by(offices.size, at => {
      if at < room { return rng.between(3 * scale, 6 * scale) }
      if rng.chance(0.2) { rng.below(3) } else { rng.between(scale / 2, scale) }
    })

    rng.shuffle(edit tallies)
    for round in 1..=20 {
      for at, office in offices {
        if rng.chance(0.2) { _ = map.get(offices[rng.below(offices.size)], "phone") }
        map.count_lookups(office, u32(tallies[at]))
      }

      if round >= 10 {
        expect offices.map(office => map.is_merged(office)) == tallies.map(tally => tally > scale)
      }
    }
  }
}

test "tallies fade only once an office has had two, or a whole wait has had none" {
  var map = LayeredMap<Int>.new("Board", one_table)
  (france, japan) = (map.add_layer(map.root(), "France"), map.add_layer(map.root(), "Japan"))
  map.count_lookups(france, 80_000)

  // The root's lookups set off a rebalance, and win no table.
  (calls, france_weight) = each((1, 80_000), (2, 40_000), (20_000, 40_000))
  for _ in 0..calls { map.count_lookups(map.root(), u32(20_000 / calls)) }

  is_enough = each(false, true)
  map.count_lookups(japan, u32(france_weight * 5 / 4 + Int(is_enough)))
  expect map.is_merged(japan) == is_enough
}

test "a call of rebalance fades a first tally, and setting the allowance fades nothing" {
  var t = Offices.new(one_table)
  for name in ["France", "Japan"] { t.add(name) }
  t.map.count_lookups(t.at("France"), 10_000)
  t.map.rebalance()  // France's lookups now count as 5,000.

  t.map.count_lookups(t.at("Japan"), 6250)
  t.map.set_allowance(one_table)
  expect t.merged_names() == "France"
  t.map.count_lookups(t.at("Japan"))
  t.map.set_allowance(one_table)
  expect t.merged_names() == "Japan"
}
