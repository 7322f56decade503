// Shifts the traffic between regions whose tables have different sizes. To see what the merged
// tables really cost, compare the process's peak memory with that of a run whose allowance is 0.
//
// The arguments are the allowance, the offices in each region, the percentage of merged offices
// that stay busy after each shift, and then each region's number of keys. For example:
// 10000000 10000 0 100 200 400 800 1200 2000
import layered { Layer, LayeredMap }
import random

fn main() -> u8 {
  numbers = Env.args().filter_map(argument => Size.of(try argument.to_int()))
  if numbers.size < 4 or numbers.size < Env.args().size {
    Log.line("usage: memory ALLOWANCE OFFICES PERCENT KEYS...")
    return 2
  }

  (allowance, office_count, percent) = (numbers[0], numbers[1], numbers[2])
  var map = LayeredMap<Int>.new("board", allowance), regions = List<List<Layer>>()
  for key_count in numbers[3..] {
    region = map.add_layer(map.root(), "region")
    for number in 0..key_count { map.set(region, "key {number}", number) }
    regions.push(List.filled_by(office_count, _ => map.add_layer(region, "office")))
  }

  var rng = random.new(1), still_busy = List<Layer>(), peak = 0
  for shift in 0..3 * regions.size {
    offices = regions[shift % regions.size]
    for _ in 0..5 {
      for office in offices { map.count_lookups(office, u32(rng.between(1, 10))) }
      for office in still_busy { map.count_lookups(office, 20) }
      map.rebalance()
      peak = max(peak, map.merged_bytes())
    }

    for office in offices {
      if map.is_merged(office) and rng.below(100) < percent { still_busy.push(office) }
    }
  }

  Console.print("merged_bytes reached {peak}")
  0
}
