// Says when a map rebalances by itself, and how much it may build each time.
//
// Work is counted in entries read, each of which costs about as much as a lookup. The wait grows
// with the work, so rebalancing takes a small share of the time, however the traffic shifts.

const lookups_per_unit_of_work = 16

// This pays for ranking the layers, and gives the counts time to mean something.
const lookups_per_layer = 64

// With no interval, a rebalance is never due.
pub type Schedule { interval: Size?, lookups_left: Int }

pub fn Schedule.new(interval: Size?) -> Schedule {
  Schedule { interval, lookups_left: interval else 0 }
}

// Whether this many more lookups make it time to rebalance, and so to `restart`.
pub inline fn Schedule.is_due_after(self, lookups: u32) -> Bool {
  @lookups_left <= lookups and @interval is not none
}

// Takes some lookups off the wait. With no interval, there may be no wait left to take them off.
pub inline fn Schedule.count_down(edit self, lookups: u32) {
  if @lookups_left > lookups { @lookups_left -= lookups }
}

// Returns the work that the shortest wait pays for.
pub fn Schedule.work_limit(self, layer_count: Size) -> Int {
  @shortest_wait(layer_count) / lookups_per_unit_of_work
}

// Starts the next wait, which is long enough to pay for this much work.
pub fn Schedule.restart(edit self, layer_count: Size, work: Int) {
  @lookups_left = max(@shortest_wait(layer_count), work.saturating_mul(lookups_per_unit_of_work))
}

fn Schedule.shortest_wait(self, layer_count: Size) -> Int {
  max(@interval else 0, layer_count * lookups_per_layer)
}
