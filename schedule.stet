// Says when a map rebalances by itself, how much it may build each time, and whether it fades the
// lookups.
//
// Work is counted in entries read, each of which costs about as much as a lookup. The wait grows
// with the work, so rebalancing takes a small share of the time, however the traffic shifts.

const lookups_per_unit_of_work = 16

// This pays for ranking the layers, and gives the counts time to mean something.
const lookups_per_layer = 64

// With no interval, a rebalance is never due.
pub type Schedule {
  interval: Size?,
  lookups_left: Int,
  // Whether this wait has had a tally, which is several lookups counted in one call.
  has_tally: Bool = false,
  // Whether one of those was for a layer that had already had one since the lookups last faded.
  has_repeat: Bool = false,
}

pub fn Schedule.new(interval: Size?) -> Schedule {
  Schedule { interval, lookups_left: interval else 0 }
}

// Counts some lookups, and returns whether it's time to rebalance, and so to `restart`.
pub inline fn Schedule.is_due_after(edit self, lookups: u32) -> Bool {
  if @lookups_left <= lookups { return @interval is not none }

  @lookups_left -= lookups
  false
}

pub inline fn Schedule.note_tally(edit self, is_repeat: Bool) {
  @has_tally = true
  @has_repeat = @has_repeat or is_repeat
}

// Whether a caller seems to be passing on each layer's tally in turn. Those lookups are all of one
// age, so fading them now would favor the layers that are still to come.
pub fn Schedule.is_mid_round(self) -> Bool { @has_tally and not @has_repeat }

// Returns the work that the shortest wait pays for.
pub fn Schedule.work_limit(self, layer_count: Size) -> Int {
  @shortest_wait(layer_count) / lookups_per_unit_of_work
}

// Starts the next wait, which is long enough to pay for this much work.
pub fn Schedule.restart(edit self, layer_count: Size, work: Int) {
  @lookups_left = max(@shortest_wait(layer_count), work.saturating_mul(lookups_per_unit_of_work))
  @has_tally = false
  @has_repeat = false
}

fn Schedule.shortest_wait(self, layer_count: Size) -> Int {
  max(@interval else 0, layer_count * lookups_per_layer)
}
