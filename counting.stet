// Counts each layer's lookups, and fades them as they get older.
part of layered

// Counts lookups that were made by `peek`, as `get` counts its own. If you pass on the layers'
// tallies in rounds, make just one call for each layer in a round.
pub inline fn LayeredMap.count_lookups(edit self, layer: Layer, count: u32 = 1) {
  @layers.check_open(layer)
  edit lookups = @layers.demand(layer).lookups
  lookups = LookupCount.of(lookups + count) else panic("a layer counts at most 2^59 lookups")
  if count > 1 {
    @schedule.note_tally(replace(edit @layers.demand(layer).is_tallied, true))
  }

  if @schedule.is_due_after(count) { @rebalance_automatically() }
}

// Returns how many lookups have ever been counted for this layer.
pub fn LayeredMap.lookups(self, layer: Layer) -> Int {
  @layers.check_open(layer)
  @layers.demand(layer).lookups
}

fn Demand.recent_lookups(self) -> Int { @lookups - @faded_lookups }

fn Demand.fade(edit self) {
  @faded_lookups += @recent_lookups().ceil_div(2)
  @is_tallied = false
}
