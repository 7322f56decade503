// Counts each layer's lookups, and fades them as they get older. The rule for tallies is all here.
//
// A caller who reads with `peek` may pass on each layer's tally in turn, which makes a round. A
// round's lookups are all of one age, so fading them partway through would favor the layers that
// are still to come. So an automatic rebalance fades nothing if there has been a tally since the
// last rebalance, until some layer has had two since the last fading.
part of layered

// What the tallies since the last rebalance show. A round can last through several rebalances, so
// each layer's `is_tallied` is kept for longer than this, until the lookups fade.
type Round =
  | no_tallies
  | under_way  // Each tally was its layer's first since the last fading.
  | over       // A layer has had its second, which is taken to begin another round.

// A single lookup is what `get` counts, and is no sign of a round.
inline fn is_tally(count: u32) -> Bool { count > 1 }

// Counts lookups that were made by `peek`, as `get` counts its own. If you pass on the layers'
// tallies in rounds, make just one call for each layer in a round.
pub inline fn LayeredMap.count_lookups(edit self, layer: Layer, count: u32 = 1) {
  @layers.check_open(layer)
  edit lookups = @layers.demand(layer).lookups
  lookups = LookupCount.of(lookups + count) else panic("a layer counts at most 2^59 lookups")
  if is_tally(count) { @layers.note_tally(layer) }
  if @schedule.is_due_after(count) {
    @rebalance_automatically()
  } else {
    @schedule.count_down(count)
  }
}

// Returns how many lookups have ever been counted for this layer.
pub fn LayeredMap.lookups(self, layer: Layer) -> Int {
  @layers.check_open(layer)
  @layers.demand(layer).lookups
}

fn Demand.recent_lookups(self) -> Int { @lookups - @faded_lookups }

inline fn Layers.note_tally(edit self, layer: Layer) {
  if @demand(layer).is_tallied {
    @round = :over
  } else {
    @demand(layer).is_tallied = true
    if @round is :no_tallies { @round = :under_way }
  }
}

// An automatic rebalance fades the lookups by this.
fn Layers.fade_unless_mid_round(edit self) {
  proved require @is_sound()
  claim @is_sound() and @differs_only_in_fading(old self)

  match @round {
    :no_tallies | :over => @fade()
    // It takes another tally to put off the next fading too.
    :under_way => @round = :no_tallies
  }
}

// Halves the weight of all the lookups so far, and forgets the tallies.
fn Layers.fade(edit self) {
  proved require @is_sound()
  claim @is_sound() and @differs_only_in_fading(old self)

  for edit demand in @demands {
    demand.faded_lookups += demand.recent_lookups().ceil_div(2)
    demand.is_tallied = false
  }

  @round = :no_tallies
}
