// Shares out the allowance.
part of layered

pub inline fn LayeredMap.is_merged(self, layer: Layer) -> Bool {
  @layers.check_open(layer)
  @layers.is_merged(layer)
}

pub fn LayeredMap.allowance(self) -> Size { @layers.merged.allowance }

// Returns the memory that the merged tables take now.
pub fn LayeredMap.merged_bytes(self) -> Int {
  claim result == @layers.merged.used and result <= @allowance()

  @layers.merged.used
}

// Changes the allowance, and shares it out again at once.
pub fn LayeredMap.set_allowance(edit self, allowance: Size) {
  claim @allowance() == allowance and @leaves_no_room_unspent(old self) and @serves_pins_first()
  claim never panics except [too_many_collisions]

  @layers.set_allowance(allowance)
}

// Spends the allowance on the pinned layers, and then on those that are busiest now. The lookups so
// far then count for half as much, so that a layer that was once busy gives way in time.
pub fn LayeredMap.rebalance(edit self) {
  claim @leaves_no_room_unspent(old self) and @serves_pins_first()
  claim never panics except [too_many_collisions]

  // The caller chose to spend this time, so the lookups that follow needn't pay for it.
  _ = @layers.rebalance(work_limit: none)
  @layers.fade()
  @schedule.restart(@layers.nodes.size, work: 0)
}

fn LayeredMap.rebalance_automatically(edit self) {
  claim never panics except [too_many_collisions]
  claim @layers.has_entries_of((old self).layers) and identical(@keys, old @keys)
  claim @allowance() == (old self).allowance() and @keeps_tables_that_fit(old self)
  claim @layers.has_the_pins_of((old self).layers) and @serves_pins_first()
  claim @layers.serves_one_waiting((old self).layers)

  work_limit = @schedule.work_limit(@layers.nodes.size)
  work = @layers.rebalance(work_limit)
  @layers.fade_unless_mid_round()
  @schedule.restart(@layers.nodes.size, work)
}

fn Layers.set_allowance(edit self, allowance: Size) {
  proved require @is_sound()
  claim @is_sound() and @has_entries_of(old self) and @merged.allowance == allowance
  claim @leaves_no_room_unspent(old self) and @keeps_tables_that_fit(old self)
  claim identical(@demands, old @demands) and @serves_pins_first()

  plan = @keep_only_busiest(allowance, work_limit: none)
  spec planned = self
  @merged.set_allowance(allowance)
  @merge_all(plan.to_build)
  proof built_as_planned(planned, plan.to_build, self)
}

// Returns the work that it did, if there's a limit. Once the work for layers that aren't pinned
// passes the limit, and one that was waiting has its table, the rest of those are left to a later
// rebalance.
fn Layers.rebalance(edit self, work_limit: Int?) -> Int {
  proved require @is_sound()
  claim @is_sound() and @has_entries_of(old self) and @merged.allowance == old @merged.allowance
  claim if is_within_limit(result, work_limit) { @leaves_no_room_unspent(old self) }
  claim @keeps_tables_that_fit(old self) and @has_the_pins_of(old self) and @serves_pins_first()
  claim @serves_one_waiting(old self)

  plan = @keep_only_busiest(@merged.allowance, work_limit)
  spec planned = self
  @merge_all(plan.to_build)
  proof built_as_planned(planned, plan.to_build, self)
  plan.work
}
