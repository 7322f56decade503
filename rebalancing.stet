// Shares out the allowance. Every call that does so goes through `Layers.share_out`.
part of layered

pub inline fn LayeredMap.is_merged(self, layer: Layer) -> Bool {
  @layers.check_open(layer)
  @layers.is_merged(layer)
}

pub fn LayeredMap.allowance(self) -> Size { @layers.merged.allowance }

// Returns the memory that the merged tables take now.
pub fn LayeredMap.merged_bytes(self) -> Int {
  claim result == @layers.merged.used and result <= @allowance()

  @layers.merged.used
}

// Changes the allowance, and shares it out again at once.
pub fn LayeredMap.set_allowance(edit self, allowance: Size) {
  claim @allowance() == allowance and @leaves_no_room_unspent(old self) and @serves_pins_first()
  claim never panics except [too_many_collisions]

  @layers.share_out(new_allowance: allowance)
}

// Spends the allowance on the pinned layers, and then on those that are busiest now. The lookups so
// far then count for half as much, so that a layer that was once busy gives way in time.
pub fn LayeredMap.rebalance(edit self) {
  claim @leaves_no_room_unspent(old self) and @serves_pins_first()
  claim never panics except [too_many_collisions]

  @layers.share_out()
  @layers.fade()

  // The caller chose to spend this time, so the lookups that follow needn't pay for it.
  @schedule.restart(@layers.nodes.size, work: 0)
}

fn LayeredMap.rebalance_automatically(edit self) {
  claim never panics except [too_many_collisions]
  claim @layers.has_entries_of((old self).layers) and identical(@keys, old @keys)
  claim @allowance() == (old self).allowance() and @keeps_tables_that_fit(old self)
  claim @layers.has_the_pins_of((old self).layers) and @serves_pins_first()
  claim @layers.serves_one_waiting((old self).layers)

  work = @layers.share_out(work_limit: @schedule.work_limit(@layers.nodes.size))
  @layers.fade_unless_mid_round()
  @schedule.restart(@layers.nodes.size, work)
}

// Gives tables to the layers that should have them, and closes the rest. With a limit on the work,
// some may be left waiting, and it returns the work that it did.
fn Layers.share_out(
  edit self,
  new_allowance: Size? = none,
  work_limit: Int? = none,
) -> ignorable Work {
  proved require @is_sound()
  claim @is_sound() and @has_entries_of(old self) and identical(@demands, old @demands)
  claim @merged.allowance == (new_allowance else old @merged.allowance)
  claim if is_within_limit(result, work_limit) { @leaves_no_room_unspent(old self) }
  claim @keeps_tables_that_fit(old self) and @serves_pins_first() and @serves_one_waiting(old self)

  allowance = new_allowance else @merged.allowance
  plan = @plan(allowance, work_limit)
  to_build = @make_room(plan)
  spec cleared = self
  proof plan_serves_pins(@merged, @demands, to_build, plan.ranked, plan.grants, allowance)

  @merged.set_allowance(allowance)
  @merge_all(to_build)
  proof built_as_planned(cleared, to_build, self)
  plan.work
}

// Closes the tables that a plan doesn't keep, and returns the layers that it gives new ones.
fn Layers.make_room(edit self, plan: Plan) -> List<Layer> {
  proved require @is_sound() and @can_follow(plan)
  claim never panics
  claim @is_sound() and @differs_only_in_tables(old self)
  claim @has_made_room(old self, plan, plan.ranked.size, result)

  var to_build = List<Layer>()
  for rank, layer in plan.ranked {
    invariant @is_sound() and @differs_only_in_tables(old self)
    invariant @has_made_room(old self, plan, rank, to_build)

    grant = plan.grants[rank]

    // This also closes a table that has lost many keys, so that it's rebuilt smaller.
    if @merged.bytes_of(layer.index) > grant { @merged.close(layer.index) }
    if grant > 0 and not @is_merged(layer) { to_build.push(layer) }
  }

  to_build
}
