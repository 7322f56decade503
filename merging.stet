// Chooses the layers that get merged tables, builds those tables, and keeps them up to date.
part of layered

// Counts lookups that were made by `peek`, as `get` counts its own. If you pass on the layers'
// tallies in rounds, make just one call for each layer in a round.
pub inline fn LayeredMap.count_lookups(edit self, layer: Layer, count: u32 = 1) {
  @layers.check_open(layer)
  edit lookups = @layers.demand(layer).lookups
  lookups = LookupCount.of(lookups + count) else panic("a layer counts at most 2^59 lookups")
  if count > 1 {
    @schedule.note_tally(replace(edit @layers.demand(layer).is_tallied, true))
  }

  if @schedule.is_due_after(count) { @rebalance_automatically() }
}

// Returns how many lookups have ever been counted for this layer.
pub fn LayeredMap.lookups(self, layer: Layer) -> Int {
  @layers.check_open(layer)
  @layers.demand(layer).lookups
}

pub inline fn LayeredMap.is_merged(self, layer: Layer) -> Bool {
  @layers.check_open(layer)
  @layers.is_merged(layer)
}

pub fn LayeredMap.allowance(self) -> Size { @layers.merged.allowance }

// Returns the memory that the merged tables take now.
pub fn LayeredMap.merged_bytes(self) -> Int {
  claim result == @layers.merged.used and result <= @allowance()

  @layers.merged.used
}

// Changes the allowance, and shares it out again at once.
pub fn LayeredMap.set_allowance(edit self, allowance: Size) {
  claim @allowance() == allowance and @leaves_no_room_unspent(old self) and @serves_pins_first()
  claim never panics except [too_many_collisions]

  @layers.set_allowance(allowance)
}

// Puts an office ahead of all those that aren't pinned, and shares the allowance out again at once.
// If its table doesn't fit beside those of the other pinned offices, it's pinned but not merged.
// Pinning the root does nothing.
pub inline fn LayeredMap.pin(edit self, office: Layer) {
  claim @has_open(office) and @keeps_counts_of_open(old self)
  claim every layer: Layer {
    @has_pin(layer) == if layer == office { office != @root() } else { (old self).has_pin(layer) }
  }

  claim if office == @root() {
    identical(self, old self)
  } else {
    @leaves_no_room_unspent(old self) and @serves_pins_first()
  }

  @layers.check_open(office)
  if office == root_layer { return }

  @layers.demand(office).is_pinned = true
  @layers.set_allowance(@layers.merged.allowance)
}

// Lets an office compete by its recent lookups again. It keeps any table until the room is wanted.
pub fn LayeredMap.unpin(edit self, office: Layer) {
  claim @has_open(office) and @keeps_counts_of_open(old self)
  claim every layer: Layer {
    @has_pin(layer) == (layer != office and (old self).has_pin(layer))
  }

  claim identical(@layers.merged, old @layers.merged)

  @layers.check_open(office)
  @layers.demand(office).is_pinned = false
}

pub fn LayeredMap.is_pinned(self, layer: Layer) -> Bool {
  claim @has_open(layer) and result == @has_pin(layer)

  @layers.check_open(layer)
  @layers.demand(layer).is_pinned
}

// Spends the allowance on the pinned layers, and then on those that are busiest now. The lookups so
// far then count for half as much, so that a layer that was once busy gives way in time.
pub fn LayeredMap.rebalance(edit self) {
  claim @leaves_no_room_unspent(old self) and @serves_pins_first()
  claim never panics except [too_many_collisions]

  // The caller chose to spend this time, so the lookups that follow needn't pay for it.
  _ = @layers.rebalance(Int.max_value(), should_fade: true)
  @schedule.restart(@layers.nodes.size, work: 0)
}

fn LayeredMap.rebalance_automatically(edit self) {
  claim never panics except [too_many_collisions]
  claim @layers.has_entries_of((old self).layers) and identical(@keys, old @keys)
  claim @allowance() == (old self).allowance() and @keeps_tables_that_fit(old self)
  claim @layers.has_the_pins_of((old self).layers) and @serves_pins_first()
  claim @layers.serves_one_waiting((old self).layers)

  work_limit = @schedule.work_limit(@layers.nodes.size)
  work = @layers.rebalance(work_limit, should_fade: not @schedule.is_mid_round())
  @schedule.restart(@layers.nodes.size, work)
}

fn Layers.set_allowance(edit self, allowance: Size) {
  proved require @is_sound()
  claim @is_sound() and @has_entries_of(old self) and @merged.allowance == allowance
  claim @leaves_no_room_unspent(old self) and @keeps_tables_that_fit(old self)
  claim identical(@demands, old @demands) and @serves_pins_first()

  plan = @keep_only_busiest(allowance, Int.max_value())
  spec planned = self
  @merged.set_allowance(allowance)
  @merge_all(plan.waiting)
  proof built_as_planned(planned, plan.waiting, self)
}

// Returns the work that it did, if there's a limit. Once the work for layers that aren't pinned
// passes the limit, and one that was waiting has its table, the rest of those are left to a later
// rebalance.
fn Layers.rebalance(edit self, work_limit: Int, should_fade: Bool) -> Int {
  proved require @is_sound()
  claim @is_sound() and @has_entries_of(old self) and @merged.allowance == old @merged.allowance
  claim if result <= work_limit { @leaves_no_room_unspent(old self) }
  claim @keeps_tables_that_fit(old self) and @has_the_pins_of(old self) and @serves_pins_first()
  claim @serves_one_waiting(old self)

  plan = @keep_only_busiest(@merged.allowance, work_limit)
  spec planned = self
  @merge_all(plan.waiting)
  if should_fade {
    for edit demand in @demands { demand.fade() }
  }

  proof built_as_planned(planned, plan.waiting, self)
  plan.work
}

fn Layers.merge_all(edit self, layers: [Layer]) {
  proved require @is_sound() and @has_room_for(layers, @merged.allowance)
  claim never panics except [too_many_collisions]
  claim @is_sound() and @differs_only_in_tables(old self) and @has_built(layers, old self)

  var shortcuts: Shortcuts = Map()
  for at, layer in layers {
    invariant are_shortcuts(shortcuts, @deciders)
    invariant @has_built(layers[..at], old self)
    invariant every later in at..layers.size { held_bytes(@merged, layers[later]) == 0 }
    invariant @merged.used + total_fresh(@demands, layers[at..]) <= @merged.allowance

    @add_shortcuts(layer, edit shortcuts)
    @merge(layer, shortcuts)
  }
}

fn Demand.recent_lookups(self) -> Int { @lookups - @faded_lookups }

fn Demand.fade(edit self) {
  @faded_lookups += @recent_lookups().ceil_div(2)
  @is_tallied = false
}

// A layer with no differences still gains from an empty table, which saves walking its chain.
fn Demand.table_size(self) -> Size { max(@key_count, 1) }

// The chosen layers that still need a table, and the work of building those.
type Plan { waiting: List<Layer>, work: Int }

// Chooses the layers to merge, and closes the tables of the rest.
fn Layers.keep_only_busiest(edit self, allowance: Size, work_limit: Int) -> Plan {
  proved require @is_sound()
  claim never panics
  claim @is_sound()
    and @differs_only_in_tables(old self)
    and @has_room_for(result.waiting, allowance)

  claim serves_pins(@merged, @demands, result.waiting, allowance)

  // A layer that goes without wouldn't fit in what the plan leaves over.
  claim every layer: Layer {
    unspent = allowance - @merged.used - total_fresh(@demands, result.waiting)
    if held_bytes(@merged, layer) == 0 and not result.waiting.has(layer) {
      not (0 < held_bytes(old @merged, layer) <= unspent)
        and if (old self).is_read(layer) and result.work <= work_limit {
          fresh_bytes(@demands, layer) > unspent
        }
    }
  }

  // Whatever the limit is, one that was waiting is chosen, unless none would fit.
  claim (any layer in result.waiting { (old self).is_waiting(layer) }) or every layer: Layer {
    unspent = allowance - @merged.used - total_fresh(@demands, result.waiting)
    if (old self).is_waiting(layer) { fresh_bytes(@demands, layer) > unspent }
  }

  ranked = @ranked_layers(allowance)
  requests = ranked.map(layer => @request(layer))

  // With no limit, the work isn't worth counting.
  works: List<Work> = if work_limit == Int.max_value() {
    List.filled(ranked.size, 0)
  } else {
    @chain_sizes(ranked)
  }

  Shares { grants, pinned_work, other_work } = sharing.share(requests, allowance, work_limit, works)
  var waiting = List<Layer>()
  proof shares_serve_pins(self, ranked, requests, grants, allowance, other_work <= work_limit)
  prove grants.sum() <= total_due(@merged, @demands, ranked)
  for rank, grant in grants {
    invariant @is_sound() and @differs_only_in_tables(old self) and are_offices(waiting, @nodes)
    invariant every other in waiting {
      ranked[..rank].has(other) and held_bytes(@merged, other) == 0
    }

    invariant every other: Layer {
      ranked[..rank].has(other) or held_bytes(@merged, other) == held_bytes(old @merged, other)
    }

    invariant every other: Layer { held_bytes(@merged, other) <= held_bytes(old @merged, other) }
    invariant @merged.used + total_fresh(@demands, waiting)
      == old @merged.used - total_held(old @merged, ranked[..rank]) + grants[..rank].sum()
    invariant every done in 0..rank {
      grants[done] <= planned_bytes(@merged, @demands, waiting, ranked[done])
    }

    layer = ranked[rank]

    // This also closes a table that has lost many keys, so that it's rebuilt smaller.
    if @merged.bytes_of(layer.index) > grant { @merged.close(layer.index) }
    if grant > 0 and not @is_merged(layer) { waiting.push(layer) }
  }

  prove @merged.used + total_fresh(@demands, waiting) >= grants.sum()
  prove every rank, layer in ranked {
    grants[rank] > 0
      or (not (0 < held_bytes(old @merged, layer) <= allowance - grants.sum())
        and (other_work > work_limit or grants.sum() + fresh_bytes(@demands, layer) > allowance))
  }

  prove every rank, layer in ranked {
    requests[rank].is_waiting() == (old self).is_waiting(layer)
      and if requests[rank].is_waiting() and grants[rank] > 0 { waiting.has(layer) }
  }

  proof plan_serves_pins(@merged, @demands, waiting, ranked, grants, allowance)
  Plan { waiting, work: other_work.saturating_add(pinned_work) }
}

// Returns the work of merging each of these layers, which is to read the layers and entries on its
// chain. A layer that's on many of their chains is visited once.
fn Layers.chain_sizes(self, layers: [Layer]) -> List<Work> {
  proved require is_tree(@nodes, @levels) and are_offices(layers, @nodes)
  claim never panics
  claim result.size == layers.size

  // This is by position, and has 0 where the size isn't known yet.
  var sizes: List<Work> = List.filled(@nodes.size, 0), unknown = List<Layer>()
  for layer in layers {
    var source = layer
    while sizes[source.index] == 0 {
      invariant source.index < @nodes.size and every below in unknown { below.index < @nodes.size }

      unknown.push(source)
      source = @node(source).parent else break
    }

    var size = sizes[source.index]
    for below in reverse unknown {
      size = size.saturating_add(@node(below).work())
      sizes[below.index] = size
    }

    unknown.clear()
  }

  layers.map(layer => sizes[layer.index])
}

// Returns the work of reading one layer and its entries.
fn Node.work(self) -> Work { 1 + @own.size }

fn Layers.request(self, layer: Layer) -> Request {
  claim result.held == held_bytes(@merged, layer) and result.fresh == fresh_bytes(@demands, layer)
  claim result.is_pinned == has_pin_in(@demands, layer)

  Request {
    held: @merged.bytes_of(layer.index),
    fresh: merged_tables.bytes_for(@demand(layer).table_size()),
    is_pinned: @demand(layer).is_pinned,
  }
}

// Returns the layers that have a table or could use one, in order of precedence. The root's own
// table already has all that it sees, so it's left out.
fn Layers.ranked_layers(self, allowance: Size) -> List<Layer> {
  proved require @is_sound()
  claim never panics
  claim are_offices(result, @nodes)
  claim every later in 0..result.size {
    every at in 0..later { @precedence(result[at]) >= @precedence(result[later]) }
  }

  claim every layer: Layer {
    if @wants_table(layer) { result.has(layer) or held_bytes(@merged, layer) > 0 }
  }

  claim every layer in result { @wants_table(layer) or held_bytes(@merged, layer) > 0 }
  claim total_held(@merged, result) <= @merged.used

  // It leaves out a layer that has a table only if there's room for all.
  claim total_held(@merged, result) == @merged.used
    or @merged.used - total_held(@merged, result) + total_due(@merged, @demands, result)
      <= allowance

  var layers = List<Layer>(), wanted: i128 = 0
  for index in 1..@nodes.size {
    invariant every layer in layers { layer.index < index }
    invariant every layer in layers { @wants_table(layer) or held_bytes(@merged, layer) > 0 }
    invariant are_offices(layers, @nodes) and 0 <= wanted <= index << 56
    invariant wanted == total_due(@merged, @demands, layers)
    invariant every layer: Layer {
      if layer.index < index and @wants_table(layer) { layers.has(layer) }
    }

    invariant total_held(@merged, layers) == @merged.tables[..index].sum(table => table.bytes())

    layer = Layer { index: u32(index) }
    if @priority(layer) > 0 or @demand(layer).is_pinned {
      layers.push(layer)
      wanted += @request(layer).due()
    }
  }

  // If there's room for all, a table that can stay as it is needs no rank.
  prove total_held(@merged, layers) == @merged.used
  if wanted <= allowance {
    spec all = layers
    proof growth_of_changed(@merged, @demands, layers)
    layers.retain(layer => not @request(layer).is_met())
    prove layers == all.filter(layer => needs_table(@merged, @demands, layer))
  }

  spec unsorted = layers
  layers.sort_by_int(layer => -@precedence(layer))
  prove total_held(@merged, layers) == total_held(@merged, unsorted)
  prove total_due(@merged, @demands, layers) == total_due(@merged, @demands, unsorted)
  layers
}

// The pinned layers come first, and each group goes by priority. The others are lowered, since a
// pinned one's priority could overflow if it were raised above them all.
fn Layers.precedence(self, layer: Layer) -> Int {
  @priority(layer) - if @demand(layer).is_pinned { 0 } else { Int.max_value() }
}

// A layer keeps its table until another has over a quarter more lookups. Otherwise two that are
// about as busy would keep taking it from each other. The 1 settles a tie, even at no lookups.
// The factors are even so that it can't make a new one.
fn Layers.priority(self, layer: Layer) -> Int {
  claim 0 <= result and (result > 0 or held_bytes(@merged, layer) == 0)

  recent = @demand(layer).recent_lookups()
  if @is_merged(layer) { 10 * recent + 1 } else { 8 * recent }
}

// A pinned layer ranks higher than one that isn't. Otherwise the busier of two does, but takes the
// other's table only with over a quarter more.
pub proof fn precedence_is_fair<V: Owned>(map: LayeredMap<V>, first: Layer, second: Layer) {
  require map.has_layer(first) and map.has_layer(second)

  spec layers = map.layers
  spec (mine, theirs) =
    (layers.demands[first.index].recent_lookups(), layers.demands[second.index].recent_lookups())
  claim if map.has_pin(first) != map.has_pin(second) {
    (layers.precedence(first) > layers.precedence(second)) == map.has_pin(first)
  } else if layers.is_merged(first) == layers.is_merged(second) {
    (layers.precedence(first) > layers.precedence(second)) == (mine > theirs)
  } else if layers.is_merged(second) {
    if 4 * mine > 5 * theirs {
      layers.precedence(first) > layers.precedence(second)
    } else {
      layers.precedence(first) < layers.precedence(second)
    }
  }
}

// Builds a layer's table.
fn Layers.merge(edit self, layer: Layer, shortcuts: Shortcuts) {
  proved require are_shortcuts(shortcuts, @deciders)
  proved require @is_sound() and @is_office(layer) and held_bytes(@merged, layer) == 0
  proved require @merged.used + fresh_bytes(@demands, layer) <= @merged.allowance
  claim never panics except [too_many_collisions]
  claim @is_sound()
    and @differs_only_in_tables(old self)
    and @merged.differs_only_at(old @merged, layer.index)
  claim held_bytes(@merged, layer) == fresh_bytes(@demands, layer)
  claim @merged.used == old @merged.used + fresh_bytes(@demands, layer)

  proof deciders_are_mentions(self, layer.index, none)
  if not @merged.open(layer.index, @demand(layer).table_size()) {
    panic("a chosen table was granted its room")
  }

  // The chain is read from the bottom up, so the first entry for each key is the one that decides.
  var source = layer
  var left: ProofOnly<SpecMap<KeyId, Id>> = proof_only(@deciders[layer.index])
  loop {
    invariant @differs_only_in_tables(old self)
      and @merged.differs_only_at(old @merged, layer.index)

    // The table has all the layer's keys but those that are left, and the rest of the chain has
    // those.
    invariant @is_building(layer, left) and source.index < @nodes.size
    invariant every key: KeyId {
      if left.has(key) {
        left.get(key) == @deciders[source.index].get(key)
      } else {
        @deciders[layer.index].has(key) or not @deciders[source.index].has(key)
      }
    }

    if shortcuts.get(source.index) is some(above) {
      proof deciders_are_mentions(old self, source.index, none)
      return @merge_shortcut(above, layer, edit left)
    }

    proof is_settled_for_all(old self, source.index)
    @merge_from(source, layer, edit left)
    source = @node(source).parent else return
  }
}

// Adds a layer's own entries to the table of one below it, apart from the keys that it already has.
inline fn Layers.merge_from(
  edit self,
  source: Layer,
  layer: Layer,
  edit left: ProofOnly<SpecMap<KeyId, Id>>,
) {
  proved require entries_are_owned(@nodes, @entries)
    and source.index < @nodes.size
    and @is_building(layer, left)
  proved require @can_build(layer)
  proved require every key: KeyId {
    if @nodes[source.index].mentions.get(key) is some(id) {
      if left.has(key) { left.get(key) == id } else { @deciders[layer.index].has(key) }
    }
  }

  claim never panics except [too_many_collisions]
  claim @differs_only_in_tables(old self) and @merged.differs_only_at(old @merged, layer.index)
  claim @merged.used == old @merged.used and @is_building(layer, left)
  claim every key: KeyId {
    left.has(key) == ((old left).has(key) and not @nodes[source.index].mentions.has(key))
  }

  for id in @nodes[source.index].own.ids() {
    invariant @merged.used == old @merged.used and @is_building(layer, left)
    invariant every key: KeyId {
      left.has(key)
        == ((old left).has(key)
          and if @nodes[source.index].mentions.get(key) is some(own) { _rest.is_to_come(own) })
    }

    merge_entry(@entries, id, layer, edit @merged, edit left)
  }
}

// Finishes a layer's table from the differences of a layer on its chain.
fn Layers.merge_shortcut(
  edit self,
  above: Map<KeyId, Id>,
  layer: Layer,
  edit left: ProofOnly<SpecMap<KeyId, Id>>,
) {
  proved require @is_building(layer, left) and @can_build(layer)
  proved require every key: KeyId {
    if left.has(key) { left.get(key) == above.get(key) }
  }

  proved require every key: KeyId {
    if above.get(key) is some(id) {
      @deciders[layer.index].has(key) and @entries.entry(id)?.key == key
    }
  }

  claim never panics except [too_many_collisions]
  claim @differs_only_in_tables(old self) and @merged.differs_only_at(old @merged, layer.index)
  claim @merged.used == old @merged.used and @is_building(layer, left)
  claim every key: KeyId { not left.has(key) }

  for _, id in above {
    invariant @merged.used == old @merged.used and @is_building(layer, left)
    invariant every other: KeyId {
      left.has(other) == ((old left).has(other) and _rest.has(other))
    }

    merge_entry(@entries, id, layer, edit @merged, edit left)
  }
}

// Adds an entry to a layer's table, unless that already has its key.
inline fn merge_entry<V: Owned>(
  entries: Entries<V>,
  id: Id,
  layer: Layer,
  edit merged: MergedTables,
  edit left: ProofOnly<SpecMap<KeyId, Id>>,
) {
  probe = entries.probe(entries.at(id).key)
  if entries.find_in(merged.of(layer.index), probe) is none {
    merged.insert(layer.index, probe, id)
    left = proof_only(left.without(probe.key))
  }
}

// Records that the entry that decides a key has changed, for `top` and for each layer that inherits
// the key from it.
fn Layers.pass_down(edit self, top: Layer, probe: Probe, before: Id?, after: Id?) {
  proved require @is_changing(probe, before, after)
    and @is_stale(top.index, probe.key, before, after)
  proved require every at in 0..@nodes.size { at == top.index or @is_settled_at(at, probe.key) }
  claim @is_sound() and identical(@nodes, old @nodes) and identical(@entries, old @entries)
  claim @merged.allowance == old @merged.allowance and @has_the_pins_of(old self)

  var layer = top, waiting = List<Layer>()
  loop {
    // The layers that still have the old entry, though the new one is due, are this one and those
    // that are waiting. None is visited twice.
    invariant @is_stale(layer.index, probe.key, before, after) and has_no_repeats(waiting)
    invariant every other in waiting {
      other != layer and @is_stale(other.index, probe.key, before, after)
    }

    invariant every at in 0..@nodes.size {
      at == layer.index
        or @is_settled_at(at, probe.key)
        or any other in waiting { other.index == at }
    }

    @redirect(layer, probe, before, after)
    @push_heirs(layer, probe, edit waiting)
    layer = waiting.pop() else return
  }
}

// Adds the children that inherit a key. One that mentions it shields all those below it too.
inline fn Layers.push_heirs(self, layer: Layer, probe: Probe, edit waiting: List<Layer>) {
  proved require is_tree(@nodes, @levels)
    and entries_are_owned(@nodes, @entries)
    and @entries.is_probe(probe)
  proved require has_no_repeats(waiting)
    and every other in waiting { not is_heir(@nodes, other.index, layer, probe.key) }
  claim has_no_repeats(waiting)
  claim every other in waiting {
    (old waiting).has(other) or is_heir(@nodes, other.index, layer, probe.key)
  }

  claim every other in old waiting { waiting.has(other) }
  claim every at in 0..@nodes.size {
    if is_heir(@nodes, at, layer, probe.key) {
      any other in waiting { other.index == at }
    }
  }

  children = @node(layer).children
  for n, child in children {
    invariant every other in waiting {
      (old waiting).has(other)
        or (children[..n].has(other) and is_heir(@nodes, other.index, layer, probe.key))
    }

    invariant every done in 0..n {
      if is_heir(@nodes, children[done].index, layer, probe.key) { waiting.has(children[done]) }
    }

    if @own_entry(child, probe) is none { waiting.push(child) }
  }
}

// Changes the entry that decides one key for one layer.
inline fn Layers.redirect(edit self, layer: Layer, probe: Probe, before: Id?, after: Id?) {
  proved require @is_changing(probe, before, after)
    and @is_stale(layer.index, probe.key, before, after)
  claim identical(@nodes, old @nodes) and identical(@entries, old @entries)
  claim @merged.allowance == old @merged.allowance and @is_changing(probe, before, after)
  claim @has_the_pins_of(old self)
  claim every at, ids in @deciders {
    ids.get(probe.key) == if at == layer.index { after } else { (old @deciders)[at].get(probe.key) }
  }

  proof deciders_are_mentions(self, layer.index, probe.key)
  @demand(layer).key_count += Int(after is not none) - Int(before is not none)
  if @is_merged(layer) {
    match (before, after) {
      (some(id), some(replacement)) => @merged.replace(layer.index, probe, id, replacement)
      (some(id), none) => @merged.remove(layer.index, probe, id, other => @entries.at(other).key)
      (none, some(id)) => @merged.insert(layer.index, probe, id)
      (none, none) => {}
    }
  }

  spec ids = @deciders[layer.index]
  spec redirected = if after is some(id) {
    ids.with_entry(probe.key, id)
  } else {
    ids.without(probe.key)
  }

  @deciders = proof_only(@deciders.with_item_at(layer.index, redirected))
}
