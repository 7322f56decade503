// Chooses the layers that get merged tables, builds those tables, and keeps them up to date.
part of layered

// Counts lookups that were made by `peek`, as `get` counts its own.
pub fn LayeredMap.count_lookups(edit self, layer: Layer, count: u32 = 1) {
  @layers.demand(layer).lookups += count
  if @schedule.is_due_after(count) { @rebalance_within(@schedule.work_limit(@layers.nodes.size)) }
}

// Returns how many lookups have ever been counted for this layer.
pub fn LayeredMap.lookups(self, layer: Layer) -> Int { @layers.demand(layer).lookups }

pub inline fn LayeredMap.is_merged(self, layer: Layer) -> Bool { @layers.is_merged(layer) }

pub fn LayeredMap.allowance(self) -> Size { @layers.merged.allowance }

// Returns the memory that the merged tables take now.
pub fn LayeredMap.merged_bytes(self) -> Int {
  claim result == @layers.merged.used and result <= @allowance()

  @layers.merged.used
}

// Changes the allowance, and shares it out again at once.
pub fn LayeredMap.set_allowance(edit self, allowance: Size) {
  claim @allowance() == allowance

  @layers.set_allowance(allowance)
}

// Spends the allowance on the layers that are busiest now. The lookups so far then count for half
// as much, so that a layer that was once busy gives way in time.
pub fn LayeredMap.rebalance(edit self) { @rebalance_within(Int.max_value()) }

fn LayeredMap.rebalance_within(edit self, work_limit: Int) {
  work = @layers.rebalance(work_limit)
  @schedule.restart(@layers.nodes.size, work)
}

fn Layers.set_allowance(edit self, allowance: Size) {
  chosen = @keep_only_busiest(allowance)
  @merged.set_allowance(allowance)
  for layer in chosen { _ = @merge(layer) }
}

// Returns the work that it did. It starts no more tables once that passes the limit, and leaves
// them to a later rebalance.
fn Layers.rebalance(edit self, work_limit: Int) -> Int {
  var work = 0
  for layer in @keep_only_busiest(@merged.allowance) {
    work += @merge(layer)
    if work > work_limit { break }
  }

  for edit demand in @demands { demand.faded_lookups += demand.recent_lookups().ceil_div(2) }
  work
}

fn Demand.recent_lookups(self) -> Int { @lookups - @faded_lookups }

// A layer with no differences still gains from an empty table, which saves walking its chain.
fn Demand.table_size(self) -> Size { max(@key_count, 1) }

// Chooses the layers to merge, and closes the tables of the rest. Returns the chosen layers that
// still need a table, with the busiest first.
fn Layers.keep_only_busiest(edit self, allowance: Size) -> List<Layer> {
  ranked = @ranked_layers(allowance)
  sizes = ranked.map(layer => @wanted_bytes(layer))
  var waiting = List<Layer>()
  for rank, grant in merged_tables.share(sizes, allowance) {
    layer = ranked[rank]

    // This also closes a table that has lost many keys, so that it's rebuilt smaller.
    if @merged.bytes_of(layer.index) > grant { @merged.close(layer.index) }
    if grant > 0 and not @is_merged(layer) { waiting.push(layer) }
  }

  waiting
}

// A table that exists is left as it is, unless it's over a quarter larger than a new one would be.
// Otherwise, removing one key from a region could have all its offices' tables rebuilt.
fn Layers.wanted_bytes(self, layer: Layer) -> Size {
  current = @merged.bytes_of(layer.index)
  fresh = merged_tables.bytes_for(@demand(layer).table_size())
  if 0 < current <= fresh + fresh / 4 { current } else { fresh }
}

// Returns the layers that have a table or could use one, with the busiest first. The root's own
// table already has all that it sees, so it's left out.
fn Layers.ranked_layers(self, allowance: Size) -> List<Layer> {
  var layers = List<Layer>(), wanted = 0
  for index in 1..@nodes.size {
    layer = Layer { index: u32(index) }
    if @priority(layer) > 0 {
      layers.push(layer)
      wanted += @wanted_bytes(layer)
    }
  }

  // If there's room for all, a table that can stay as it is needs no rank.
  if wanted <= allowance {
    layers.retain(layer => @wanted_bytes(layer) != @merged.bytes_of(layer.index))
  }

  layers.sort_by_int(layer => -@priority(layer))
  layers
}

// A layer keeps its table until another has over a quarter more lookups. Otherwise two that are
// about as busy would keep taking it from each other. The 1 settles a tie, even at no lookups.
fn Layers.priority(self, layer: Layer) -> Int {
  recent = @demand(layer).recent_lookups()
  if @is_merged(layer) { 5 * recent + 1 } else { 4 * recent }
}

// Builds a layer's table. Returns the work that took, which is the layers and entries that it read.
fn Layers.merge(edit self, layer: Layer) -> Int {
  if not @merged.open(layer.index, @demand(layer).table_size()) {
    panic("a chosen table was granted its room")
  }

  // The chain is read from the bottom up, so the first entry for each key is the one that decides.
  var next: Layer? = layer, work = 0
  while next is some(source) {
    for id in @nodes[source.index].own.ids() {
      probe = @entries.probe(@entries.at(id).key)
      if @entries.find_in(@merged.of(layer.index), probe) is none {
        @merged.insert(layer.index, probe, id)
      }
    }

    work += 1 + @node(source).own.size
    next = @node(source).parent
  }

  work
}

// Records that the entry that decides a key has changed, for `top` and for each layer that inherits
// the key from it.
fn Layers.pass_down(edit self, top: Layer, probe: Probe, before: Id?, after: Id?) {
  key_count_change = Int(after is not none) - Int(before is not none)
  var layer = top, waiting = List<Layer>()
  loop {
    @demand(layer).key_count += key_count_change
    if @is_merged(layer) { @redirect(layer, probe, before, after) }

    // A layer that mentions the key shields all those below it too.
    for child in @node(layer).children {
      if @own_entry(child, probe) is none { waiting.push(child) }
    }

    layer = waiting.pop() else return
  }
}

// Changes the entry that a layer's merged table has for one key.
fn Layers.redirect(edit self, layer: Layer, probe: Probe, before: Id?, after: Id?) {
  match (before, after) {
    (some(id), some(replacement)) => @merged.replace(layer.index, probe, id, replacement)
    (some(id), none) => @merged.remove(layer.index, probe, id, other => @entries.at(other).key)
    (none, some(id)) => @merged.insert(layer.index, probe, id)
    (none, none) => {}
  }
}
