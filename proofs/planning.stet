// The sums which show that the tables that a rebalance chooses all fit.
part of layered

spec fn held_bytes(merged: MergedTables, layer: Layer) -> Int {
  claim result >= 0

  merged.tables.get(layer.index)?.bytes() else 0
}

spec fn fresh_bytes(demands: [Demand], layer: Layer) -> Int {
  claim 0 < result < 1 << 40

  merged_tables.bytes_for(max(demands.get(layer.index)?.key_count else 0, 1))
}

spec fn Layers.is_request_of(self, request: Request, layer: Layer) -> Bool {
  request.held == held_bytes(@merged, layer)
    and request.fresh == fresh_bytes(@demands, layer)
    and request.is_pinned == has_pin_in(@demands, layer)
}

// The most that a layer can be granted.
spec fn due_bytes(merged: MergedTables, demands: [Demand], layer: Layer) -> Int {
  held = held_bytes(merged, layer)
  if held > 0 { held } else { fresh_bytes(demands, layer) }
}

spec fn needs_table(merged: MergedTables, demands: [Demand], layer: Layer) -> Bool {
  (held, fresh) = (held_bytes(merged, layer), fresh_bytes(demands, layer))
  held == 0 or held > fresh + fresh / 4
}

spec fn total_held(merged: MergedTables, layers: [Layer]) -> Int {
  layers.sum(layer => held_bytes(merged, layer))
}

spec fn total_fresh(demands: [Demand], layers: [Layer]) -> Int {
  claim result >= 0

  layers.sum(layer => fresh_bytes(demands, layer))
}

spec fn total_due(merged: MergedTables, demands: [Demand], layers: [Layer]) -> Int {
  layers.sum(layer => due_bytes(merged, demands, layer))
}

// Whether these are different layers, all open and below the root.
spec fn are_offices(layers: [Layer], nodes: [Node]) -> Bool {
  has_no_repeats(layers) and every layer in layers {
    0 < layer.index < nodes.size and nodes[layer.index].parent is not none
  }
}

// Whether each layer is granted nothing, the table that it has, or a new one that's no larger.
spec fn Layers.can_follow(self, plan: Plan) -> Bool {
  are_offices(plan.ranked, @nodes)
    and plan.grants.size == plan.ranked.size
    and every rank, layer in plan.ranked {
      (grant, held) = (plan.grants[rank], held_bytes(@merged, layer))
      grant == 0
        or grant == held
        or (grant == fresh_bytes(@demands, layer) and (held == 0 or grant < held))
    }
}

// The bytes of all the tables, once a plan has been followed.
spec fn Layers.bytes_after(self, plan: Plan) -> Int {
  @merged.used - total_held(@merged, plan.ranked) + plan.grants.sum()
}

// Whether building these tables would give the first `count` layers of a plan what they're granted,
// and leave the others with what they had.
spec fn Layers.has_made_room(
  self,
  before: Layers<V>,
  plan: Plan,
  count: Int,
  to_build: [Layer],
) -> Bool {
  0 <= count <= plan.ranked.size == plan.grants.size
    and are_offices(to_build, @nodes)
    and (every layer in to_build {
      plan.ranked[..count].has(layer) and held_bytes(@merged, layer) == 0
    })
    and (every layer: Layer {
      plan.ranked[..count].has(layer)
        or held_bytes(@merged, layer) == held_bytes(before.merged, layer)
    })
    and (every rank in 0..count {
      plan.grants[rank] == planned_bytes(@merged, @demands, to_build, plan.ranked[rank])
    })
    and @merged.used + total_fresh(@demands, to_build)
      == before.merged.used
        - total_held(before.merged, plan.ranked[..count])
        + plan.grants[..count].sum()
}

// Leaving out the tables that stay as they are doesn't change how much more room is due.
proof fn growth_of_changed(merged: MergedTables, demands: [Demand], layers: [Layer]) {
  spec changed = layers.filter(layer => needs_table(merged, demands, layer))
  claim total_held(merged, changed) <= total_held(merged, layers)
  claim total_due(merged, demands, changed) - total_held(merged, changed)
    == total_due(merged, demands, layers) - total_held(merged, layers)
}
