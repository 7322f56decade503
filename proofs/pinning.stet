// Why only the other pinned offices can keep a pinned one from a table.
part of layered

spec fn is_pinned_office(demands: [Demand], layer: Layer) -> Bool {
  layer != root_layer and has_pin_in(demands, layer)
}

spec fn Layers.wants_table(self, layer: Layer) -> Bool {
  @is_read(layer) or is_pinned_office(@demands, layer)
}

// The bytes of a layer's table, once those in `to_build` have theirs.
spec fn planned_bytes(
  merged: MergedTables,
  demands: [Demand],
  to_build: [Layer],
  layer: Layer,
) -> Int {
  if to_build.has(layer) { fresh_bytes(demands, layer) } else { held_bytes(merged, layer) }
}

// The same without the table's spare room, or 0 if the layer isn't pinned.
spec fn pinned_need(merged: MergedTables, demands: [Demand], to_build: [Layer], at: Int) -> Int {
  claim result >= 0

  index = u32.of(at) else return 0
  layer = Layer { index }
  if not has_pin_in(demands, layer) { return 0 }
  min(planned_bytes(merged, demands, to_build, layer), fresh_bytes(demands, layer))
}

spec fn pinned_needs(merged: MergedTables, demands: [Demand], to_build: [Layer]) -> [Int] {
  range_list(0, demands.size).map(at => pinned_need(merged, demands, to_build, at))
}

spec fn serves_pins(
  merged: MergedTables,
  demands: [Demand],
  to_build: [Layer],
  allowance: Int,
) -> Bool {
  opaque

  every layer: Layer {
    if is_pinned_office(demands, layer) and planned_bytes(merged, demands, to_build, layer) == 0 {
      pinned_needs(merged, demands, to_build).sum() + fresh_bytes(demands, layer) > allowance
    }
  }
}

// Whether a pinned layer is refused only when those ahead of it have taken the room, and they're
// all pinned and have none to spare.
spec fn grants_serve_pins(
  demands: [Demand],
  ranked: [Layer],
  grants: [Size],
  allowance: Int,
) -> Bool {
  opaque

  grants.size == ranked.size and every rank, layer in ranked {
    if has_pin_in(demands, layer) and grants[rank] == 0 {
      grants[..rank].sum() + fresh_bytes(demands, layer) > allowance and every at in 0..rank {
        has_pin_in(demands, ranked[at]) and grants[at] <= fresh_bytes(demands, ranked[at])
      }
    }
  }
}

proof fn shares_serve_pins<V: Owned>(
  layers: Layers<V>,
  ranked: [Layer],
  requests: [Request],
  grants: [Size],
  allowance: Int,
  had_time: Bool,
) {
  spec is_crowded = sharing.due_to_pinned(requests) > allowance

  require requests.size == grants.size == ranked.size
  require every at, request in requests {
    request.fresh == fresh_bytes(layers.demands, ranked[at])
      and request.is_pinned == has_pin_in(layers.demands, ranked[at])
      and request.is_fair(grants[at], allowance - grants[..at].sum(), had_time, is_crowded)
  }

  require every later in 0..ranked.size {
    every at in 0..later { requests[at].is_pinned or not requests[later].is_pinned }
  }

  claim grants_serve_pins(layers.demands, ranked, grants, allowance)

  prove every rank, request in requests {
    if request.is_pinned {
      grants[..rank].sum() + request.due() <= sharing.due_to_pinned(requests)
    }
  } by {
    if request.is_pinned { grants_are_due(requests, grants, rank) }
  }
}

proof fn grants_are_due(requests: [Request], grants: [Size], rank: Int) {
  require 0 <= rank < requests.size == grants.size
  require every at in 0..=rank { requests[at].is_pinned and grants[at] <= requests[at].due() }
  decreases rank
  claim grants[..rank].sum() <= sharing.due_to_pinned(requests[..rank])
  claim grants[..rank].sum() + requests[rank].due() <= sharing.due_to_pinned(requests)

  if rank > 0 { grants_are_due(requests, grants, rank - 1) }
}

proof fn plan_serves_pins(
  merged: MergedTables,
  demands: [Demand],
  to_build: [Layer],
  ranked: [Layer],
  grants: [Size],
  allowance: Int,
) {
  require grants.size == ranked.size and has_no_repeats(ranked)
  require grants_serve_pins(demands, ranked, grants, allowance)
  require every at, layer in ranked {
    grants[at] <= planned_bytes(merged, demands, to_build, layer)
  }

  require every layer: Layer {
    if is_pinned_office(demands, layer) { ranked.has(layer) or held_bytes(merged, layer) > 0 }
  }

  claim serves_pins(merged, demands, to_build, allowance)

  spec needs = pinned_needs(merged, demands, to_build)
  prove every rank, layer in ranked {
    if has_pin_in(demands, layer) and grants[rank] == 0 { grants[..rank].sum() <= needs.sum() }
  } by {
    if has_pin_in(demands, layer) and grants[rank] == 0 {
      grants_are_needed(ranked, grants, rank, needs)
    }
  }
}

// No layer is ranked twice, so each grant can be charged to a different need.
proof fn grants_are_needed(ranked: [Layer], grants: [Size], count: Int, needs: [Int]) {
  require 0 <= count <= ranked.size == grants.size and has_no_repeats(ranked)
  require every need in needs { need >= 0 }
  require every at in 0..count {
    ranked[at].index < needs.size and grants[at] <= needs[ranked[at].index]
  }

  decreases count
  claim grants[..count].sum() <= needs.sum()

  if count > 0 {
    grants_are_needed(ranked, grants, count - 1, needs.with_item_at(ranked[count - 1].index, 0))
  }
}

proof fn built_as_planned<V: Owned>(planned: Layers<V>, to_build: [Layer], built: Layers<V>) {
  require serves_pins(planned.merged, planned.demands, to_build, built.merged.allowance)
  require built.has_the_pins_of(planned) and built.demands.size == planned.demands.size
  require every layer: Layer {
    fresh_bytes(built.demands, layer) == fresh_bytes(planned.demands, layer)
      and held_bytes(built.merged, layer)
        == planned_bytes(planned.merged, planned.demands, to_build, layer)
  }

  claim built.serves_pins_first()

  prove pinned_needs(built.merged, built.demands, [])
    == pinned_needs(planned.merged, planned.demands, to_build)
}
