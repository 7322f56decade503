// Works out which layers should have merged tables.
part of layered

// The chosen layers that still need a table, and the work of building those.
type Plan { to_build: List<Layer>, work: Int }

// Chooses the layers to merge, and closes the tables of the rest.
fn Layers.keep_only_busiest(edit self, allowance: Size, work_limit: Int?) -> Plan {
  proved require @is_sound()
  claim never panics
  claim @is_sound()
    and @differs_only_in_tables(old self)
    and @has_room_for(result.to_build, allowance)

  claim serves_pins(@merged, @demands, result.to_build, allowance)

  // A layer that goes without wouldn't fit in what the plan leaves over.
  claim every layer: Layer {
    unspent = allowance - @merged.used - total_fresh(@demands, result.to_build)
    if held_bytes(@merged, layer) == 0 and not result.to_build.has(layer) {
      not (0 < held_bytes(old @merged, layer) <= unspent)
        and if (old self).is_read(layer) and is_within_limit(result.work, work_limit) {
          fresh_bytes(@demands, layer) > unspent
        }
    }
  }

  // Whatever the limit is, one that was waiting is chosen, unless none would fit.
  claim (any layer in result.to_build { (old self).is_waiting(layer) }) or every layer: Layer {
    unspent = allowance - @merged.used - total_fresh(@demands, result.to_build)
    if (old self).is_waiting(layer) { fresh_bytes(@demands, layer) > unspent }
  }

  ranked = @ranked_layers(allowance)

  // Measuring the work reads every chain, which is worth it only if there's a limit to keep to.
  requests = if work_limit is none {
    ranked.map(layer => @request(layer))
  } else {
    @measured_requests(ranked)
  }

  Shares { grants, pinned_work, other_work } = sharing.share(requests, allowance, work_limit)
  var to_build = List<Layer>()
  proof shares_serve_pins(
    self,
    ranked,
    requests,
    grants,
    allowance,
    is_within_limit(other_work, work_limit),
  )
  prove grants.sum() <= total_due(@merged, @demands, ranked)
  for rank, grant in grants {
    invariant @is_sound() and @differs_only_in_tables(old self) and are_offices(to_build, @nodes)
    invariant every other in to_build {
      ranked[..rank].has(other) and held_bytes(@merged, other) == 0
    }

    invariant every other: Layer {
      ranked[..rank].has(other) or held_bytes(@merged, other) == held_bytes(old @merged, other)
    }

    invariant every other: Layer { held_bytes(@merged, other) <= held_bytes(old @merged, other) }
    invariant @merged.used + total_fresh(@demands, to_build)
      == old @merged.used - total_held(old @merged, ranked[..rank]) + grants[..rank].sum()
    invariant every done in 0..rank {
      grants[done] <= planned_bytes(@merged, @demands, to_build, ranked[done])
    }

    layer = ranked[rank]

    // This also closes a table that has lost many keys, so that it's rebuilt smaller.
    if @merged.bytes_of(layer.index) > grant { @merged.close(layer.index) }
    if grant > 0 and not @is_merged(layer) { to_build.push(layer) }
  }

  prove @merged.used + total_fresh(@demands, to_build) >= grants.sum()
  prove every rank, layer in ranked {
    grants[rank] > 0
      or (not (0 < held_bytes(old @merged, layer) <= allowance - grants.sum())
        and (not is_within_limit(other_work, work_limit)
          or grants.sum() + fresh_bytes(@demands, layer) > allowance))
  }

  prove every rank, layer in ranked {
    requests[rank].is_waiting() == (old self).is_waiting(layer)
      and if requests[rank].is_waiting() and grants[rank] > 0 { to_build.has(layer) }
  }

  proof plan_serves_pins(@merged, @demands, to_build, ranked, grants, allowance)
  Plan { to_build, work: other_work.saturating_add(pinned_work) }
}

// Returns each layer's request with the work of building its table, which is to read the layers and
// entries on its chain. A layer that's on many of their chains is visited once.
fn Layers.measured_requests(self, layers: [Layer]) -> List<Request> {
  proved require is_tree(@nodes, @levels) and are_offices(layers, @nodes)
  claim never panics
  claim result.size == layers.size
  claim every at, request in result { @is_request_of(request, layers[at]) }

  // This is by position, and has 0 where the work isn't known yet.
  var chain_work: List<Work> = List.filled(@nodes.size, 0), unknown = List<Layer>()
  for layer in layers {
    var source = layer
    while chain_work[source.index] == 0 {
      invariant source.index < @nodes.size and every below in unknown { below.index < @nodes.size }

      unknown.push(source)
      source = @node(source).parent else break
    }

    var work = chain_work[source.index]
    for below in reverse unknown {
      work = work.saturating_add(@node(below).work())
      chain_work[below.index] = work
    }

    unknown.clear()
  }

  layers.map(layer => Request { ..@request(layer), work: chain_work[layer.index] })
}

// Returns the work of reading one layer and its entries.
fn Node.work(self) -> Work { 1 + @own.size }

fn Layers.request(self, layer: Layer) -> Request {
  claim @is_request_of(result, layer)

  Request {
    held: @merged.bytes_of(layer.index),
    fresh: merged_tables.bytes_for(@demand(layer).table_size()),
    is_pinned: @demand(layer).is_pinned,
  }
}
