// Works out which layers should have merged tables, without changing any. It ranks the layers, says
// what each needs, and leaves the choice to the policy in sharing.stet.
part of layered

// Each ranked layer should have a table of the size that it's granted, or none if that's 0. Any
// other layer keeps what it has. `work` is that of building the new tables, if it was measured.
type Plan { ranked: List<Layer>, grants: List<Size>, work: Work }

fn Layers.plan(self, allowance: Size, work_limit: Int?) -> Plan {
  proved require @is_sound()

  spec unspent = allowance - @bytes_after(result)
  claim never panics
  claim @can_follow(result) and unspent >= 0
  claim grants_serve_pins(@demands, result.ranked, result.grants, allowance)
  claim every layer: Layer {
    if @wants_table(layer) { result.ranked.has(layer) or held_bytes(@merged, layer) > 0 }
  }

  // A layer that goes without wouldn't fit in what the plan leaves over.
  claim every rank, layer in result.ranked {
    if result.grants[rank] == 0 {
      not (0 < held_bytes(@merged, layer) <= unspent)
        and if is_within_limit(result.work, work_limit) { fresh_bytes(@demands, layer) > unspent }
    }
  }

  // Whatever the limit is, one that was waiting is chosen, unless none would fit.
  claim (any rank, layer in result.ranked { @is_waiting(layer) and result.grants[rank] > 0 })
    or every layer in result.ranked {
      if @is_waiting(layer) { fresh_bytes(@demands, layer) > unspent }
    }

  ranked = @ranked_layers(allowance)
  requests = @requests(ranked, work_limit)
  Shares { grants, pinned_work, other_work } = sharing.share(requests, allowance, work_limit)

  spec had_time = is_within_limit(other_work, work_limit)
  proof shares_serve_pins(self, ranked, requests, grants, allowance, had_time)
  prove grants.sum() <= total_due(@merged, @demands, ranked)
  prove every rank, layer in ranked { requests[rank].is_waiting() == @is_waiting(layer) }
  Plan { ranked, grants, work: other_work.saturating_add(pinned_work) }
}

// Measuring the work reads every chain, so that's done only if there's a limit to keep to.
fn Layers.requests(self, layers: [Layer], work_limit: Int?) -> List<Request> {
  proved require @is_sound() and are_offices(layers, @nodes)
  claim never panics
  claim result.size == layers.size
  claim every at, request in result { @is_request_of(request, layers[at]) }

  if work_limit is none { layers.map(layer => @request(layer)) } else { @measured_requests(layers) }
}

// Returns each layer's request with the work of building its table, which is to read the layers and
// entries on its chain. A layer that's on many of their chains is visited once.
fn Layers.measured_requests(self, layers: [Layer]) -> List<Request> {
  proved require @is_sound() and are_offices(layers, @nodes)
  claim never panics
  claim result.size == layers.size
  claim every at, request in result { @is_request_of(request, layers[at]) }

  // This is by position, and has 0 where the work isn't known yet.
  var chain_work: List<Work> = List.filled(@nodes.size, 0), unknown = List<Layer>()
  for layer in layers {
    var source = layer
    while chain_work[source.index] == 0 {
      invariant source.index < @nodes.size and every below in unknown { below.index < @nodes.size }

      unknown.push(source)
      source = @node(source).parent else break
    }

    var work = chain_work[source.index]
    for below in reverse unknown {
      work = work.saturating_add(@node(below).work())
      chain_work[below.index] = work
    }

    unknown.clear()
  }

  layers.map(layer => Request { ..@request(layer), work: chain_work[layer.index] })
}

fn Layers.request(self, layer: Layer) -> Request {
  claim @is_request_of(result, layer)

  Request {
    held: @merged.bytes_of(layer.index),
    fresh: merged_tables.bytes_for(@demand(layer).table_size()),
    is_pinned: @demand(layer).is_pinned,
  }
}
