// Puts the layers in the order in which they're offered the allowance.
part of layered

// Returns the layers that have a table or could use one, in order of precedence. The root's own
// table already has all that it sees, so it's left out.
fn Layers.ranked_layers(self, allowance: Size) -> List<Layer> {
  proved require @is_sound()
  claim never panics
  claim are_offices(result, @nodes)
  claim every later in 0..result.size {
    every at in 0..later { @precedence(result[at]) >= @precedence(result[later]) }
  }

  claim every layer: Layer {
    if @wants_table(layer) { result.has(layer) or held_bytes(@merged, layer) > 0 }
  }

  claim every layer in result { @wants_table(layer) or held_bytes(@merged, layer) > 0 }
  claim total_held(@merged, result) <= @merged.used

  // It leaves out a layer that has a table only if there's room for all.
  claim total_held(@merged, result) == @merged.used
    or @merged.used - total_held(@merged, result) + total_due(@merged, @demands, result)
      <= allowance

  var layers = List<Layer>(), wanted: i128 = 0
  for index in 1..@nodes.size {
    invariant every layer in layers { layer.index < index }
    invariant every layer in layers { @wants_table(layer) or held_bytes(@merged, layer) > 0 }
    invariant are_offices(layers, @nodes) and 0 <= wanted <= index << 56
    invariant wanted == total_due(@merged, @demands, layers)
    invariant every layer: Layer {
      if layer.index < index and @wants_table(layer) { layers.has(layer) }
    }

    invariant total_held(@merged, layers) == @merged.tables[..index].sum(table => table.bytes())

    layer = Layer { index: u32(index) }
    if @weighted_lookups(layer) > 0 or @demand(layer).is_pinned {
      layers.push(layer)
      wanted += @request(layer).due()
    }
  }

  // If there's room for all, a table that can stay as it is needs no rank.
  prove total_held(@merged, layers) == @merged.used
  if wanted <= allowance {
    spec all = layers
    proof growth_of_changed(@merged, @demands, layers)
    layers.retain(layer => not @request(layer).is_met())
    prove layers == all.filter(layer => needs_table(@merged, @demands, layer))
  }

  spec unsorted = layers
  layers.sort_by_int(layer => -@precedence(layer))
  prove total_held(@merged, layers) == total_held(@merged, unsorted)
  prove total_due(@merged, @demands, layers) == total_due(@merged, @demands, unsorted)
  layers
}

// The pinned layers come first, and each group goes by its weighted lookups. The others are
// lowered, since a pinned one's precedence could overflow if it were raised above them all.
fn Layers.precedence(self, layer: Layer) -> Int {
  @weighted_lookups(layer) - if @demand(layer).is_pinned { 0 } else { Int.max_value() }
}

// A layer keeps its table until another has over a quarter more lookups. Otherwise two that are
// about as busy would keep taking it from each other. The 1 settles a tie, even at no lookups.
// The factors are even so that it can't make a new one.
fn Layers.weighted_lookups(self, layer: Layer) -> Int {
  claim 0 <= result and (result > 0 or held_bytes(@merged, layer) == 0)

  recent = @demand(layer).recent_lookups()
  if @is_merged(layer) { 10 * recent + 1 } else { 8 * recent }
}

// A pinned layer ranks higher than one that isn't. Otherwise the busier of two does, but takes the
// other's table only with over a quarter more.
pub proof fn precedence_is_fair<V: Owned>(map: LayeredMap<V>, first: Layer, second: Layer) {
  require map.has_layer(first) and map.has_layer(second)

  spec layers = map.layers
  spec (mine, theirs) =
    (layers.demands[first.index].recent_lookups(), layers.demands[second.index].recent_lookups())
  claim if map.has_pin(first) != map.has_pin(second) {
    (layers.precedence(first) > layers.precedence(second)) == map.has_pin(first)
  } else if layers.is_merged(first) == layers.is_merged(second) {
    (layers.precedence(first) > layers.precedence(second)) == (mine > theirs)
  } else if layers.is_merged(second) {
    if 4 * mine > 5 * theirs {
      layers.precedence(first) > layers.precedence(second)
    } else {
      layers.precedence(first) < layers.precedence(second)
    }
  }
}
