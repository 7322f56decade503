// Brings layers up to date once their chain has changed.
part of layered

// Returns a layer, and all those below it.
fn Layers.subtree(self, top: Layer) -> List<Layer> {
  proved require is_tree(@nodes, @levels) and top.index < @nodes.size
  claim every layer: Layer { result.has(layer) == @is_within(layer, top) }
  claim @is_subtree(result, top)

  var layers: List<Layer> = [top], done = 0
  while done < layers.size {
    invariant 0 <= done <= layers.size and layers.has(top)
    invariant every layer in layers { layer.index < @nodes.size and @is_within(layer, top) }
    invariant every at in 0..done {
      every child: Layer {
        if @parent_of(child) == layers[at] { layers.has(child) }
      }
    }

    layers.extend(@node(layers[done]).children)
    done += 1
  }

  prove @has_their_children(layers)
  prove every layer: Layer {
    if @is_within(layer, top) { layers.has(layer) }
  } by {
    has_all_below(self, layers, layer, top)
  }

  layers
}

// Gives some of a layer's children a new chain, and all the layers below them, which `affected`
// lists. It drops their merged tables, and counts the keys that their next ones will need room for.
// Its time doesn't grow with their entries times their depth.
fn Layers.resettle(edit self, base: Layer, tops: [Layer], affected: [Layer]) {
  proved require @is_consistent() and @is_settled_but_for(tops) and base.index < @nodes.size
  proved require every top in tops { @parent_of(top) == base and affected.has(top) }
  proved require @has_their_children(affected)
  claim @is_sound() and @is_resettled_from(old self, affected)

  base_count = @demand(base).key_count
  new_keys = @left_to_root(base, @keys_of(affected))

  // These are the keys that the way down from the base adds to its own, in the order that they were
  // met. The walk is depth first, so those of a layer's parent are always at the start.
  var added = Set<KeyId>(), to_visit = copy tops
  spec base_ids = @deciders[base.index]
  loop {
    invariant @is_consistent() and @is_settled_but_for(to_visit)
    invariant @is_resettled_from(old self, affected)
    invariant every other in to_visit {
      affected.has(other)
        and @parent_of(other) is some(above)
        and @has_keys_of(above, base_ids, added)
    }

    invariant @is_depth_first(to_visit)

    layer = to_visit.pop() else break
    parent = @parent_of_office(layer)
    spec (before, rest, added_before) = (self, to_visit, added)
    prove every other in rest {
      @parent_of(other) is some(above)
        and above != layer
        and @demands[above.index].key_count <= @demands[parent.index].key_count
    }

    keep_first(edit added, @demand(parent).key_count - base_count)
    prove @has_keys_of(parent, base_ids, added)
    prove every other in rest {
      @parent_of(other) is some(above) and @has_keys_of(above, base_ids, added)
    }

    @resettle_one(layer, proof_only(base_ids), base_count, new_keys, edit added)
    prove every other in rest {
      @parent_of(other) is some(above) and @has_keys_of(above, base_ids, added)
    }

    to_visit.extend(@node(layer).children)
    prove every other: Layer {
      to_visit.has(other) == (rest.has(other) or @parent_of(other) == layer)
    }
  }
}

// Given the keys that a layer's parent adds to the base's, this adds the layer's own.
fn Layers.resettle_one(
  edit self,
  layer: Layer,
  base_ids: ProofOnly<SpecMap<KeyId, Id>>,
  base_count: KeyCount,
  new_keys: Set<KeyId>,
  edit added: Set<KeyId>,
) {
  proved require @is_consistent() and base_count == base_ids.size()
  proved require @parent_of(layer) is some(parent)
    and @has_keys_of(parent, base_ids, added)
    and @demands[parent.index].key_count == base_count + added.size
  proved require every key: KeyId {
    if @nodes[layer.index].mentions.has(key) { new_keys.has(key) != base_ids.has(key) }
  }

  claim @is_consistent() and @is_resettled_from(old self, [layer]) and @is_settled_layer(layer)
  claim every at in 0..@nodes.size {
    at == layer.index
      or (identical(@deciders[at], (old @deciders)[at]) and @demands[at] == (old @demands)[at])
  }

  claim @has_keys_of(layer, base_ids, added)
    and @demands[layer.index].key_count == base_count + added.size
  claim extends(added, old added)

  spec inherited = @deciders[@parent_of(layer)?.index else 0]
  spec var ids = inherited
  for id in @node(layer).own.ids() {
    invariant extends(added, old added) and ids.size() == base_count + added.size
    invariant every key: KeyId { ids.has(key) == (base_ids.has(key) or added.has(key)) }
    invariant every key: KeyId {
      ids.get(key)
        == if @nodes[layer.index].mentions.get(key) is some(own) and not _rest.is_to_come(own) {
          own
        } else {
          inherited.get(key)
        }
    }

    key = @entries.at(id).key
    if new_keys.has(key) { added.add(key) }
    spec ids = ids.with_entry(key, id)
  }

  @demand(layer).key_count = base_count + added.size
  @merged.close(layer.index)
  @deciders = proof_only(@deciders.with_item_at(layer.index, ids))
}

fn keep_first(edit keys: Set<KeyId>, count: Size) {
  claim keys.size == min(old keys.size, count) and extends(old keys, keys)

  while keys.size > count { keys.swap_remove(keys.key_at(keys.size - 1)) }
}

// Returns the keys that these layers mention.
fn Layers.keys_of(self, layers: [Layer]) -> Set<KeyId> {
  proved require entries_are_owned(@nodes, @entries)
  claim every layer in layers {
    layer.index < @nodes.size and every key: KeyId {
      if @nodes[layer.index].mentions.has(key) { result.has(key) }
    }
  }

  var keys = Set<KeyId>()
  for at, layer in layers {
    invariant every done in layers[..at] {
      done.index < @nodes.size and every key: KeyId {
        if @nodes[done.index].mentions.has(key) { keys.has(key) }
      }
    }

    spec earlier = keys
    for id in @node(layer).own.ids() {
      invariant every key: KeyId {
        if earlier.has(key)
            or @nodes[layer.index].mentions.get(key) is some(own) and not _rest.is_to_come(own) {
          keys.has(key)
        }
      }

      keys.add(@entries.at(id).key)
    }
  }

  keys
}

// Returns those of the keys that a layer takes from the root. It goes up the chain once for them
// all.
fn Layers.left_to_root(self, start: Layer, take keys: Set<KeyId>) -> Set<KeyId> {
  proved require @is_consistent() and start.index < @nodes.size
  proved require every layer: Layer { @level(layer) > @level(start) or @is_settled_layer(layer) }
  claim every key: KeyId {
    result.has(key) == ((old keys).has(key) and not @deciders[start.index].has(key))
  }

  var layer = start
  while not keys.is_empty() and @demand(layer).key_count > 0 {
    invariant layer.index < @nodes.size and @level(layer) <= @level(start)
    invariant every key: KeyId {
      (keys.has(key) and not @deciders[layer.index].has(key))
        == ((old keys).has(key) and not @deciders[start.index].has(key))
    }

    prove @is_settled_layer(layer)
    @remove_mentioned(layer, edit keys)
    layer = @parent_of_office(layer)
  }

  keys
}

// It goes through the layer's table or through the keys, whichever is smaller.
inline fn Layers.remove_mentioned(self, layer: Layer, edit keys: Set<KeyId>) {
  proved require entries_are_owned(@nodes, @entries) and layer.index < @nodes.size
  claim every key: KeyId {
    keys.has(key) == ((old keys).has(key) and not @nodes[layer.index].mentions.has(key))
  }

  own = @node(layer).own
  if own.size >= keys.size {
    return keys.retain(key => @entries.find_in(own, @entries.probe(key)) is none)
  }

  for id in own.ids() {
    invariant every key: KeyId {
      keys.has(key)
        == ((old keys).has(key)
          and if @nodes[layer.index].mentions.get(key) is some(mention) {
            _rest.is_to_come(mention)
          })
    }

    keys.swap_remove(@entries.at(id).key)
  }
}
