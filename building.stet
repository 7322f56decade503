// Builds merged tables.
part of layered

fn Layers.merge_all(edit self, layers: [Layer]) {
  proved require @is_sound() and @has_room_for(layers, @merged.allowance)
  claim never panics except [too_many_collisions]
  claim @is_sound() and @differs_only_in_tables(old self) and @has_built(layers, old self)

  var shortcuts: Shortcuts = Map()
  for at, layer in layers {
    invariant are_shortcuts(shortcuts, @deciders)
    invariant @has_built(layers[..at], old self)
    invariant every later in at..layers.size { held_bytes(@merged, layers[later]) == 0 }
    invariant @merged.used + total_fresh(@demands, layers[at..]) <= @merged.allowance

    @add_shortcuts(layer, edit shortcuts)
    @merge(layer, shortcuts)
  }
}

// A layer with no differences still gains from an empty table, which saves walking its chain.
fn Demand.table_size(self) -> Size { max(@key_count, 1) }

// Builds a layer's table.
fn Layers.merge(edit self, layer: Layer, shortcuts: Shortcuts) {
  proved require are_shortcuts(shortcuts, @deciders)
  proved require @is_sound() and @is_office(layer) and held_bytes(@merged, layer) == 0
  proved require @merged.used + fresh_bytes(@demands, layer) <= @merged.allowance
  claim never panics except [too_many_collisions]
  claim @is_sound()
    and @differs_only_in_tables(old self)
    and @merged.differs_only_at(old @merged, layer.index)
  claim held_bytes(@merged, layer) == fresh_bytes(@demands, layer)
  claim @merged.used == old @merged.used + fresh_bytes(@demands, layer)

  proof deciders_are_mentions(self, layer.index, none)
  if not @merged.open(layer.index, @demand(layer).table_size()) {
    panic("a chosen table was granted its room")
  }

  // The chain is read from the bottom up, so the first entry for each key is the one that decides.
  var source = layer
  var left: ProofOnly<SpecMap<KeyId, Id>> = proof_only(@deciders[layer.index])
  loop {
    invariant @differs_only_in_tables(old self)
      and @merged.differs_only_at(old @merged, layer.index)

    // The table has all the layer's keys but those that are left, and the rest of the chain has
    // those.
    invariant @is_building(layer, left) and source.index < @nodes.size
    invariant every key: KeyId {
      if left.has(key) {
        left.get(key) == @deciders[source.index].get(key)
      } else {
        @deciders[layer.index].has(key) or not @deciders[source.index].has(key)
      }
    }

    if shortcuts.get(source.index) is some(above) {
      proof deciders_are_mentions(old self, source.index, none)
      return @merge_shortcut(above, layer, edit left)
    }

    proof is_settled_for_all(old self, source.index)
    @merge_from(source, layer, edit left)
    source = @node(source).parent else return
  }
}

// Adds a layer's own entries to the table of one below it, apart from the keys that it already has.
inline fn Layers.merge_from(
  edit self,
  source: Layer,
  layer: Layer,
  edit left: ProofOnly<SpecMap<KeyId, Id>>,
) {
  proved require entries_are_owned(@nodes, @entries)
    and source.index < @nodes.size
    and @is_building(layer, left)
  proved require @can_build(layer)
  proved require every key: KeyId {
    if @nodes[source.index].mentions.get(key) is some(id) {
      if left.has(key) { left.get(key) == id } else { @deciders[layer.index].has(key) }
    }
  }

  claim never panics except [too_many_collisions]
  claim @differs_only_in_tables(old self) and @merged.differs_only_at(old @merged, layer.index)
  claim @merged.used == old @merged.used and @is_building(layer, left)
  claim every key: KeyId {
    left.has(key) == ((old left).has(key) and not @nodes[source.index].mentions.has(key))
  }

  for id in @nodes[source.index].own.ids() {
    invariant @merged.used == old @merged.used and @is_building(layer, left)
    invariant every key: KeyId {
      left.has(key)
        == ((old left).has(key)
          and if @nodes[source.index].mentions.get(key) is some(own) { _rest.is_to_come(own) })
    }

    merge_entry(@entries, id, layer, edit @merged, edit left)
  }
}

// Finishes a layer's table from the differences of a layer on its chain.
fn Layers.merge_shortcut(
  edit self,
  above: Map<KeyId, Id>,
  layer: Layer,
  edit left: ProofOnly<SpecMap<KeyId, Id>>,
) {
  proved require @is_building(layer, left) and @can_build(layer)
  proved require every key: KeyId {
    if left.has(key) { left.get(key) == above.get(key) }
  }

  proved require every key: KeyId {
    if above.get(key) is some(id) {
      @deciders[layer.index].has(key) and @entries.entry(id)?.key == key
    }
  }

  claim never panics except [too_many_collisions]
  claim @differs_only_in_tables(old self) and @merged.differs_only_at(old @merged, layer.index)
  claim @merged.used == old @merged.used and @is_building(layer, left)
  claim every key: KeyId { not left.has(key) }

  for _, id in above {
    invariant @merged.used == old @merged.used and @is_building(layer, left)
    invariant every other: KeyId {
      left.has(other) == ((old left).has(other) and _rest.has(other))
    }

    merge_entry(@entries, id, layer, edit @merged, edit left)
  }
}

// Adds an entry to a layer's table, unless that already has its key.
inline fn merge_entry<V: Owned>(
  entries: Entries<V>,
  id: Id,
  layer: Layer,
  edit merged: MergedTables,
  edit left: ProofOnly<SpecMap<KeyId, Id>>,
) {
  probe = entries.probe(entries.at(id).key)
  if entries.find_in(merged.of(layer.index), probe) is none {
    merged.insert(layer.index, probe, id)
    left = proof_only(left.without(probe.key))
  }
}
