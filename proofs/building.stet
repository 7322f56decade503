// Why a table that's built from a chain, or from its shortcuts, has just its layer's deciders.
part of layered

// Whether these layers have no tables, and there's room to give them all one.
spec fn Layers.has_room_for(self, layers: [Layer], allowance: Int) -> Bool {
  are_offices(layers, @nodes)
    and (every layer in layers { held_bytes(@merged, layer) == 0 })
    and @merged.used + total_fresh(@demands, layers) <= allowance
}

// Whether these layers have been given new tables, and the others have what they had.
spec fn Layers.has_built(self, layers: [Layer], before: Layers<V>) -> Bool {
  @merged.used == before.merged.used + total_fresh(@demands, layers) and every layer: Layer {
    held_bytes(@merged, layer)
      == if layers.has(layer) {
        fresh_bytes(@demands, layer)
      } else {
        held_bytes(before.merged, layer)
      }
  }
}

// Whether a table that's being built has all of a layer's deciders but those that are left.
spec fn Layers.is_building(self, layer: Layer, left: SpecMap<KeyId, Id>) -> Bool {
  table = @merged.tables.get(layer.index) else return false
  ids = @deciders.get(layer.index) else return false
  table.bytes() == fresh_bytes(@demands, layer)
    and ids.size() <= 1 << 32
    and table.ids.bytes() == hash_table.bytes_for(max(ids.size(), 1))
    and table.ids.size + left.size() == ids.size()
    and (every key: KeyId {
      if left.has(key) {
        left.get(key) == ids.get(key)
      } else if ids.get(key) is some(id) {
        table.keys.get(id) == key and table.ids.stored_hash(id) == @entries.hasher.scatter_of(key)
      }
    })
    and every id: Id {
      if table.keys.get(id) is some(key) {
        ids.get(key) == id and not left.has(key)
      } else {
        table.ids.stored_hash(id) is none
      }
    }
}

// Returns the entry that decides a key for the layer above a node.
spec fn Layers.decider_above(self, node: Node, key: KeyId) -> Id? {
  (try @deciders.get((try node.parent).index)).get(key)
}

// Whether a node's table has its mentions, and a walk can go on to its parent.
spec fn Layers.can_read(self, node: Node) -> Bool {
  @entries.are_listed(node.own, node.mentions)
    and if node.parent is some(parent) { parent.index < @nodes.size }
}

// Whether the chain from a node decides each key as that of the layer at this position does.
spec fn Layers.stands_for(self, node: Node, at: Int) -> Bool {
  @can_read(node) and 0 <= at < @deciders.size and every key: KeyId {
    @deciders[at].get(key) == (node.mentions.get(key) else @decider_above(node, key))
  }
}

spec fn Layers.are_shortcuts(self, shortcuts: Shortcuts) -> Bool {
  opaque

  every at: u32 {
    if shortcuts.get(at) is some(shortcut) { @stands_for(shortcut, at) }
  }
}

spec fn Layers.can_walk(self, nodes: [Node], shortcuts: Shortcuts) -> Bool {
  opaque

  nodes.size == @nodes.size == @deciders.size
    and @are_shortcuts(shortcuts)
    and every at, node in nodes { @stands_for(node, at) }
}

// Returns the first entry for a key among those that are still to come.
spec fn ChainEntries.first_for(self, key: KeyId) -> Id? {
  if @node.mentions.get(key) is some(own) and @ids.is_to_come(own) { return own }
  @layers.decider_above(@node, key)
}

proof fn chains_can_be_walked<V: Owned>(layers: Layers<V>, shortcuts: Shortcuts) {
  require layers.is_sound() and layers.are_shortcuts(shortcuts)
  claim layers.can_walk(layers.nodes, shortcuts)
}
