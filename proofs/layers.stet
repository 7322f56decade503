// What Layers keeps true, so that a search of a merged table ends where one of the chain would.
part of layered

spec fn Layers.is_sound(self) -> Bool { @is_sound_but_for(none) }

// A change leaves one key unsettled until it has been passed down.
spec fn Layers.is_sound_but_for(self, changing: KeyId?) -> Bool {
  @is_consistent() and every key: KeyId { key == changing or is_settled(@nodes, @deciders, key) }
}

// This holds even while some layers' deciders are out of date.
spec fn Layers.is_consistent(self) -> Bool {
  @demands.size == @nodes.size
    and @deciders.size == @nodes.size
    and @merged.tables.size == @nodes.size
    and @levels.size == @nodes.size
    and is_tree(@nodes, @levels)
    and entries_are_owned(@nodes, @entries)
    and tables_are_current(@merged, @deciders, @entries.hasher)
    and counts_are_current(@demands, @deciders)
    and closed_are_idle(@nodes, @demands, @merged)
}

// A level isn't a depth, since a move only ever raises it. So it has no limit.
spec data Level { value: Int }

spec fn level_in(levels: [Level], at: Int) -> Int {
  claim result >= 0

  max(levels.get(at)?.value else 0, 0)
}

spec fn Layers.level(self, layer: Layer) -> Int { level_in(@levels, layer.index) }

spec fn Layers.parent_of(self, layer: Layer) -> Layer? { (try @nodes.get(layer.index)).parent }

// Whether a layer is open, and isn't the root.
spec fn Layers.is_office(self, layer: Layer) -> Bool { @parent_of(layer) is not none }

spec fn Layers.has_open(self, layer: Layer) -> Bool { layer == root_layer or @is_office(layer) }

// Each office has an open parent at a lower level, and is listed once among that one's children.
spec fn is_tree(nodes: [Node], levels: [Level]) -> Bool {
  opaque

  claim if result { 0 < nodes.size <= 1 << 32 }

  0 < nodes.size <= 1 << 32
    and (every at, node in nodes {
      if node.parent is some(parent) {
        at > 0
          and parent.index < nodes.size
          and (parent.index == 0 or nodes[parent.index].parent is not none)
          and level_in(levels, parent.index) < level_in(levels, at)
          and any child in nodes[parent.index].children { child.index == at }
      }
    })
    and every at, node in nodes {
      every n, child in node.children {
        child.index < nodes.size
          and nodes[child.index].parent?.index == at
          and every earlier in 0..n { node.children[earlier] != child }
      }
    }
}

// Each layer's own table has its mentions, and no entry belongs to two layers.
spec fn entries_are_owned<V: Owned>(nodes: [Node], entries: Entries<V>) -> Bool {
  opaque

  every at, node in nodes {
    entries.are_listed(node.own, node.mentions) and every key: KeyId {
      if node.mentions.get(key) is some(id) { at > 0 and entries.entry(id)?.layer == at }
    }
  }
}

// Returns the layer's own entry for a key, or else the one that decides for its parent.
spec fn due_decider(nodes: [Node], deciders: [SpecMap<KeyId, Id>], at: Int, key: KeyId) -> Id? {
  node = try nodes.get(at)
  node.mentions.get(key) else (try deciders.get((try node.parent).index)).get(key)
}

spec fn is_settled(nodes: [Node], deciders: [SpecMap<KeyId, Id>], key: KeyId) -> Bool {
  opaque

  every at, ids in deciders { ids.get(key) == due_decider(nodes, deciders, at, key) }
}

// The root has no merged table, and any other has just its layer's deciders.
spec fn tables_are_current(
  merged: MergedTables,
  deciders: [SpecMap<KeyId, Id>],
  hasher: Hasher,
) -> Bool {
  opaque

  every at, table in merged.tables {
    table.bytes() == 0 or (0 < at < deciders.size and table.holds(deciders[at], hasher))
  }
}

spec fn counts_are_current(demands: [Demand], deciders: [SpecMap<KeyId, Id>]) -> Bool {
  opaque

  every at, demand in demands {
    at < deciders.size and demand.key_count == deciders[at].size()
  }
}

// A layer below the root is closed just if it has no parent, and then it has no merged table.
spec fn closed_are_idle(nodes: [Node], demands: [Demand], merged: MergedTables) -> Bool {
  opaque

  every at, node in nodes {
    at < demands.size
      and at < merged.tables.size
      and demands[at].is_open == (at == 0 or node.parent is not none)
      and (demands[at].is_open or merged.tables[at].bytes() == 0)
  }
}

spec fn has_pin_in(demands: [Demand], layer: Layer) -> Bool {
  demands.get(layer.index) is some(demand) and demand.is_pinned
}

spec fn Layers.has_the_pins_of(self, before: Layers<V>) -> Bool {
  every layer: Layer {
    has_pin_in(@demands, layer) == has_pin_in(before.demands, layer)
  }
}

// Whether only the merged tables, the pins and the counts of lookups may differ.
spec fn Layers.has_entries_of(self, before: Layers<V>) -> Bool {
  identical(@nodes, before.nodes)
    and identical(@entries, before.entries)
    and identical(@deciders, before.deciders)
    and identical(@levels, before.levels)
}

spec fn Layers.differs_only_in_tables(self, before: Layers<V>) -> Bool {
  @has_entries_of(before)
    and identical(@demands, before.demands)
    and @merged.allowance == before.merged.allowance
}

spec fn Layers.differs_only_in_fading(self, before: Layers<V>) -> Bool {
  @has_entries_of(before)
    and identical(@merged, before.merged)
    and @has_the_pins_of(before)
    and every layer: Layer {
      fresh_bytes(@demands, layer) == fresh_bytes(before.demands, layer)
    }
}

// Whether an entry is in use, and is one layer's mention of this key.
spec fn is_mention_of<V: Owned>(nodes: [Node], entries: Entries<V>, id: Id, key: KeyId) -> Bool {
  entries.entry(id) is some(entry)
    and entry.key == key
    and nodes.get(entry.layer) is some(owner)
    and owner.mentions.get(key) == id
}

proof fn decider_is_a_mention<V: Owned>(layers: Layers<V>, at: Int, key: KeyId) {
  require is_tree(layers.nodes, layers.levels) and entries_are_owned(layers.nodes, layers.entries)
  require 0 <= at < layers.nodes.size == layers.deciders.size
  require is_settled(layers.nodes, layers.deciders, key)
  decreases level_in(layers.levels, at)
  claim if layers.deciders[at].get(key) is some(id) {
    is_mention_of(layers.nodes, layers.entries, id, key)
      and layers.entries.entry(id) is some(entry)
      and level_in(layers.levels, entry.layer) <= level_in(layers.levels, at)
  }

  if layers.nodes[at].parent is some(parent) { decider_is_a_mention(layers, parent.index, key) }
}

proof fn deciders_are_mentions<V: Owned>(layers: Layers<V>, at: Int, changing: KeyId?) {
  require layers.is_sound_but_for(changing) and 0 <= at < layers.nodes.size
  claim every key: KeyId {
    if key != changing and layers.deciders[at].get(key) is some(id) {
      is_mention_of(layers.nodes, layers.entries, id, key)
    }
  } by {
    decider_is_a_mention(layers, at, key)
  }
}

spec fn Layers.is_changing(self, probe: Probe, before: Id?, after: Id?) -> Bool {
  @is_sound_but_for(probe.key)
    and @entries.is_probe(probe)
    and before != after
    and if after is some(id) { @entries.entry(id)?.key == probe.key }
}

// Whether the layer at this position takes a key straight from that parent.
spec fn is_heir(nodes: [Node], at: Int, parent: Layer, key: KeyId) -> Bool {
  nodes.get(at) is some(node) and node.parent == parent and not node.mentions.has(key)
}

// Whether a layer still has the old decider of a key, though the new one is due.
spec fn Layers.is_stale(self, at: Int, key: KeyId, before: Id?, after: Id?) -> Bool {
  0 < at < @deciders.size
    and @deciders[at].get(key) == before
    and due_decider(@nodes, @deciders, at, key) == after
}

spec fn Layers.is_settled_at(self, at: Int, key: KeyId) -> Bool {
  @deciders.get(at) is some(ids) and ids.get(key) == due_decider(@nodes, @deciders, at, key)
}

spec fn has_no_repeats(layers: [Layer]) -> Bool {
  every at in 0..layers.size {
    every earlier in 0..at { layers[earlier] != layers[at] }
  }
}

// Whether the layers have the same parents and pins, and say the same of every key but for one
// mention.
spec fn Layers.differs_only_in(self, before: Layers<V>, layer: Layer, key: KeyId) -> Bool {
  @nodes.size == before.nodes.size
    and @entries.hasher == before.entries.hasher
    and @merged.allowance == before.merged.allowance
    and @has_the_pins_of(before)
    and (every at, node in @nodes { node.parent == before.nodes[at].parent })
    and every other_layer: Layer {
      every other_key: KeyId {
        (other_layer == layer and other_key == key)
          or identical(
            @own_answer(other_layer, other_key),
            before.own_answer(other_layer, other_key),
          )
      }
    }
}

// Returns what a layer below the root says of a key by itself.
spec fn Layers.own_answer(self, layer: Layer, key: KeyId) -> Answer<V> {
  own_answer_in(@nodes, @entries, layer, key)
}

spec fn own_answer_in<V: Owned>(
  nodes: [Node],
  entries: Entries<V>,
  layer: Layer,
  key: KeyId,
) -> Answer<V> {
  opaque

  node = nodes.get(layer.index) else return :missing
  id = node.mentions.get(key) else return :missing
  entry = entries.entry(id) else return :missing
  answer_from(layer, entry.value)
}

spec fn answer_from<V: Owned>(layer: Layer, value: V?) -> Answer<V> {
  if value is some(found) { :found(found, layer) } else { :hidden(layer) }
}

// How many layers below the root mention a key.
spec fn mention_count(nodes: [Node], key: KeyId) -> Int {
  opaque

  claim result >= 0

  nodes.count(node => node.mentions.has(key))
}
