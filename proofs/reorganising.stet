// What holds partway through a move or a closing.
part of layered

spec fn Layers.is_within(self, layer: Layer, top: Layer) -> Bool {
  decreases @level(layer)

  layer == top
    or @parent_of(layer) is some(parent)
      and @level(parent) < @level(layer)
      and @is_within(parent, top)
}

spec fn Layers.has_their_children(self, layers: [Layer]) -> Bool {
  every child: Layer {
    if @parent_of(child) is some(parent) and layers.has(parent) { layers.has(child) }
  }
}

// This is what a change to the tree needs to know of `is_within`, without the recursion.
spec fn Layers.is_subtree(self, layers: [Layer], top: Layer) -> Bool {
  layers.has(top) and @has_their_children(layers) and every layer in layers {
    layer == top or @parent_of(layer) is some(parent) and layers.has(parent)
  }
}

proof fn has_all_below<V: Owned>(layers: Layers<V>, listed: [Layer], layer: Layer, top: Layer) {
  require listed.has(top) and layers.has_their_children(listed) and layers.is_within(layer, top)
  decreases layers.level(layer)
  claim listed.has(layer)

  if layer != top and layers.parent_of(layer) is some(parent) {
    has_all_below(layers, listed, parent, top)
  }
}

// Whether a layer's deciders follow from its own entries and its parent's deciders.
spec fn Layers.is_settled_layer(self, layer: Layer) -> Bool {
  every key: KeyId {
    layer.index >= @nodes.size or @is_settled_at(layer.index, key)
  }
}

spec fn Layers.is_settled_but_for(self, stale: [Layer]) -> Bool {
  every layer: Layer { stale.has(layer) or @is_settled_layer(layer) }
}

// Whether only these layers' tables and deciders may differ.
spec fn Layers.is_resettled_from(self, before: Layers<V>, affected: [Layer]) -> Bool {
  identical(@nodes, before.nodes)
    and identical(@entries, before.entries)
    and identical(@levels, before.levels)
    and @merged.allowance == before.merged.allowance
    and @has_the_pins_of(before)
    and every layer: Layer {
      @has_the_counts_of(before, layer)
        and (affected.has(layer) or held_bytes(@merged, layer) == held_bytes(before.merged, layer))
    }
}

spec fn Layers.has_the_counts_of(self, before: Layers<V>, layer: Layer) -> Bool {
  @demands.get(layer.index)?.lookups == before.demands.get(layer.index)?.lookups
    and @demands.get(layer.index)?.faded_lookups == before.demands.get(layer.index)?.faded_lookups
}

// Whether a layer's deciders are for the base's keys, and for as many of the first of `added` as
// its count says.
spec fn Layers.has_keys_of(
  self,
  layer: Layer,
  base_ids: SpecMap<KeyId, Id>,
  added: Set<KeyId>,
) -> Bool {
  ids = @deciders.get(layer.index) else return false
  count = (@demands.get(layer.index)?.key_count else 0) - base_ids.size()
  0 <= count <= added.size and every key: KeyId {
    ids.has(key) == (base_ids.has(key) or added.position(key) is some(at) and at < count)
  }
}

// Whether a set starts with another's keys, in the same order.
spec fn extends(longer: Set<KeyId>, shorter: Set<KeyId>) -> Bool {
  shorter.size <= longer.size and every key: KeyId {
    shorter.position(key)
      == if longer.position(key) is some(at) and at < shorter.size { at } else { none }
  }
}

// Whether each layer's parent is at least as far down as those of the layers before it.
spec fn Layers.is_depth_first(self, to_visit: [Layer]) -> Bool {
  every later in 0..to_visit.size {
    every at in 0..later {
      @parent_of(to_visit[at]) is some(higher)
        and @parent_of(to_visit[later]) is some(lower)
        and @level(higher) <= @level(lower)
        and (@demands.get(higher.index)?.key_count else 0)
          <= (@demands.get(lower.index)?.key_count else 0)
    }
  }
}

// Returns the levels once those of some layers have gone up by a step.
spec fn raised(levels: [Level], layers: [Layer], step: Int) -> [Level] {
  claim result.size == levels.size
  claim if step >= 0 {
    every layer: Layer {
      if layer.index < levels.size {
        level_in(result, layer.index)
          == level_in(levels, layer.index) + if layers.has(layer) { step } else { 0 }
      }
    }
  }

  range_list(0, levels.size).map(at => Level {
    value: level_in(levels, at) + if any layer in layers { layer.index == at } { step } else { 0 },
  })
}

// Whether each layer has the entries that it had.
spec fn Layers.has_the_own_entries_of(self, before: Layers<V>) -> Bool {
  identical(@entries, before.entries)
    and @nodes.size == before.nodes.size
    and (every at, node in @nodes {
      identical(node.own, before.nodes[at].own)
        and identical(node.mentions, before.nodes[at].mentions)
    })
    and every key: KeyId {
      mention_count(@nodes, key) == mention_count(before.nodes, key)
    }
}

// Whether only the layers' parents, children and levels may differ.
spec fn Layers.differs_only_in_links(self, before: Layers<V>) -> Bool {
  @has_the_own_entries_of(before)
    and identical(@demands, before.demands)
    and identical(@merged, before.merged)
    and identical(@deciders, before.deciders)
}

// Whether the map has the same size, seed and allowance, and the layers that weren't within an
// office still have their merged tables.
spec fn Layers.keeps_all_outside(self, before: Layers<V>, office: Layer) -> Bool {
  @nodes.size == before.nodes.size
    and @entries.hasher == before.entries.hasher
    and @merged.allowance == before.merged.allowance
    and every layer: Layer {
      before.is_within(layer, office)
        or held_bytes(@merged, layer) == held_bytes(before.merged, layer)
    }
}

// Whether only the layers' own entries may differ.
spec fn Layers.differs_only_in_entries(self, before: Layers<V>) -> Bool {
  @nodes.size == before.nodes.size
    and (every at, node in @nodes {
      node.parent == before.nodes[at].parent and node.children == before.nodes[at].children
    })
    and @entries.hasher == before.entries.hasher
    and identical(@demands, before.demands)
    and identical(@merged, before.merged)
    and identical(@deciders, before.deciders)
    and identical(@levels, before.levels)
}

spec fn Layers.keeps_mentions_but(self, before: Layers<V>, layer: Layer) -> Bool {
  @nodes.size == before.nodes.size and every at, node in @nodes {
    at == layer.index or identical(node.mentions, before.nodes[at].mentions)
  }
}

spec fn Layers.keeps_answers_but(self, before: Layers<V>, office: Layer) -> Bool {
  every layer: Layer {
    every key: KeyId {
      layer == office or identical(@own_answer(layer, key), before.own_answer(layer, key))
    }
  }
}

spec fn Layers.has_emptied(self, before: Layers<V>, office: Layer) -> Bool {
  @keeps_answers_but(before, office) and every key: KeyId { @own_answer(office, key) is :missing }
}

spec fn Layers.has_spliced_out(self, before: Layers<V>, office: Layer) -> Bool {
  @nodes.size == before.nodes.size and every layer: Layer {
    @parent_of(layer)
      == if layer == office {
        none
      } else if before.parent_of(layer) == office {
        before.parent_of(office)
      } else {
        before.parent_of(layer)
      }
  }
}

// Whether a layer says what it did of a key, or else has a copy of the office's answer if one's
// due.
spec fn Layers.has_copy_if(
  self,
  is_due: Bool,
  before: Layers<V>,
  office: Layer,
  layer: Layer,
  key: KeyId,
) -> Bool {
  own = before.own_answer(layer, key)
  identical(
    @own_answer(layer, key),
    if is_due and own is :missing {
      supplied_by(layer, before.own_answer(office, key))
    } else {
      own
    },
  )
}

spec fn has_the_same_root<V: Owned>(keys: Keys<V>, before: Keys<V>) -> Bool {
  keys.hasher == before.hasher and every id: KeyId {
    identical(root_answer_in(keys, id), root_answer_in(before, id))
  }
}

spec fn has_the_same_keys<V: Owned>(keys: Keys<V>, before: Keys<V>) -> Bool {
  has_the_same_root(keys, before) and every key: Text { keys.ids.get(key) == before.ids.get(key) }
}

// Whether the keys are as they were, apart from some that nobody mentions any more.
spec fn has_only_forgotten<V: Owned>(keys: Keys<V>, before: Keys<V>) -> Bool {
  has_the_same_root(keys, before)
    and (every id: KeyId { before.usage(id) is not none or keys.usage(id) is none })
    and every key: Text {
      keys.ids.get(key) == before.ids.get(key)
        or (keys.ids.get(key) is none
          and before.ids.get(key) is some(id)
          and keys.usage(id) is none)
    }
}

proof fn forgotten_keys_are_missing<V: Owned>(keys: Keys<V>, layers: Layers<V>) {
  require keys_are_counted(keys, layers.nodes)
  claim every id: KeyId {
    if keys.usage(id) is none {
      every layer: Layer { layers.own_answer(layer, id) is :missing }
    }
  }
}

proof fn same_tree_same_subtrees<V: Owned>(before: Layers<V>, now: Layers<V>, top: Layer) {
  require now.differs_only_in_entries(before)
  claim every layer: Layer { now.is_within(layer, top) == before.is_within(layer, top) } by {
    same_tree_same_chain(before, now, layer, top)
  }
}

proof fn same_tree_same_chain<V: Owned>(
  before: Layers<V>,
  now: Layers<V>,
  layer: Layer,
  top: Layer,
) {
  require now.differs_only_in_entries(before)
  decreases before.level(layer)
  claim now.is_within(layer, top) == before.is_within(layer, top)

  if before.parent_of(layer) is some(parent) and before.level(parent) < before.level(layer) {
    same_tree_same_chain(before, now, parent, top)
  }
}

proof fn splicing_keeps_the_tree<V: Owned>(before: Layers<V>, now: Layers<V>, office: Layer) {
  require is_tree(before.nodes, before.levels) and identical(now.levels, before.levels)
  require before.is_office(office) and now.has_spliced_out(before, office)
  require every at, node in now.nodes {
    every child: Layer {
      node.children.has(child) == (now.parent_of(child)?.index == at)
    }
  }

  require every node in now.nodes { has_no_repeats(node.children) }
  claim is_tree(now.nodes, now.levels)

  prove every at, node in now.nodes {
    layer = Layer { index: u32(at) }
    node.parent == now.parent_of(layer)
      and if node.parent is some(parent) {
        at > 0
          and parent.index < now.nodes.size
          and now.has_open(parent)
          and now.level(parent) < now.level(layer)
          and now.nodes[parent.index].children.has(layer)
      }
  }
}

proof fn deciders_are_in_use<V: Owned>(map: LayeredMap<V>, layer: Layer, id: KeyId) {
  require map.has_open(layer)
  claim if map.layers.deciders[layer.index].get(id) is some(decider) {
    is_mention_of(map.layers.nodes, map.layers.entries, decider, id)
      and map.keys.usage(id) is not none
  }

  decider_is_a_mention(map.layers, layer.index, id)
}

// A move changes the supplier of an inherited key just if the two parents' deciders differ.
proof fn change_of_decider<V: Owned>(map: LayeredMap<V>, office: Layer, parent: Layer, key: Text) {
  require map.parent_of(office) is not none and map.has_open(parent)

  spec present = map.parent_of(office) else office
  spec layers = map.layers
  claim map.would_change(office, parent, key)
    == (map.keys.ids.get(key) is some(id)
      and not layers.nodes[office.index].mentions.has(id)
      and layers.deciders[present.index].get(id) != layers.deciders[parent.index].get(id))
  claim if map.would_change(office, parent, key) and map.keys.ids.get(key) is some(id) {
    identical(map.nearest_answer(office, key), map.decided_answer(present, id))
      and identical(map.answer_under(office, parent, key), map.decided_answer(parent, id))
  }

  decider_is_nearest(map, present, key)
  decider_is_nearest(map, parent, key)
  if map.keys.ids.get(key) is some(id) {
    deciders_are_in_use(map, present, id)
    deciders_are_in_use(map, parent, id)
    prove (map.own_answer(office, key) is :missing) != layers.nodes[office.index].mentions.has(id)
  }
}
