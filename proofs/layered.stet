// How Keys and Layers agree, and why a lookup's shortcuts give the nearest layer's answer.
part of layered

// A key is kept just while some layer mentions it, and its count of overrides is right.
spec fn keys_are_counted<V: Owned>(keys: Keys<V>, nodes: [Node]) -> Bool {
  opaque

  every id: KeyId {
    if keys.usage(id) is some(usage) {
      usage.overrides == mention_count(nodes, id) and usage.if_used() is not none
    } else {
      mention_count(nodes, id) == 0
    }
  }
}

spec fn root_answer_in<V: Owned>(keys: Keys<V>, id: KeyId) -> Answer<V> {
  usage = keys.usage(id) else return :missing
  if usage.is_in_root { answer_from(root_layer, usage.root_value) } else { :missing }
}

// Returns the answer that the layer's decider gives, or else the root's.
spec fn LayeredMap.decided_answer(self, layer: Layer, id: KeyId) -> Answer<V> {
  decider = @layers.deciders.get(layer.index)?.get(id) else return root_answer_in(@keys, id)
  entry = @layers.entries.entry(decider) else return :missing
  answer_from(Layer { index: entry.layer }, entry.value)
}

proof fn decider_is_nearest<V: Owned>(map: LayeredMap<V>, layer: Layer, key: Text) {
  require map.has_open(layer)
  decreases map.level(layer)
  claim if map.keys.ids.get(key) is some(id) {
    identical(map.nearest_answer(layer, key), map.decided_answer(layer, id))
  } else {
    map.nearest_answer(layer, key) is :missing
  }

  if map.parent_of(layer) is some(parent) { decider_is_nearest(map, parent, key) }
}

proof fn mentions_are_counted(nodes: [Node], key: KeyId) {
  claim mention_count(nodes, key) > 0 or every node in nodes { not node.mentions.has(key) }
}

proof fn unmentioned_is_missing<V: Owned>(layers: Layers<V>, key: KeyId) {
  claim if mention_count(layers.nodes, key) == 0 {
    every layer: Layer { layers.own_answer(layer, key) is :missing }
  }
}
