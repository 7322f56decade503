// The terms in which the package's claims are written. None of this is compiled.
part of layered

// Returns what a layer says of a key by itself, which is `missing` unless it sets or hides it.
pub spec fn LayeredMap.own_answer(self, layer: Layer, key: Text) -> Answer<V> {
  id = @keys.ids.get(key) else return :missing
  if layer == root_layer { root_answer_in(@keys, id) } else { @layers.own_answer(layer, id) }
}

// A layer's is always larger than its parent's.
pub spec fn LayeredMap.level(self, layer: Layer) -> Int {
  claim result >= 0

  @layers.level(layer)
}

// Whether the map has ever made this layer. It may be closed.
pub spec fn LayeredMap.has_layer(self, layer: Layer) -> Bool { layer.index < @layers.nodes.size }

// Whether a layer is the root, or has a parent.
pub spec fn LayeredMap.has_open(self, layer: Layer) -> Bool { @layers.has_open(layer) }

// Returns none for the root, and for a closed layer.
pub spec fn LayeredMap.parent_of(self, layer: Layer) -> Layer? {
  claim if result is some(parent) {
    @level(parent) < @level(layer) and @has_layer(parent) and @has_open(parent)
  }

  @layers.parent_of(layer)
}

// Whether `layer` is `top`, or is somewhere below it.
pub spec fn LayeredMap.is_within(self, layer: Layer, top: Layer) -> Bool {
  decreases @level(layer)
  claim result == @layers.is_within(layer, top)

  layer == top or @parent_of(layer) is some(parent) and @is_within(parent, top)
}

// The nearest layer that mentions a key decides its value.
pub spec fn LayeredMap.nearest_answer(self, layer: Layer, key: Text) -> Answer<V> {
  decreases @level(layer)

  own = @own_answer(layer, key)
  if own is :missing and @parent_of(layer) is some(parent) {
    @nearest_answer(parent, key)
  } else {
    own
  }
}

// Whether they're the same answer, though one only borrows its value.
pub spec fn is_borrow_of<V: Owned>(borrowed: Answer<read V>, answer: Answer<V>) -> Bool {
  match borrowed {
    :found(value, supplier) => identical(answer, :found(value, supplier))
    :hidden(supplier) => answer is :hidden(layer) and layer == supplier
    :missing => answer is :missing
  }
}

pub spec fn value_in<V: Owned>(answer: Answer<V>) -> V? {
  if answer is :found(value, _) { value } else { none }
}

pub spec fn supplier_in<V: Owned>(answer: Answer<V>) -> Layer? {
  if answer is :found(_, layer) | :hidden(layer) { layer } else { none }
}

pub spec fn LayeredMap.has_the_layers_of(self, before: LayeredMap<V>) -> Bool {
  every layer: Layer {
    @has_layer(layer) == before.has_layer(layer) and @parent_of(layer) == before.parent_of(layer)
  }
}

pub spec fn LayeredMap.has_the_mentions_of(self, before: LayeredMap<V>) -> Bool {
  every layer: Layer {
    every key: Text {
      identical(@own_answer(layer, key), before.own_answer(layer, key))
    }
  }
}

pub spec fn LayeredMap.says_the_same_as(self, before: LayeredMap<V>) -> Bool {
  @has_the_layers_of(before) and @has_the_mentions_of(before)
}

// Whether one layer now has this answer of its own for one key, and nothing else has changed.
pub spec fn LayeredMap.is_changed_from(
  self,
  before: LayeredMap<V>,
  layer: Layer,
  key: Text,
  answer: Answer<V>,
) -> Bool {
  @has_the_layers_of(before) and every other_layer: Layer {
    every other_key: Text {
      identical(
        @own_answer(other_layer, other_key),
        if other_layer == layer and other_key == key {
          answer
        } else {
          before.own_answer(other_layer, other_key)
        },
      )
    }
  }
}

// Whether each office that had recent lookups has a merged table, unless what's left of the
// allowance is too little for a new one.
pub spec fn LayeredMap.leaves_no_room_unspent(self, before: LayeredMap<V>) -> Bool {
  @layers.leaves_no_room_unspent(before.layers)
}

spec fn Layers.leaves_no_room_unspent(self, before: Layers<V>) -> Bool {
  every layer: Layer {
    if before.is_read(layer) and held_bytes(@merged, layer) == 0 {
      @merged.used + fresh_bytes(@demands, layer) > @merged.allowance
    }
  }
}

// Whether an office that isn't pinned has gained a table, unless what's left of the allowance is
// too little for any that was waiting for one.
spec fn Layers.serves_one_waiting(self, before: Layers<V>) -> Bool {
  (any layer: Layer { before.is_waiting(layer) and held_bytes(@merged, layer) > 0 })
    or every layer: Layer {
      if before.is_waiting(layer) {
        @merged.used + fresh_bytes(@demands, layer) > @merged.allowance
      }
    }
}

// Whether an office has recent lookups, but no pin and no table.
spec fn Layers.is_waiting(self, layer: Layer) -> Bool {
  @is_read(layer) and not has_pin_in(@demands, layer) and held_bytes(@merged, layer) == 0
}

// Whether each layer that had a merged table still has one, unless what's left of the allowance is
// too little for the one that it had.
pub spec fn LayeredMap.keeps_tables_that_fit(self, before: LayeredMap<V>) -> Bool {
  @layers.keeps_tables_that_fit(before.layers)
}

spec fn Layers.keeps_tables_that_fit(self, before: Layers<V>) -> Bool {
  every layer: Layer {
    if held_bytes(before.merged, layer) > 0 and held_bytes(@merged, layer) == 0 {
      @merged.used + held_bytes(before.merged, layer) > @merged.allowance
    }
  }
}

// Whether a layer is below the root, and has recent lookups.
spec fn Layers.is_read(self, layer: Layer) -> Bool {
  layer != root_layer and @demands.get(layer.index) is some(demand) and demand.recent_lookups() > 0
}

pub spec fn LayeredMap.has_pin(self, layer: Layer) -> Bool { has_pin_in(@layers.demands, layer) }

// Whether the pinned layers are just those that were pinned before, and are still open.
pub spec fn LayeredMap.keeps_pins_of_open(self, before: LayeredMap<V>) -> Bool {
  every layer: Layer {
    @has_pin(layer) == (before.has_pin(layer) and @has_open(layer))
  }
}

// Whether each pinned office has a merged table, unless it wouldn't fit beside those of the other
// pinned offices, even without their spare room.
pub spec fn LayeredMap.serves_pins_first(self) -> Bool { @layers.serves_pins_first() }

spec fn Layers.serves_pins_first(self) -> Bool {
  serves_pins(@merged, @demands, [], @merged.allowance)
}

pub spec fn LayeredMap.reason_not_to_move(self, office: Layer, parent: Layer) -> Refusal? {
  if not @has_open(office) or not @has_open(parent) { return :closed }
  if office == @root() { return :root }
  if @is_within(parent, office) { :cycle } else { none }
}

// Whether an office now has this parent, and the tree is otherwise as it was.
pub spec fn LayeredMap.has_moved(
  self,
  before: LayeredMap<V>,
  office: Layer,
  parent: Layer,
) -> Bool {
  every layer: Layer {
    @has_layer(layer) == before.has_layer(layer)
      and @parent_of(layer) == if layer == office { parent } else { before.parent_of(layer) }
  }
}

// Whether the layers that weren't within an office have kept their merged tables.
pub spec fn LayeredMap.keeps_tables_outside(self, before: LayeredMap<V>, office: Layer) -> Bool {
  every layer: Layer {
    before.is_within(layer, office)
      or held_bytes(@layers.merged, layer) == held_bytes(before.layers.merged, layer)
  }
}

// Whether each layer that's still open has the lookups that it had, both old and recent.
pub spec fn LayeredMap.keeps_counts_of_open(self, before: LayeredMap<V>) -> Bool {
  every layer: Layer {
    if @has_open(layer) { @layers.has_the_counts_of(before.layers, layer) }
  }
}

// Returns what an office would see if it were under this parent.
pub spec fn LayeredMap.answer_under(self, office: Layer, parent: Layer, key: Text) -> Answer<V> {
  own = @own_answer(office, key)
  if own is :missing { @nearest_answer(parent, key) } else { own }
}

// Whether the answer would have another supplier there, or would become or stop being missing.
pub spec fn LayeredMap.would_change(self, office: Layer, parent: Layer, key: Text) -> Bool {
  supplier_in(@nearest_answer(office, key)) != supplier_in(@answer_under(office, parent, key))
}

pub spec fn LayeredMap.is_change(self, change: Change<V>, office: Layer, parent: Layer) -> Bool {
  @would_change(office, parent, change.key)
    and is_borrow_of(change.before, @nearest_answer(office, change.key))
    and is_borrow_of(change.after, @answer_under(office, parent, change.key))
}

pub spec fn LayeredMap.reason_not_to_close(self, office: Layer) -> Refusal? {
  if not @has_open(office) { :closed } else if office == @root() { :root } else { none }
}

// Whether an office is now closed and has no merged table, its children are under its parent, and
// the tree is otherwise as it was.
pub spec fn LayeredMap.has_closed(self, before: LayeredMap<V>, office: Layer) -> Bool {
  not @has_open(office) and held_bytes(@layers.merged, office) == 0 and every layer: Layer {
    parent = before.parent_of(layer)
    @has_layer(layer) == before.has_layer(layer)
      and (layer == office
        or @parent_of(layer) == if parent == office { before.parent_of(office) } else { parent })
  }
}

// Whether an office now says nothing of any key, and every other layer says what it did.
pub spec fn LayeredMap.has_discarded(self, before: LayeredMap<V>, office: Layer) -> Bool {
  every layer: Layer {
    every key: Text {
      identical(
        @own_answer(layer, key),
        if layer == office { :missing } else { before.own_answer(layer, key) },
      )
    }
  }
}

// The same, except that where one of its children said nothing, it now says what the office did.
pub spec fn LayeredMap.has_handed_down(self, before: LayeredMap<V>, office: Layer) -> Bool {
  every layer: Layer {
    every key: Text {
      own = before.own_answer(layer, key)
      identical(
        @own_answer(layer, key),
        if layer == office {
          :missing
        } else if own is :missing and before.parent_of(layer) == office {
          supplied_by(layer, before.own_answer(office, key))
        } else {
          own
        },
      )
    }
  }
}

// Returns the same value or hiding, from another layer.
pub spec fn supplied_by<V: Owned>(layer: Layer, answer: Answer<V>) -> Answer<V> {
  match answer {
    :found(value, _) => :found(value, layer)
    :hidden(_) => :hidden(layer)
    :missing => :missing
  }
}
