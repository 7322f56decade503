// The package's promises, as laws about several calls. They're proved for text, from what a user
// can see of the package. This file has no "pub module" line, so users can't import it.
import ./hash_table { too_many_collisions }
import ./layered { Answer, Layer, LayeredMap, value_in }

type Settings = LayeredMap<Text>

// Whether `layer` is within `top`, and nothing on the way up to it mentions the key.
pub spec fn inherits_from(map: Settings, layer: Layer, top: Layer, key: Text) -> Bool {
  decreases map.level(layer)

  layer == top
    or map.own_answer(layer, key) is :missing
      and map.parent_of(layer) is some(parent)
      and inherits_from(map, parent, top, key)
}

// An office is never given wording from outside its own chain, or told the wrong supplier.
pub fn look_up(edit map: Settings, office: Layer, key: Text) -> Answer<Text> {
  claim if result.supplier() is some(supplier) {
    inherits_from(map, office, supplier, key) and result == map.own_answer(supplier, key)
  }

  // Nor is it told that a key is missing while a layer above mentions it.
  claim every top: Layer {
    if result is :missing and map.is_within(office, top) { map.own_answer(top, key) is :missing }
  }

  answer = map.get(office, key)
  proof comes_from_the_chain(map, office, key)
  answer
}

// A change is seen by the next lookup in each office that inherits it, and by no other lookup.
pub fn set_then_get(
  edit map: Settings,
  top: Layer,
  key: Text,
  value: Text,
  office: Layer,
  wanted: Text,
) -> Answer<Text> {
  claim if wanted == key and inherits_from(old map, office, top, key) {
    result == :found(value, top)
  } else {
    result == (old map).nearest_answer(office, wanted)
  }

  map.set(top, key, value)
  proof change_is_inherited(old map, map, top, key, :found(value, top), office, wanted)
  answer = map.get(office, wanted)
  answer
}

// However the tree has been reorganised, each open layer's chain ends at the root.
pub proof fn chain_ends_at_root(map: Settings, office: Layer) {
  decreases map.level(office)
  claim map.has_open(office) == map.is_within(office, map.root())

  if map.parent_of(office) is some(parent) { chain_ends_at_root(map, parent) }
}

// A move does what its preview said: a key that was listed gets the answer that was promised, and
// any other keeps its answer.
pub fn preview_then_move(edit map: Settings, office: Layer, parent: Layer, key: Text) -> Bool {
  claim if succeeds { result }

  changes = map.preview_move(office, parent)
  promised = if changes.first_where(change => change.key == key) is some(change) {
    owned(change.after)
  } else {
    owned(map.peek(office, key))
  }

  map.move(office, parent)
  proof outside_is_unmoved(old map, map, office, parent, parent, key)
  proof comes_from_the_chain(old map, office, key)
  proof comes_from_the_chain(old map, parent, key)
  map.get(office, key) == promised
}

fn owned(answer: Answer<read Text>) -> Answer<Text> {
  match answer {
    :found(value, supplier) => :found(value, supplier)
    :hidden(supplier) => :hidden(supplier)
    :missing => :missing
  }
}

// Nobody's wording changes when an office hands its entries down, and no hidden key comes to light.
pub fn hand_down_then_get(
  edit map: Settings,
  closed: Layer,
  office: Layer,
  key: Text,
) -> Answer<Text> {
  claim if succeeds {
    means_the_same(result, (old map).nearest_answer(office, key))
  }

  map.close_handing_down(closed)
  answer = map.get(office, key)
  proof handing_down_keeps_meaning(old map, map, closed, office, key)
  answer
}

// Whether they have the same value, or are both hidden, or are both missing.
pub spec fn means_the_same(first: Answer<Text>, second: Answer<Text>) -> Bool {
  value_in(first) == value_in(second) and (first is :missing) == (second is :missing)
}

pub type Step =
  | set(Layer, Text, Text)
  | hide(Layer, Text)
  | inherit(Layer, Text)
  | add_layer(Layer)
  | get(Layer, Text)
  | count_lookups(Layer, u32)
  | rebalance
  | set_allowance(Size)
  | pin(Layer)
  | unpin(Layer)
  | rename(Layer, Text)
  | move(Layer, Layer)
  | close_discarding(Layer)
  | close_handing_down(Layer)

// A step that's refused is passed over.
fn apply(edit map: Settings, step: Step) {
  claim keeps_handles(old map, map) and keeps_all_but(old map, map, [step])

  match step {
    :set(layer, key, value) => map.set(layer, key, value)
    :hide(layer, key) => map.hide(layer, key)
    :inherit(layer, key) => map.inherit(layer, key)
    :add_layer(parent) => _ = map.add_layer(parent, "")
    :get(layer, key) => _ = map.get(layer, key)
    :count_lookups(layer, count) => map.count_lookups(layer, count)
    :rebalance => map.rebalance()
    :set_allowance(allowance) => map.set_allowance(allowance)
    :pin(office) => map.pin(office)
    :unpin(office) => map.unpin(office)
    :rename(layer, name) => map.rename(layer, name)
    :move(office, parent) => map.move(office, parent) catch _ {}
    :close_discarding(office) => map.close_discarding(office) catch _ {}
    :close_handing_down(office) => map.close_handing_down(office) catch _ {}
  }
}

pub spec fn Step.changes(self, layer: Layer, key: Text) -> Bool {
  match self {
    :set(at, changed, _) | :hide(at, changed) | :inherit(at, changed) =>
      at == layer and changed == key
    else => @closes(layer)
  }
}

pub spec fn Step.closes(self, layer: Layer) -> Bool {
  self is :close_discarding(at) | :close_handing_down(at) and at == layer
}

pub spec fn Step.moves(self, layer: Layer) -> Bool { self is :move(at, _) and at == layer }

// Making or dropping merged tables changes no answer, and nor does anything else but a change to
// that key on the office's chain, or moving or closing a layer of that chain.
pub fn get_after(edit map: Settings, steps: [Step], office: Layer, key: Text) -> Answer<Text> {
  claim if (old map).has_layer(office) and spares_chain(old map, steps, office, key) {
    result == (old map).nearest_answer(office, key)
  }

  apply_all(edit map, steps)
  answer = map.get(office, key)
  proof if (old map).has_layer(office) { chain_decides(old map, map, steps, office, key) }
  answer
}

pub spec fn spares_chain(map: Settings, steps: [Step], office: Layer, key: Text) -> Bool {
  every layer: Layer {
    every step in steps {
      not (map.is_within(office, layer) and (step.changes(layer, key) or step.moves(layer)))
    }
  }
}

// A hidden key stays hidden below, whatever is set above or beside it, and wherever the layer that
// hid it is moved. That lasts until that layer or one on the way down changes the key or is closed,
// or one on the way down is moved.
pub fn hide_then_get(
  edit map: Settings,
  top: Layer,
  key: Text,
  steps: [Step],
  office: Layer,
) -> Answer<Text> {
  claim if (old map).has_layer(office)
      and inherits_from(old map, office, top, key)
      and spares_way_down(old map, steps, office, top, key) {
    result == :hidden(top)
  }

  map.hide(top, key)
  spec hidden = map
  apply_all(edit map, steps)
  answer = map.get(office, key)
  proof if (old map).has_layer(office) {
    top_decides(old map, hidden, map, steps, office, top, key)
  }

  answer
}

pub spec fn spares_way_down(
  map: Settings,
  steps: [Step],
  office: Layer,
  top: Layer,
  key: Text,
) -> Bool {
  every layer: Layer {
    every step in steps {
      not (map.is_within(office, layer)
        and map.is_within(layer, top)
        and (step.changes(layer, key) or (layer != top and step.moves(layer))))
    }
  }
}

// Whatever happens next, a closed office stays closed, and no new layer gets its handle.
pub fn add_after(edit map: Settings, closed: Layer, steps: [Step], parent: Layer) -> Layer {
  claim if (old map).has_layer(closed) and not (old map).has_open(closed) {
    result != closed and not map.has_open(closed)
  }

  apply_all(edit map, steps)
  map.add_layer(parent, "")
}

fn apply_all(edit map: Settings, steps: [Step]) {
  claim keeps_handles(old map, map) and keeps_all_but(old map, map, steps)

  for step in steps { apply(edit map, step) }
}

// A lookup in one of the map's own open layers always comes back with an answer.
pub fn peek_in_own_layer(map: Settings, office: Layer, key: Text) -> Layer? {
  proved require map.has_open(office)
  claim never panics
  claim terminates

  map.peek(office, key).supplier()
}

// Nor does counting panic, until that layer has had the most lookups that are counted.
pub fn count_in_own_layer(edit map: Settings, office: Layer, count: u32) {
  proved require map.has_open(office) and map.lookups(office) + count <= 1 << 59
  claim never panics except [too_many_collisions]

  map.count_lookups(office, count)
}

pub fn get_in_own_layer(edit map: Settings, office: Layer, key: Text) -> Answer<Text> {
  proved require map.has_open(office) and map.lookups(office) < 1 << 59
  claim never panics except [too_many_collisions]

  map.get(office, key)
}

// Nor does pinning, even if the pinned offices don't all fit.
pub fn pin_own_layer(edit map: Settings, office: Layer) {
  proved require map.has_open(office)
  claim never panics except [too_many_collisions]

  map.pin(office)
}

spec fn keeps_handles(before: Settings, now: Settings) -> Bool {
  every layer: Layer {
    if before.has_layer(layer) {
      now.has_layer(layer) and (before.has_open(layer) or not now.has_open(layer))
    }
  }
}

// Whether the layers' parents and own answers differ only as these steps could have made them.
spec fn keeps_all_but(before: Settings, now: Settings, steps: [Step]) -> Bool {
  (every layer: Layer {
    not before.has_layer(layer)
      or may_move(before, steps, layer)
      or now.parent_of(layer) == before.parent_of(layer)
  })
    and every layer: Layer {
      every key: Text {
        own = before.own_answer(layer, key)
        not before.has_layer(layer)
          or (any step in steps { step.changes(layer, key) })
          or (own is :missing and may_move(before, steps, layer))
          or now.own_answer(layer, key) == own
      }
    }
}

spec fn may_move(map: Settings, steps: [Step], layer: Layer) -> Bool {
  any step in steps {
    step.moves(layer)
      or step.closes(layer)
      or map.parent_of(layer) is some(parent) and step.closes(parent)
  }
}

proof fn comes_from_the_chain(map: Settings, office: Layer, key: Text) {
  decreases map.level(office)

  spec answer = map.nearest_answer(office, key)
  claim if answer.supplier() is some(supplier) {
    inherits_from(map, office, supplier, key) and answer == map.own_answer(supplier, key)
  }

  claim every top: Layer {
    if answer is :missing and map.is_within(office, top) { map.own_answer(top, key) is :missing }
  }

  if map.parent_of(office) is some(parent) { comes_from_the_chain(map, parent, key) }
}

proof fn change_is_inherited(
  before: Settings,
  now: Settings,
  top: Layer,
  key: Text,
  own: Answer<Text>,
  office: Layer,
  wanted: Text,
) {
  require now.is_changed_from(before, top, key, own) and own is not :missing
  decreases before.level(office)
  claim now.nearest_answer(office, wanted)
    == if wanted == key and inherits_from(before, office, top, key) {
      own
    } else {
      before.nearest_answer(office, wanted)
    }

  if before.parent_of(office) is some(parent) {
    change_is_inherited(before, now, top, key, own, parent, wanted)
  }
}

proof fn outside_is_unmoved(
  before: Settings,
  now: Settings,
  moved: Layer,
  new_parent: Layer,
  office: Layer,
  key: Text,
) {
  require now.has_moved(before, moved, new_parent) and now.has_the_mentions_of(before)
  require not before.is_within(office, moved)
  decreases before.level(office)
  claim now.nearest_answer(office, key) == before.nearest_answer(office, key)

  if before.parent_of(office) is some(parent) {
    outside_is_unmoved(before, now, moved, new_parent, parent, key)
  }
}

proof fn handing_down_keeps_meaning(
  before: Settings,
  now: Settings,
  closed: Layer,
  office: Layer,
  key: Text,
) {
  require now.has_closed(before, closed) and now.has_handed_down(before, closed)
  require office != closed
  decreases now.level(office)
  claim means_the_same(now.nearest_answer(office, key), before.nearest_answer(office, key))

  if now.parent_of(office) is some(parent) {
    handing_down_keeps_meaning(before, now, closed, parent, key)
  }
}

proof fn chain_decides(before: Settings, now: Settings, steps: [Step], office: Layer, key: Text) {
  require keeps_all_but(before, now, steps) and before.has_layer(office)
  decreases before.level(office)
  claim if spares_chain(before, steps, office, key) {
    now.nearest_answer(office, key) == before.nearest_answer(office, key)
  }

  prove before.is_within(office, office)

  if before.parent_of(office) is some(parent) {
    prove before.is_within(parent, parent) and before.is_within(office, parent)
    chain_decides(before, now, steps, parent, key)
  }
}

proof fn top_decides(
  before: Settings,
  hidden: Settings,
  now: Settings,
  steps: [Step],
  office: Layer,
  top: Layer,
  key: Text,
) {
  require hidden.is_changed_from(before, top, key, :hidden(top))
  require keeps_all_but(hidden, now, steps) and before.has_layer(office)
  decreases before.level(office)
  claim if inherits_from(before, office, top, key) { before.is_within(office, top) }
  claim if inherits_from(before, office, top, key)
      and spares_way_down(before, steps, office, top, key) {
    now.nearest_answer(office, key) == :hidden(top)
  }

  if office != top and before.parent_of(office) is some(parent) {
    prove before.is_within(parent, parent) and before.is_within(office, parent)
    top_decides(before, hidden, now, steps, parent, top, key)
  }
}
