// The package's promises, as laws about several calls. They're proved for text, from what a user
// can see of the package. This file has no "pub module" line, so users can't import it.
import ./hash_table { too_many_collisions }
import ./layered { Answer, Layer, LayeredMap }

type Settings = LayeredMap<Text>

// Whether `layer` is `top`, or is somewhere below it.
pub spec fn is_within(map: Settings, layer: Layer, top: Layer) -> Bool {
  decreases map.level(layer)

  layer == top or map.parent_of(layer) is some(parent) and is_within(map, parent, top)
}

// Whether `layer` is within `top`, and nothing on the way up to it mentions the key.
pub spec fn inherits_from(map: Settings, layer: Layer, top: Layer, key: Text) -> Bool {
  decreases map.level(layer)

  layer == top
    or map.own_answer(layer, key) is :missing
      and map.parent_of(layer) is some(parent)
      and inherits_from(map, parent, top, key)
}

// An office is never given wording from outside its own chain, or told the wrong supplier.
pub fn look_up(edit map: Settings, office: Layer, key: Text) -> Answer<Text> {
  claim if result.supplier() is some(supplier) {
    inherits_from(map, office, supplier, key) and result == map.own_answer(supplier, key)
  }

  // Nor is it told that a key is missing while a layer above mentions it.
  claim every top: Layer {
    if result is :missing and is_within(map, office, top) { map.own_answer(top, key) is :missing }
  }

  answer = map.get(office, key)
  proof comes_from_the_chain(map, office, key)
  answer
}

// A change is seen by the next lookup in each office that inherits it, and by no other lookup.
pub fn set_then_get(
  edit map: Settings,
  top: Layer,
  key: Text,
  value: Text,
  office: Layer,
  wanted: Text,
) -> Answer<Text> {
  claim if wanted == key and inherits_from(old map, office, top, key) {
    result == :found(value, top)
  } else {
    result == (old map).nearest_answer(office, wanted)
  }

  map.set(top, key, value)
  proof change_is_inherited(old map, map, top, key, :found(value, top), office, wanted)
  answer = map.get(office, wanted)
  answer
}

pub type Step =
  | set(Layer, Text, Text)
  | hide(Layer, Text)
  | inherit(Layer, Text)
  | add_layer(Layer)
  | get(Layer, Text)
  | count_lookups(Layer, u32)
  | rebalance
  | set_allowance(Size)

fn apply(edit map: Settings, step: Step) {
  claim every layer: Layer {
    if (old map).has_layer(layer) {
      map.has_layer(layer) and map.parent_of(layer) == (old map).parent_of(layer)
    }
  }

  claim every layer: Layer {
    every key: Text {
      step.changes(layer, key) or map.own_answer(layer, key) == (old map).own_answer(layer, key)
    }
  }

  match step {
    :set(layer, key, value) => map.set(layer, key, value)
    :hide(layer, key) => map.hide(layer, key)
    :inherit(layer, key) => map.inherit(layer, key)
    :add_layer(parent) => _ = map.add_layer(parent, "")
    :get(layer, key) => _ = map.get(layer, key)
    :count_lookups(layer, count) => map.count_lookups(layer, count)
    :rebalance => map.rebalance()
    :set_allowance(allowance) => map.set_allowance(allowance)
  }
}

pub spec fn Step.changes(self, layer: Layer, key: Text) -> Bool {
  match self {
    :set(at, changed, _) | :hide(at, changed) | :inherit(at, changed) =>
      at == layer and changed == key
    else => false
  }
}

// Making or dropping merged tables changes no answer, and nor does anything else but a change to
// that key on the office's chain.
pub fn get_after(edit map: Settings, steps: [Step], office: Layer, key: Text) -> Answer<Text> {
  claim if (old map).has_layer(office) and every layer: Layer {
    every step in steps {
      not (is_within(old map, office, layer) and step.changes(layer, key))
    }
  } {
    result == (old map).nearest_answer(office, key)
  }

  apply_all(edit map, steps)
  answer = map.get(office, key)
  proof if (old map).has_layer(office) { chain_decides(old map, map, office, key) }
  answer
}

// A hidden key stays hidden below, whatever is set above or beside it, until the layer that hid it
// or one on the way down changes it.
pub fn hide_then_get(
  edit map: Settings,
  top: Layer,
  key: Text,
  steps: [Step],
  office: Layer,
) -> Answer<Text> {
  claim if (old map).has_layer(office)
      and inherits_from(old map, office, top, key)
      and every layer: Layer {
        every step in steps {
          not (is_within(old map, office, layer)
            and is_within(old map, layer, top)
            and step.changes(layer, key))
        }
      } {
    result == :hidden(top)
  }

  map.hide(top, key)
  apply_all(edit map, steps)
  answer = map.get(office, key)
  proof if (old map).has_layer(office) { top_decides(old map, map, office, top, key) }
  answer
}

fn apply_all(edit map: Settings, steps: [Step]) {
  claim keeps_layers(old map, map)
  claim every layer: Layer {
    every key: Text {
      (any step in steps { step.changes(layer, key) })
        or map.own_answer(layer, key) == (old map).own_answer(layer, key)
    }
  }

  for step in steps { apply(edit map, step) }
}

// A lookup in one of the map's own open layers always comes back with an answer.
pub fn peek_in_own_layer(map: Settings, office: Layer, key: Text) -> Layer? {
  proved require map.has_open(office)
  claim never panics
  claim terminates

  map.peek(office, key).supplier()
}

// Nor does counting panic, until that layer has had the most lookups that are counted.
pub fn count_in_own_layer(edit map: Settings, office: Layer, count: u32) {
  proved require map.has_open(office) and map.lookups(office) + count <= 1 << 59
  claim never panics except [too_many_collisions]

  map.count_lookups(office, count)
}

pub fn get_in_own_layer(edit map: Settings, office: Layer, key: Text) -> Answer<Text> {
  proved require map.has_open(office) and map.lookups(office) < 1 << 59
  claim never panics except [too_many_collisions]

  map.get(office, key)
}

spec fn keeps_layers(before: Settings, now: Settings) -> Bool {
  every layer: Layer {
    if before.has_layer(layer) {
      now.has_layer(layer) and now.parent_of(layer) == before.parent_of(layer)
    }
  }
}

proof fn comes_from_the_chain(map: Settings, office: Layer, key: Text) {
  decreases map.level(office)

  spec answer = map.nearest_answer(office, key)
  claim if answer.supplier() is some(supplier) {
    inherits_from(map, office, supplier, key) and answer == map.own_answer(supplier, key)
  }

  claim every top: Layer {
    if answer is :missing and is_within(map, office, top) { map.own_answer(top, key) is :missing }
  }

  if map.parent_of(office) is some(parent) { comes_from_the_chain(map, parent, key) }
}

proof fn change_is_inherited(
  before: Settings,
  now: Settings,
  top: Layer,
  key: Text,
  own: Answer<Text>,
  office: Layer,
  wanted: Text,
) {
  require now.is_changed_from(before, top, key, own) and own is not :missing
  decreases before.level(office)
  claim now.nearest_answer(office, wanted)
    == if wanted == key and inherits_from(before, office, top, key) {
      own
    } else {
      before.nearest_answer(office, wanted)
    }

  if before.parent_of(office) is some(parent) {
    change_is_inherited(before, now, top, key, own, parent, wanted)
  }
}

proof fn chain_decides(before: Settings, now: Settings, office: Layer, key: Text) {
  require keeps_layers(before, now) and before.has_layer(office)
  decreases before.level(office)
  claim if every layer: Layer {
    not is_within(before, office, layer)
      or now.own_answer(layer, key) == before.own_answer(layer, key)
  } {
    now.nearest_answer(office, key) == before.nearest_answer(office, key)
  }

  if before.parent_of(office) is some(parent) { chain_decides(before, now, parent, key) }
}

proof fn top_decides(before: Settings, now: Settings, office: Layer, top: Layer, key: Text) {
  require keeps_layers(before, now) and before.has_layer(office)
  decreases before.level(office)
  claim if inherits_from(before, office, top, key) {
    is_within(before, office, top) and is_within(before, top, top)
  }

  claim if inherits_from(before, office, top, key)
      and now.own_answer(top, key) is not :missing
      and every layer: Layer {
        if layer != top and is_within(before, office, layer) and is_within(before, layer, top) {
          now.own_answer(layer, key) == before.own_answer(layer, key)
        }
      } {
    now.nearest_answer(office, key) == now.own_answer(top, key)
  }

  if before.parent_of(office) is some(parent) { top_decides(before, now, parent, top, key) }
}
