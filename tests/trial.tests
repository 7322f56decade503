// Gives a map and the model the same random actions, and compares the two.
import layered {
  Answer, Layer, LayeredMap, Options, Refusal, inspect, layer_count, position_of, stores_key,
}
import random
import ./model { Mention, Model, ModelLayer, value_of }

pub type Action =
  | add_layer
  | set
  | hide
  | inherit
  | get
  | count_lookups
  | rebalance
  | set_allowance
  | pin
  | unpin

pub data Trial<V: Owned + Copy + Equal> {
  map: LayeredMap<V>,
  model: Model<V>,
  // The map's handle for each of the model's layers.
  handles: List<Layer>,
  keys: List<Text>,
  value_for: fn(Int) -> V,
  rng: random.Rng,
}

pub fn as_number(number: Int) -> Int { number }

// Unlike a number, a text owns memory, which the map has to move and free. Some of these are empty.
pub fn as_wording(number: Int) -> Text { "{number} é ".repeat(number % 7) }

// A value that's none mustn't be taken for a hidden key, in any layer.
pub fn as_optional(number: Int) -> Text? {
  if number % 2 == 0 { as_wording(number) } else { none }
}

pub fn Trial.new(seed: u32, key_count: Size, take value_for: fn(Int) -> V) -> Trial<V> {
  map = LayeredMap<V>.new("root", 1000, Options { rebalance_every: 0, seed })
  Trial {
    handles: [map.root()],
    map,
    model: Model { layers: [ModelLayer { parent: none }] },
    // These include keys that are shorter than a word, and keys that are too long to hold in place.
    keys: List.filled_by(key_count, number => "{"k".repeat(number * 29 % 64)}{number}"),
    value_for,
    rng: random.new(seed),
  }
}

pub const max_trial_layers = 7

fn Trial.pick_open(edit self) -> Int {
  open = @model.open_layers()
  open[@rng.below(open.size)]
}

// This one is sometimes closed.
fn Trial.pick_any(edit self) -> Int {
  if @rng.chance(0.2) { @rng.below(@model.layers.size) } else { @pick_open() }
}

pub fn Trial.act(edit self, action: Action) {
  at = @pick_open()
  layer = @handles[at]
  key = @keys[@rng.below(@keys.size)]
  match action {
    :add_layer => if @model.open_layers().size < max_trial_layers {
      added = @map.add_layer(layer, "")
      expect position_of(added) == @model.layers.size
      @handles.push(added)
      @model.layers[at].children.push(@model.layers.size)
      @model.layers.push(ModelLayer { parent: at })
    }
    :set => {
      value = @value_for(@rng.below(1_000_000))
      before = @model.layers[at].mentions.put(key, :value(value))
      expect @map.set(layer, key, value) == value_of(before)
    }
    :hide => expect @map.hide(layer, key) == value_of(@model.layers[at].mentions.put(key, :hidden))
    :inherit => {
      before = @model.layers[at].mentions.swap_remove(key)
      expect @map.inherit(layer, key) == value_of(before)
    }
    :get => {
      expected: Answer<V> = match @model.nearest(at, key) {
        some((:value(value), supplier)) => :found(value, @handles[supplier])
        some((:hidden, supplier)) => :hidden(@handles[supplier])
        none => :missing
      }

      expect @map.get(layer, key) == expected
      @model.layers[at].lookups += 1
    }
    :count_lookups => {
      count = @rng.below(300)
      @map.count_lookups(layer, u32(count))
      @model.layers[at].lookups += count
    }
    :rebalance => @map.rebalance()
    :set_allowance => {
      allowance = @rng.below(@keys.size * 72)
      @map.set_allowance(allowance)
      expect @map.allowance() == allowance
    }
    :pin => {
      @map.pin(layer)
      @model.layers[at].is_pinned = at != 0
    }
    :unpin => {
      @map.unpin(layer)
      @model.layers[at].is_pinned = false
    }
  }
}

pub type Reorganisation = move | close_discarding | close_handing_down

pub fn Trial.reorganise(edit self, reorganisation: Reorganisation) {
  (at, to) = (@pick_any(), @pick_any())
  (office, parent) = (@handles[at], @handles[to])
  model_before = copy @model
  held_before = List.filled_by(@handles.size, index => @held_bytes(index))
  match reorganisation {
    :move => {
      refusal = @model.refusal_to_move(at, to)
      expect refusal_of(() => { _ = @map.preview_move(office, parent) }) == refusal
      if refusal is none {
        @model.move(at, to)
        @compare_preview(office, parent, model_before)
      }

      expect refusal_of(() => @map.move(office, parent)) == refusal
    }
    :close_discarding => {
      refusal = @model.refusal_to_close(at)
      expect refusal_of(() => @map.close_discarding(office)) == refusal
      if refusal is none { @model.close(at) }
    }
    :close_handing_down => {
      refusal = @model.refusal_to_close(at)
      expect refusal_of(() => @map.close_handing_down(office)) == refusal
      if refusal is none {
        @model.hand_down(at)
        @model.close(at)
      }

      for index in @model.open_layers() {
        for key in @keys {
          seen = in_model_terms(@map.peek(@handles[index], key))
          expect seen.map(((mention, _)) => mention)
            == model_before.nearest(index, key).map(((mention, _)) => mention)
        }
      }
    }
  }

  // Only a layer whose chain has changed may lose its table.
  for index in 0..@model.layers.size {
    if @model == model_before or not model_before.is_within(index, at) {
      expect @held_bytes(index) == held_before[index]
    }
  }
}

// The model has made the move, and the map hasn't yet.
fn Trial.compare_preview(self, office: Layer, parent: Layer, model_before: Model<V>) {
  changes = @map.preview_move(office, parent)
  moved = position_of(office)
  expect changes.all(change => @keys.any(key => key == change.key))
  for key in @keys {
    (before, after) = (model_before.nearest(moved, key), @model.nearest(moved, key))
    listed = changes.filter(change => change.key == key)
    expect listed.size == Int(before.map(((_, at)) => at) != after.map(((_, at)) => at))
    for change in listed {
      expect in_model_terms(change.before) == before and in_model_terms(change.after) == after
    }
  }
}

fn refusal_of(call: fn() fails Refusal) -> Refusal? {
  call() catch refusal { return refusal }
  none
}

// Returns how many keys a layer doesn't take from the root.
fn Trial.difference_count(self, layer: Int) -> Int {
  @keys.count(key => @model.nearest(layer, key) is some((_, supplier)) and supplier != 0)
}

pub fn Trial.compare(self) {
  expect layer_count(@map) == @model.layers.size
  for at, layer in @handles {
    inside = inspect(@map, layer)
    expect @map.is_open(layer) == @model.layers[at].is_open
    if not @map.is_open(layer) {
      expect inside.own_bytes == 0 and inside.child_count == 0 and inside.merged_bytes == 0
      continue
    }

    expect @map.parent(layer).map(parent => position_of(parent)) == @model.layers[at].parent
    expect @map.children(layer).map(child => position_of(child)) == @model.layers[at].children
    for key in @keys {
      expect in_model_terms(@map.peek(layer, key)) == @model.nearest(at, key)
    }

    var listed = Set<Text>()
    @map.each(layer, (key, answer) => {
      expect not listed.has(key) and in_model_terms(answer) == @model.nearest(at, key)
      listed.add(key)
    })

    expect listed == Set.of(@keys.filter(key => @model.nearest(at, key) is not none))

    // Only the differences are stored.
    expect inside.own_size == if at == 0 { 0 } else { @model.layers[at].mentions.size }
    expect @map.is_pinned(layer) == @model.layers[at].is_pinned
    expect @map.lookups(layer) == @model.layers[at].lookups
    expect inside.key_count == @difference_count(at)
    if @map.is_merged(layer) { expect inside.merged_size == @difference_count(at) }
  }

  // No key is kept that nobody mentions.
  for key in @keys {
    expect stores_key(@map, key) == @model.layers.any(layer => layer.mentions.has(key))
  }

  expect @map.merged_bytes() <= @map.allowance()
}

// Returns the bytes of a new table. The README gives 48 for every four differences from the root.
pub fn Trial.fresh_bytes(self, layer: Int) -> Int {
  48 * max(@difference_count(layer), 1).ceil_div(4)
}

// Returns the bytes of the table that a layer has, which are 0 if it has none.
pub fn Trial.held_bytes(self, layer: Int) -> Int { inspect(@map, @handles[layer]).merged_bytes }

pub fn Trial.is_merged(self, layer: Int) -> Bool { @map.is_merged(@handles[layer]) }

// Returns the open layers below the root.
pub fn Trial.offices(self) -> List<Int> { @model.open_layers()[1..] }

// Whether a new table for an office would fit in the room that those ahead of it have left.
pub fn Trial.fits_behind(self, office: Int, ahead: [Int]) -> Bool {
  ahead.sum(other => @held_bytes(other)) + @fresh_bytes(office) <= @map.allowance()
}

fn in_model_terms<V: Owned + Copy + Equal>(answer: Answer<read V>) -> (Mention<V>, Int)? {
  match answer {
    :found(value, layer) => (Mention<V>.value(value), position_of(layer))
    :hidden(layer) => (Mention<V>.hidden, position_of(layer))
    :missing => none
  }
}
