import random

// The model follows the words of SPEC.md and NOTES.md, and calls nothing of the package's. A layer
// is a position in `layers`.
type Mention<V: Owned + Copy + Equal> = value(V) | hidden

type ModelLayer<V: Owned + Copy + Equal> {
  is_open: Bool = true,
  is_pinned: Bool = false,
  parent: Int?,
  children: List<Int> = [],
  mentions: Map<Text, Mention<V>> = Map(),
  lookups: Int = 0,
}

type Model<V: Owned + Copy + Equal> { layers: List<ModelLayer<V>> }

fn Model.nearest(self, layer: Int, key: Str) -> (Mention<V>, Int)? {
  if @layers[layer].mentions.get(key) is some(mention) { return (mention, layer) }
  @nearest(try @layers[layer].parent, key)
}

fn Model.is_within(self, layer: Int, top: Int) -> Bool {
  layer == top or @layers[layer].parent is some(parent) and @is_within(parent, top)
}

fn Model.open_layers(self) -> List<Int> {
  List.filled_by(@layers.size, at => at).filter(at => @layers[at].is_open)
}

fn Model.refusal_to_close(self, office: Int) -> Refusal? {
  if not @layers[office].is_open { :closed } else if office == 0 { :root } else { none }
}

fn Model.refusal_to_move(self, office: Int, parent: Int) -> Refusal? {
  if not @layers[office].is_open or not @layers[parent].is_open { return :closed }
  if office == 0 { :root } else if @is_within(parent, office) { :cycle } else { none }
}

fn Model.move(edit self, office: Int, parent: Int) {
  if @layers[office].parent == parent { return }
  for edit layer in @layers { layer.children.retain(child => child != office) }
  @layers[office].parent = parent
  @layers[parent].children.push(office)
}

fn Model.hand_down(edit self, office: Int) {
  ModelLayer { children, mentions, .. } = copy @layers[office]
  for child in children {
    for key, mention in mentions {
      if not @layers[child].mentions.has(key) { @layers[child].mentions[key] = mention }
    }
  }
}

fn Model.close(edit self, office: Int) {
  parent = @layers[office].parent else panic("the root can't be closed")
  for child in copy @layers[office].children { @move(child, parent) }
  @layers[parent].children.retain(child => child != office)
  @layers[office] = ModelLayer { is_open: false, parent: none }
}

fn value_of<V: Owned + Copy + Equal>(mention: Mention<V>?) -> V? {
  if mention is some(:value(value)) { value } else { none }
}

fn in_model_terms<V: Owned + Copy + Equal>(answer: Answer<read V>) -> (Mention<V>, Int)? {
  match answer {
    :found(value, layer) => (Mention<V>.value(value), Int(layer.index))
    :hidden(layer) => (Mention<V>.hidden, Int(layer.index))
    :missing => none
  }
}

type Action =
  | add_layer
  | set
  | hide
  | inherit
  | get
  | count_lookups
  | rebalance
  | set_allowance
  | pin
  | unpin

// A map and a model that are given the same actions.
type Trial<V: Owned + Copy + Equal> {
  map: LayeredMap<V>,
  model: Model<V>,
  // The map's handle for each of the model's layers.
  handles: List<Layer>,
  keys: List<Text>,
  value_for: fn(Int) -> V,
  rng: random.Rng,
}

fn as_number(number: Int) -> Int { number }

// Unlike a number, a text owns memory, which the map has to move and free. Some of these are empty.
fn as_wording(number: Int) -> Text { "{number} é ".repeat(number % 7) }

// A value that's none mustn't be taken for a hidden key, in any layer.
fn as_optional(number: Int) -> Text? {
  if number % 2 == 0 { as_wording(number) } else { none }
}

fn Trial.new(seed: u32, key_count: Size, take value_for: fn(Int) -> V) -> Trial<V> {
  map = LayeredMap<V>.new("root", 1000, Options { rebalance_every: 0, seed })
  Trial {
    handles: [map.root()],
    map,
    model: Model { layers: [ModelLayer { parent: none }] },
    // These include keys that are shorter than a word, and keys that are too long to hold in place.
    keys: List.filled_by(key_count, number => "{"k".repeat(number * 29 % 64)}{number}"),
    value_for,
    rng: random.new(seed),
  }
}

const max_trial_layers = 7

fn Trial.pick_open(edit self) -> Int {
  open = @model.open_layers()
  open[@rng.below(open.size)]
}

// This one is sometimes closed.
fn Trial.pick_any(edit self) -> Int {
  if @rng.chance(0.2) { @rng.below(@model.layers.size) } else { @pick_open() }
}

fn Trial.act(edit self, action: Action) {
  at = @pick_open()
  layer = @handles[at]
  key = @keys[@rng.below(@keys.size)]
  match action {
    :add_layer => if @model.open_layers().size < max_trial_layers {
      added = @map.add_layer(layer, "")
      expect added.index == @model.layers.size
      @handles.push(added)
      @model.layers[at].children.push(@model.layers.size)
      @model.layers.push(ModelLayer { parent: at })
    }
    :set => {
      value = @value_for(@rng.below(1_000_000))
      before = @model.layers[at].mentions.put(key, :value(value))
      expect @map.set(layer, key, value) == value_of(before)
    }
    :hide => expect @map.hide(layer, key) == value_of(@model.layers[at].mentions.put(key, :hidden))
    :inherit => {
      before = @model.layers[at].mentions.swap_remove(key)
      expect @map.inherit(layer, key) == value_of(before)
    }
    :get => {
      expected: Answer<V> = match @model.nearest(at, key) {
        some((:value(value), supplier)) => :found(value, @handles[supplier])
        some((:hidden, supplier)) => :hidden(@handles[supplier])
        none => :missing
      }

      expect @map.get(layer, key) == expected
      @model.layers[at].lookups += 1
    }
    :count_lookups => {
      count = @rng.below(300)
      @map.count_lookups(layer, u32(count))
      @model.layers[at].lookups += count
    }
    :rebalance => @map.rebalance()
    :set_allowance => {
      allowance = @rng.below(@keys.size * 72)
      @map.set_allowance(allowance)
      expect @map.allowance() == allowance
    }
    :pin => {
      @map.pin(layer)
      @model.layers[at].is_pinned = at != 0
    }
    :unpin => {
      @map.unpin(layer)
      @model.layers[at].is_pinned = false
    }
  }
}

type Reorganisation = move | close_discarding | close_handing_down

fn Trial.reorganise(edit self, reorganisation: Reorganisation) {
  (at, to) = (@pick_any(), @pick_any())
  (office, parent) = (@handles[at], @handles[to])
  model_before = copy @model
  held_before = List.filled_by(@handles.size, index => @held_bytes(index))
  match reorganisation {
    :move => {
      refusal = @model.refusal_to_move(at, to)
      expect refusal_of(() => { _ = @map.preview_move(office, parent) }) == refusal
      if refusal is none {
        @model.move(at, to)
        @compare_preview(office, parent, model_before)
      }

      expect refusal_of(() => @map.move(office, parent)) == refusal
    }
    :close_discarding => {
      refusal = @model.refusal_to_close(at)
      expect refusal_of(() => @map.close_discarding(office)) == refusal
      if refusal is none { @model.close(at) }
    }
    :close_handing_down => {
      refusal = @model.refusal_to_close(at)
      expect refusal_of(() => @map.close_handing_down(office)) == refusal
      if refusal is none {
        @model.hand_down(at)
        @model.close(at)
      }

      for index in @model.open_layers() {
        for key in @keys {
          seen = in_model_terms(@map.peek(@handles[index], key))
          expect seen.map(((mention, _)) => mention)
            == model_before.nearest(index, key).map(((mention, _)) => mention)
        }
      }
    }
  }

  // Only a layer whose chain has changed may lose its table.
  for index in 0..@model.layers.size {
    if @model == model_before or not model_before.is_within(index, at) {
      expect @held_bytes(index) == held_before[index]
    }
  }
}

// The model has made the move, and the map hasn't yet.
fn Trial.compare_preview(self, office: Layer, parent: Layer, model_before: Model<V>) {
  changes = @map.preview_move(office, parent)
  expect changes.all(change => @keys.any(key => key == change.key))
  for key in @keys {
    (before, after) = (model_before.nearest(office.index, key), @model.nearest(office.index, key))
    listed = changes.filter(change => change.key == key)
    expect listed.size == Int(before.map(((_, at)) => at) != after.map(((_, at)) => at))
    for change in listed {
      expect in_model_terms(change.before) == before and in_model_terms(change.after) == after
    }
  }
}

fn refusal_of(call: fn() fails Refusal) -> Refusal? {
  call() catch refusal { return refusal }
  none
}

// Returns how many keys a layer doesn't take from the root.
fn Trial.difference_count(self, layer: Int) -> Int {
  @keys.count(key => @model.nearest(layer, key) is some((_, supplier)) and supplier != 0)
}

fn Trial.compare(self) {
  for at, node in @map.layers.nodes {
    layer = @handles[at]
    expect @map.is_open(layer) == @model.layers[at].is_open
    if not @map.is_open(layer) {
      expect node.own.bytes() == 0 and node.children == [] and not @map.layers.is_merged(layer)
      continue
    }

    expect @map.parent(layer).map(parent => Int(parent.index)) == @model.layers[at].parent
    expect @map.children(layer).map(child => Int(child.index)) == @model.layers[at].children
    for key in @keys {
      expect in_model_terms(@map.peek(layer, key)) == @model.nearest(at, key)
    }

    var listed = Set<Text>()
    @map.each(layer, (key, answer) => {
      expect not listed.has(key) and in_model_terms(answer) == @model.nearest(at, key)
      listed.add(key)
    })

    expect listed == Set.of(@keys.filter(key => @model.nearest(at, key) is not none))

    // Only the differences are stored.
    expect node.own.size == if at == 0 { 0 } else { @model.layers[at].mentions.size }
    expect @map.is_pinned(layer) == @model.layers[at].is_pinned
    expect @map.lookups(layer) == @model.layers[at].lookups
    expect @map.layers.demand(layer).key_count == @difference_count(at)
    if @map.is_merged(layer) {
      expect @map.layers.merged.of(layer.index).size == @difference_count(at)
    }
  }

  // No key is kept that nobody mentions.
  for key in @keys {
    expect (@map.keys.find(key) is not none) == @model.layers.any(layer => layer.mentions.has(key))
  }

  expect @map.merged_bytes() <= @map.allowance()
}

fn compare_after_every_action<V: Owned + Copy + Equal>(take trial: Trial<V>, actions: [Action]) {
  // A list of actions is seldom long enough to build a tree and merge some of it first.
  for action in [Action.add_layer, :set, :get] {
    for _ in 0..5 { trial.act(action) }
  }

  trial.act(:rebalance)
  for action in actions {
    trial.act(action)
    trial.compare()
  }
}

test "it agrees with the model after every action" (seed: u32, actions: List<Action>) {
  compare_after_every_action(Trial.new(seed, 3, as_number), actions)
}

test "it agrees with the model after every action, with text" (seed: u32, actions: List<Action>) {
  compare_after_every_action(Trial.new(seed, 3, as_wording), actions)
}

fn compare_while_growing_and_emptying<V: Owned + Copy + Equal>(take trial: Trial<V>) {
  for step in 0..900 {
    action = Action.all[trial.rng.below(Action.all.size)]
    is_emptying = step >= 450 and (action is :set | :hide)
    trial.act(if is_emptying { :inherit } else { action })
    if step % 30 == 0 { trial.compare() }
  }

  trial.compare()
}

test "it agrees with the model while tables grow and then empty" (seed: u32) {
  compare_while_growing_and_emptying(Trial.new(seed, 30, as_number))
}

test "it agrees with the model while tables grow and then empty, with text" (seed: u32) {
  compare_while_growing_and_emptying(Trial.new(seed, 30, as_wording))
}

test "it agrees with the model while tables grow and then empty, with optionals" (seed: u32) {
  compare_while_growing_and_emptying(Trial.new(seed, 30, as_optional))
}

// Between one reorganisation and the next, entries come and go, and tables are built again.
fn compare_while_reorganising<V: Owned + Copy + Equal>(take trial: Trial<V>) {
  for _ in 0..25 {
    for action in [Action.add_layer, :set, :hide, :inherit, :count_lookups] {
      for _ in 0..trial.rng.below(if action is :set { 12 } else { 4 }) { trial.act(action) }
    }

    trial.act(Action.all[trial.rng.below(Action.all.size)])
    if trial.rng.chance(0.5) { trial.act(:rebalance) }
    trial.compare()
    trial.reorganise(Reorganisation.all[trial.rng.below(Reorganisation.all.size)])
    trial.compare()
  }
}

test "it agrees with the model while the tree is reorganised" (seed: u32) {
  compare_while_reorganising(Trial.new(seed, 20, as_number))
}

test "it agrees with the model while the tree is reorganised, with text" (seed: u32) {
  compare_while_reorganising(Trial.new(seed, 5, as_wording))
}

test "it agrees with the model while the tree is reorganised, with optionals" (seed: u32) {
  compare_while_reorganising(Trial.new(seed, 10, as_optional))
}

fn Trial.listings(self) -> List<List<Text>> {
  @model.open_layers().map(at => {
    var keys = List<Text>()
    @map.each(@handles[at], (key, _) => keys.push(key))
    keys
  })
}

fn Trial.previews(self) -> List<Text> {
  var keys = List<Text>()
  for office in @handles {
    for parent in @handles {
      if @model.refusal_to_move(office.index, parent.index) is not none { continue }
      for change in @map.preview_move(office, parent) { keys.push(change.key) }
    }
  }

  keys
}

// A caller who could see the order of the hashes could pick keys that crowd a table, even by
// accident.
test "the order of a listing tells nothing of the hashes" (seed: u32, hash_seed: u64) {
  var first = Trial.new(seed, 30, as_number), second = Trial.new(seed, 30, as_number)
  second.map = LayeredMap.new("root", 1000, Options { rebalance_every: 0, seed: hash_seed })
  for _ in 0..30 {
    for action in Action.all {
      first.act(action)
      second.act(action)
    }

    expect first.listings() == second.listings()
  }
}

test "nor does the order of a preview, or of a listing after a reorganisation" (
  seed: u32,
  hash_seed: u64,
) {
  var first = Trial.new(seed, 30, as_number), second = Trial.new(seed, 30, as_number)
  second.map = LayeredMap.new("root", 1000, Options { rebalance_every: 0, seed: hash_seed })
  for round in 0..12 {
    for action in [Action.add_layer, :add_layer, :set, :set, :set, :set, :hide, :hide] {
      first.act(action)
      second.act(action)
    }

    expect first.previews() == second.previews() and first.listings() == second.listings()
    first.reorganise(Reorganisation.all[round % Reorganisation.all.size])
    second.reorganise(Reorganisation.all[round % Reorganisation.all.size])
  }
}

fn table_order(seed: u64, is_in_root: Bool) -> List<Id> {
  var map = LayeredMap<Int>.new("board", 0, Options { seed })
  layer = if is_in_root { map.root() } else { map.add_layer(map.root(), "office") }
  for number in 0..100 { map.set(layer, "{number}", number) }
  if is_in_root { map.keys.ids_in_root().list() } else { map.layers.node(layer).own.ids().list() }
}

test "the seed decides where a key goes, in the root's table and in an office's" {
  is_in_root = each(true, false)
  seed: u64 = each(1, 2, 1 << 32, 1 << 63)
  expect table_order(seed, is_in_root) == table_order(seed, is_in_root)
  expect table_order(seed, is_in_root) != table_order(0, is_in_root)
}

test "a layer's table shrinks when its entries are removed" {
  var map = LayeredMap<Int>.new("root", 0)
  office = map.add_layer(map.root(), "office")
  for number in 0..500 { map.set(office, "{number}", number) }
  for number in 1..500 { map.inherit(office, "{number}") }
  expect map.layers.nodes[1].own.bytes() <= 80 and map.peek(office, "0").value() == 0
}

test "offices that keep opening and closing need no more room for their entries or keys" {
  var map = LayeredMap<Int>.new("root", 0)
  for round in 0..20 {
    office = map.add_layer(map.root(), "office")
    branch = map.add_layer(office, "branch")
    for number in 0..50 { map.set(office, "{round} {number}", number) }
    map.close_handing_down(office)
    expect map.layers.entries.pool.items.size == 100 and (map.keys.find("{round} 0") else 50) < 50
    map.close_discarding(branch)
  }
}

// Returns the bytes of a new table. The README gives 48 for every four differences from the root.
fn Trial.fresh_bytes(self, layer: Int) -> Int { 48 * max(@difference_count(layer), 1).ceil_div(4) }

// Returns the bytes of the table that a layer has, which are 0 if it has none.
fn Trial.held_bytes(self, layer: Int) -> Int { @map.layers.merged.bytes_of(@handles[layer].index) }

fn Trial.is_merged(self, layer: Int) -> Bool { @map.is_merged(@handles[layer]) }

// Returns the open layers below the root.
fn Trial.offices(self) -> List<Int> { @model.open_layers()[1..] }

// Whether a new table for an office would fit in the room that those ahead of it have left.
fn Trial.fits_behind(self, office: Int, ahead: [Int]) -> Bool {
  ahead.sum(other => @held_bytes(other)) + @fresh_bytes(office) <= @map.allowance()
}

test "no office goes without a table because a quieter one has its room" (seed: u32) {
  var trial = Trial.new(seed, 30, as_number)
  trial.map = LayeredMap.new("root", trial.rng.below(720), Options { rebalance_every: none })
  for (action, times) in [(Action.add_layer, 6), (:set, 40), (:hide, 10), (:count_lookups, 10)] {
    for _ in 0..times { trial.act(action) }
  }

  trial.map.rebalance()

  lookups = trial.handles.map(layer => trial.map.lookups(layer))
  for office in trial.offices() {
    if trial.is_merged(office) or lookups[office] == 0 { continue }

    busier = trial.offices().filter(other => lookups[other] >= lookups[office])
    expect not trial.fits_behind(office, busier)
  }
}

test "the busiest offices keep getting the room, as keys, traffic and allowances change" (
  seed: u32,
) {
  var trial = Trial.new(seed, 30, as_number)
  trial.map = LayeredMap.new("root", 500, Options { rebalance_every: none })
  for _ in 0..6 { trial.act(:add_layer) }

  offices = trial.offices()
  var faded = [0; max_trial_layers]
  for _ in 0..12 {
    for action in [Action.set, :inherit, :count_lookups] {
      for _ in 0..trial.rng.below(if action is :count_lookups { 4 } else { 25 }) {
        trial.act(action)
      }
    }

    recent = List.filled_by(max_trial_layers, at => trial.model.layers[at].lookups - faded[at])
    had_table = offices.filter(office => trial.is_merged(office))
    if trial.rng.chance(0.5) {
      trial.map.set_allowance(trial.rng.below(1500))
    } else {
      trial.map.rebalance()
      for at, count in recent { faded[at] += count.ceil_div(2) }
    }

    // An office that has a table counts as a quarter busier, and may keep one a quarter too large.
    weights = List.filled_by(max_trial_layers, at => {
      recent[at] * if had_table.has(at) { 5 } else { 4 }
    })

    for office in offices {
      fresh = trial.fresh_bytes(office)
      largest = if had_table.has(office) { fresh + fresh / 4 } else { fresh }
      if trial.is_merged(office) {
        expect trial.held_bytes(office) <= largest
        expect recent[office] > 0 or had_table.has(office)
      } else if recent[office] > 0 {
        busier = offices.filter(other => weights[other] >= weights[office])
        expect not trial.fits_behind(office, busier)
      }
    }
  }
}

type Sharing = automatic | rebalance | set_allowance | pin

test "only what other pinned offices need can keep a pinned one from a table" (seed: u32) {
  var trial = Trial.new(seed, 60, as_number)
  trial.map.set_allowance(trial.rng.below(2500))
  for _ in 0..12 {
    trial.reorganise(Reorganisation.all[trial.rng.below(Reorganisation.all.size)])
    for (action, most) in [
      (Action.add_layer, 4),
      (:set, 80),
      (:pin, 3),
      (:unpin, 2),
      (:inherit, 60),
    ] {
      for _ in 0..=trial.rng.below(most) { trial.act(action) }
    }

    newest = try trial.model.open_layers().last()
    match Sharing.all[trial.rng.below(Sharing.all.size)] {
      :automatic => trial.map.count_lookups(trial.handles[newest], 1_000_000)
      :rebalance => trial.map.rebalance()
      :set_allowance => trial.map.set_allowance(trial.rng.below(2500))
      :pin => {
        trial.map.pin(trial.handles[newest])
        trial.model.layers[newest].is_pinned = true
      }
    }

    pinned = trial.model.open_layers().filter(at => trial.model.layers[at].is_pinned)
    needed = pinned.sum(at => min(trial.held_bytes(at), trial.fresh_bytes(at)))
    for at in pinned {
      expect trial.is_merged(at) or needed + trial.fresh_bytes(at) > trial.map.allowance()
    }
  }
}

test "an automatic rebalance serves a waiting office, if one fits beside those ahead of it" (
  seed: u32,
) {
  var trial = Trial.new(seed, 60, as_number)
  trial.map.set_allowance(trial.rng.below(4000))
  for _ in 0..12 {
    trial.reorganise(:move)
    for (action, most) in [
      (Action.add_layer, 3),
      (:set, 120),
      (:pin, 2),
      (:unpin, 4),
      (:inherit, 160),
    ] {
      for _ in 0..trial.rng.below(most) { trial.act(action) }
    }

    for _ in 0..3 { trial.act(:get) }
    before = copy trial.map.layers
    trial.map.count_lookups(trial.map.root(), 1_000_000)

    offices = trial.offices()
    waiting = offices.filter(office => {
      layer = trial.handles[office]
      before.demand(layer).recent_lookups() > 0
        and not (before.is_merged(layer) or trial.map.is_pinned(layer))
    })

    if waiting.any(office => trial.is_merged(office)) { continue }

    precedences = trial.handles.map(layer => before.precedence(layer))
    for office in waiting {
      ahead = offices.filter(other => precedences[other] >= precedences[office])
      expect not trial.fits_behind(office, ahead)
    }
  }
}

test "left to itself, the map catches up with each shift in the traffic" (seed: u32) {
  var trial = Trial.new(seed, 60, as_number)
  trial.map.set_allowance(trial.rng.below(2500))
  for _ in 0..6 { trial.act(:add_layer) }

  var offices = trial.offices()
  for _ in 0..4 {
    for action in [Action.set, :inherit] {
      for _ in 0..trial.rng.below(200) { trial.act(action) }
    }

    // Each office is twice as busy as the next.
    trial.rng.shuffle(edit offices)
    for _ in 0..200 {
      for rank, office in offices {
        trial.map.count_lookups(trial.handles[office], u32(32 >> rank))
      }
    }

    for rank, office in offices {
      expect trial.is_merged(office) or not trial.fits_behind(office, offices[..rank])
    }
  }
}

test "a rebalance can rank layers that have had the most lookups that are counted" {
  var map = LayeredMap<Int>.new("root", 48)
  (busy, quiet) = (map.add_layer(map.root(), "busy"), map.add_layer(map.root(), "quiet"))
  map.count_lookups(busy)
  map.rebalance()
  for edit demand in map.layers.demands { demand.lookups = 1 << 59 }
  map.rebalance()
  expect map.is_merged(busy) and not map.is_merged(quiet)
}

test "a pin outranks the most lookups that are counted" {
  var map = LayeredMap<Int>.new("root", 48)
  (busy, pinned) = (map.add_layer(map.root(), "busy"), map.add_layer(map.root(), "pinned"))
  map.layers.demand(busy).lookups = 1 << 59
  map.set_allowance(48)
  map.layers.demand(pinned).lookups = each(0, 1 << 59)
  map.pin(pinned)
  expect map.is_merged(pinned)
  map.rebalance()
  expect map.is_merged(pinned)
}

// With this many keys, some spill from the index and some get through a filter by chance.
test "it agrees with the model on a board with many dotted keys" {
  var trial = Trial.new(each(1, 2), 0, as_wording)
  trial.keys = List.filled_by(600, number => {
    "{"contact.page.wording.".repeat(2)[..9 + number % 34]}.{number}"
  })

  for number, key in trial.keys[..550] {
    trial.map.set(trial.map.root(), key, as_wording(number))
    trial.model.layers[0].mentions[key] = :value(as_wording(number))
  }

  for _ in 0..6 { trial.act(:add_layer) }
  for _ in 0..3 {
    for (action, times) in [(Action.set, 140), (:hide, 14), (:count_lookups, 20)] {
      for _ in 0..times { trial.act(action) }
    }

    trial.map.set_allowance(4_000_000)
    expect trial.map.merged_bytes() > 0
    for _ in 0..300 { trial.act(:inherit) }
    trial.compare()
  }
}

test "a merged layer answers without the tables of its chain" {
  var map = LayeredMap<Int>.new("root", 1000)
  region = map.add_layer(map.root(), "region")
  office = map.add_layer(region, "office")
  map.set(region, "phone", 1)
  map.hide(office, "fax")
  map.count_lookups(office)
  map.rebalance()

  // An empty chain would answer `missing`.
  for edit node in map.layers.nodes { node.own = HashTable.new(0) }
  expect map.peek(office, "phone") is :found(1, _) and map.peek(office, "fax") is :hidden(_)
}
