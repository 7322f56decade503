// A tree of small hash tables, in which a layer's own entries override or hide those that it
// inherits. Each layer stores only its differences, and a lookup hashes its key once for the whole
// chain. The busiest layers also get a merged table of all their differences from the root, as far
// as a memory allowance goes.

pub module

part layers, merging

import ./entries { Entries, Entry, Probe }
import ./hash_table { HashTable, Id }
import ./key_hash { Hasher }
import ./keys { KeyId, Keys }
import ./merged_tables { MergedTables }
import ./schedule { Schedule }

// Refers to a layer. Nothing ties it to one map, so use it only with the map that it came from.
pub type Layer { index: u32 }

Layer is Equal

// What a layer sees for a key, and which layer decided that.
pub type Answer<V: Any> = found(V, Layer) | hidden(Layer) | missing

// Returns none if the key is hidden or missing.
pub fn Answer.value(take self) -> V? {
  if take self is :found(value, _) { value } else { none }
}

// Returns the layer that set or hid the key, or none if the key is missing.
pub fn Answer.supplier(self) -> Layer? {
  match self {
    :found(_, layer) | :hidden(layer) => layer
    :missing => none
  }
}

pub type LayeredMap<V: Owned> { keys: Keys<V>, layers: Layers<V>, schedule: Schedule }
  claim every pub method except [set_allowance] { @allowance() == (old self).allowance() }

pub data Options {
  // The map rebalances by itself after this many counted lookups, or more if it's large. With none,
  // that's left to your own calls of `rebalance`, and no lookup ever pauses to build a table.
  rebalance_every: Size? = 20_000,
  // If someone hostile can choose the keys, make this random and secret, or they could choose keys
  // that collide and make lookups slow.
  seed: u64 = 0,
}

// Makes a map with just a root layer. Its merged tables may take up to `allowance` bytes in all.
pub fn LayeredMap.new(
  take root_name: Text,
  allowance: Size,
  options: Options = Options {},
) -> LayeredMap<V> {
  claim result.allowance() == allowance
  claim Hasher.new.calls.size == 1 and Hasher.new(options.seed) called

  hasher = Hasher.new(options.seed)
  LayeredMap {
    keys: Keys.new(hasher),
    layers: Layers.new(root_name, allowance, hasher),
    schedule: Schedule.new(options.rebalance_every),
  }
}

pub fn LayeredMap.root(self) -> Layer { Layer { index: 0 } }

// Adds a layer that inherits everything from its parent. The name is only a label.
pub fn LayeredMap.add_layer(edit self, parent: Layer, take name: Text) -> Layer {
  @layers.add(parent, name)
}

pub fn LayeredMap.name(self, layer: Layer) -> Str { @layers.node(layer).name }

// Returns none for the root.
pub fn LayeredMap.parent(self, layer: Layer) -> Layer? { @layers.node(layer).parent }

// Looks a key up as a layer sees it, and counts the lookup toward a merged table for that layer.
// The answer has its own copy of the value, so it outlives later changes. Inlining lets the
// compiler skip that copy for a caller that only reads it.
pub inline fn LayeredMap.get<V: Owned + Copy>(edit self, layer: Layer, key: Str) -> Answer<V> {
  claim Hasher.hash.calls.size == 1

  // A rebalance may be due, but the lookup itself is one `peek`.
  claim LayeredMap.peek.calls.size == 1

  @count_lookups(layer)
  match @peek(layer, key) {
    :found(value, supplier) => :found(value, supplier)
    :hidden(supplier) => :hidden(supplier)
    :missing => :missing
  }
}

// Gives the same answer as `get`, but borrows the value and doesn't count the lookup. A call that
// edits the map can't return a borrow, so counting is left to `count_lookups`.
pub inline fn LayeredMap.peek(self, layer: Layer, key: Str) -> Answer<read V> {
  from self
  claim never allocates

  // However long the chain is, the key's text is hashed once. Its id is scattered once for all the
  // layers below the root, and once more to ask whether the root hides it.
  claim Hasher.hash.calls.size == 1 and Hasher.scatter.calls.size <= 2

  // A merged layer skips its chain.
  claim if @is_merged(layer) { Entries.find_in.calls.size <= 1 }

  // This comes first, so that a layer that's out of range panics whatever the key is.
  filter = @layers.merged.filter_of(layer.index)
  found = @keys.look_up(key) else return :missing
  if filter.rules_out(found.id) and found.record.root_value is some(value) {
    return :found(value, @root())
  }

  @answer(layer, found.id)
}

// Visits each key that a layer sees, or that's hidden from it, in no particular order. The layer's
// own differences are the answers that it supplies. It stops at the first call that fails.
pub fn LayeredMap.each<V: Owned, E>(self, layer: Layer, visit: fn(Str, Answer<read V>) fails E)
    fails E {
  var source = layer
  while @parent(source) is some(parent) {
    for id in @layers.node(source).own.ids() {
      key = @layers.entries.at(id).key
      if @overriding_entry(layer, key) == id { visit(@keys.text(key), @layers.entry_answer(id)) }
    }

    source = parent
  }

  @keys.each_in_root(key => {
    if @overriding_entry(layer, key) is none { visit(@keys.text(key), @root_answer(key)) }
  })
}

// Gives a key a value in this layer, and in those below that inherit it. Returns the value that the
// layer itself had, if any, as `hide` and `inherit` do.
pub fn LayeredMap.set(edit self, layer: Layer, key: Str, take value: V) -> ignorable V? {
  @mention(layer, key, some(value))
}

// Hides a key in this layer, and in those below until one sets it again. It stays hidden even if a
// layer above sets it later.
pub fn LayeredMap.hide(edit self, layer: Layer, key: Str) -> ignorable V? {
  @mention(layer, key, none)
}

// Undoes this layer's `set` or `hide` of a key, so that it inherits the key again.
pub fn LayeredMap.inherit(edit self, layer: Layer, key: Str) -> ignorable V? {
  if layer == @root() { return @keys.remove_from_root(try @keys.find(key)) }

  own = @layers.node(layer).own
  probe = @layers.entries.probe(try @keys.find(key))
  value = @layers.remove_entry(layer, probe, try @layers.entries.find_in(own, probe))
  @keys.remove_override(probe.key)
  value
}

fn LayeredMap.mention(edit self, layer: Layer, key: Str, take value: V?) -> V? {
  // No merged table has the root's entries, so none has to be told.
  if layer == @root() { return @keys.mention_in_root(@keys.find_or_add(key), value) }

  probe = @layers.entries.probe(@keys.find_or_add(key))
  if @layers.own_entry(layer, probe) is some(id) { return @layers.replace_value(id, value) }

  @keys.add_override(probe.key)
  @layers.add_entry(layer, probe, value)
  none
}

fn LayeredMap.answer(self, layer: Layer, key: KeyId) -> Answer<read V> {
  if @overriding_entry(layer, key) is some(id) {
    @layers.entry_answer(id)
  } else {
    @root_answer(key)
  }
}

inline fn LayeredMap.root_answer(self, key: KeyId) -> Answer<read V> {
  if @keys.root_value(key) is some(value) { return :found(value, @root()) }
  if @keys.is_in_root(key) { :hidden(@root()) } else { :missing }
}

inline fn LayeredMap.overriding_entry(self, layer: Layer, key: KeyId) -> Id? {
  if not @keys.is_overridden(key) { return none }
  @layers.deciding_entry(layer, @layers.entries.probe(key))
}
