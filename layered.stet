// A tree of small hash tables, in which a layer's own entries override or hide those that it
// inherits. Each layer stores only its differences, and a lookup hashes its key once for the whole
// chain. The pinned layers and the busiest also get a merged table of all their differences from
// the root, as far as a memory allowance goes.

pub module

part layers, meaning, passing_down, reorganising, resettling
part counting, pinning, rebalancing, ranking, planning, building
part proofs/layered, proofs/layers, proofs/reorganising
part proofs/pinning, proofs/planning, proofs/building

import ./entries { Entries, Entry, Probe }
import ./hash_table { HashTable, Id, Ids, too_many_collisions }
import ./key_hash { Hasher }
import ./keys { KeyId, Keys }
import ./merged_tables { MergedTables }
import ./schedule { Schedule }
import ./sharing { Request, Shares, Work, is_within_limit }

// Refers to a layer. Nothing ties it to one map, so use it only with the map that it came from.
// Once the layer is closed, any call panics on it but `is_open` and those that give a Refusal.
pub type Layer { index: u32 }

Layer is Equal

const root_layer = Layer { index: 0 }

// What a layer sees for a key, and which layer decided that.
pub type Answer<V: Any> = found(V, Layer) | hidden(Layer) | missing

// Returns none if the key is hidden or missing.
pub fn Answer.value(take self) -> V? {
  if take self is :found(value, _) { value } else { none }
}

// Returns the layer that set or hid the key, or none if the key is missing.
pub fn Answer.supplier(self) -> Layer? {
  match self {
    :found(_, layer) | :hidden(layer) => layer
    :missing => none
  }
}

pub type LayeredMap<V: Owned> { keys: Keys<V>, layers: Layers<V>, schedule: Schedule }
  // Only `set_allowance` changes the allowance.
  claim every pub method except [set_allowance] { @allowance() == (old self).allowance() }

  // The tables, filters and counts all agree with what the layers mention.
  claim @layers.is_sound() and keys_are_counted(@keys, @layers.nodes)

  // Every table is hashed by the seed that the map was made with.
  claim @layers.entries.hasher == @keys.hasher
  claim every method { @keys.hasher == old @keys.hasher }

  // The root is never pinned. Any other layer is pinned only by `pin`, and stays so until it's
  // unpinned or closed.
  claim not has_pin_in(@layers.demands, root_layer)
  claim every pub method except [pin, unpin] { @keeps_pins_of_open(old self) }

  // Counting lookups, pinning and merging change no answer.
  claim every pub method except [
    add_layer,
    set,
    hide,
    inherit,
    move,
    close_discarding,
    close_handing_down,
  ] { @says_the_same_as(old self) }

  // Nor do they drop a table without spending its room.
  claim every pub method except [
    add_layer,
    set,
    hide,
    inherit,
    move,
    close_discarding,
    close_handing_down,
  ] { @keeps_tables_that_fit(old self) }

pub data Options {
  // The map rebalances by itself after this many counted lookups, or more if it's large. With none,
  // that's left to your own calls of `rebalance`, and no lookup ever pauses to build a table.
  rebalance_every: Size? = 20_000,
  // If someone hostile can choose the keys, make this random and secret, or they could choose keys
  // that collide and make lookups slow.
  seed: u64 = 0,
}

// Makes a map with just a root layer. Its merged tables may take up to `allowance` bytes in all.
pub fn LayeredMap.new(
  take root_name: Text,
  allowance: Size,
  options: Options = Options {},
) -> LayeredMap<V> {
  claim result.allowance() == allowance
  claim result.keys.hasher == Hasher.new(options.seed)
  claim every layer: Layer {
    result.has_layer(layer) == (layer == result.root())
      and result.parent_of(layer) is none
      and not result.has_pin(layer)
      and every key: Text { result.own_answer(layer, key) is :missing }
  }

  hasher = Hasher.new(options.seed)
  LayeredMap {
    keys: Keys.new(hasher),
    layers: Layers.new(root_name, allowance, hasher),
    schedule: Schedule.new(options.rebalance_every),
  }
}

pub fn LayeredMap.root(self) -> Layer { root_layer }

// Adds a layer that inherits everything from its parent. The name is only a label.
pub fn LayeredMap.add_layer(edit self, parent: Layer, take name: Text) -> Layer {
  claim (old self).has_layer(parent)
    and (old self).has_open(parent)
    and not (old self).has_layer(result)
    and @has_the_mentions_of(old self)
  claim every layer: Layer {
    @has_layer(layer) == (layer == result or (old self).has_layer(layer))
      and @parent_of(layer) == if layer == result { parent } else { (old self).parent_of(layer) }
  }

  @layers.check_open(parent)
  @layers.add(parent, name)
}

pub fn LayeredMap.is_open(self, layer: Layer) -> Bool {
  claim result == @has_open(layer)

  @layers.is_open(layer)
}

pub fn LayeredMap.name(self, layer: Layer) -> Str {
  @layers.check_open(layer)
  @layers.node(layer).name
}

pub fn LayeredMap.rename(edit self, layer: Layer, take name: Text) {
  @layers.check_open(layer)
  @layers.node(layer).name = name
}

// Returns none for the root.
pub fn LayeredMap.parent(self, layer: Layer) -> Layer? {
  claim result == @parent_of(layer)

  @layers.check_open(layer)
  @layers.node(layer).parent
}

// Returns a layer's children, in the order in which they came under it. The list is a copy, so the
// caller can change the map while going through it.
pub fn LayeredMap.children(self, layer: Layer) -> List<Layer> {
  @layers.check_open(layer)
  @layers.node(layer).children
}

// Looks a key up as a layer sees it, and counts the lookup toward a merged table for that layer.
// The answer has its own copy of the value, so it outlives later changes. Inlining lets the
// compiler skip that copy for a caller that only reads it.
pub inline fn LayeredMap.get<V: Owned + Copy>(edit self, layer: Layer, key: Str) -> Answer<V> {
  claim @has_open(layer) and identical(result, @nearest_answer(layer, key))
  claim Hasher.hash.calls.size == 1

  // A rebalance may be due, but the lookup itself is one `peek`.
  claim LayeredMap.peek.calls.size == 1

  @count_lookups(layer)
  match @peek(layer, key) {
    :found(value, supplier) => :found(value, supplier)
    :hidden(supplier) => :hidden(supplier)
    :missing => :missing
  }
}

// Gives the same answer as `get`, but borrows the value and doesn't count the lookup. A call that
// edits the map can't return a borrow, so counting is left to `count_lookups`.
pub inline fn LayeredMap.peek(self, layer: Layer, key: Str) -> Answer<read V> {
  from self
  claim @has_open(layer) and is_borrow_of(result, @nearest_answer(layer, key))
  claim never allocates

  // However long the chain is, the key's text is hashed once. Its id is scattered once for all the
  // layers below the root, and once more to ask whether the root hides it.
  claim Hasher.hash.calls.size == 1 and Hasher.scatter.calls.size <= 2

  // A merged layer skips its chain.
  claim if @layers.is_merged(layer) { Entries.find_in.calls.size <= 1 }

  proof if @has_open(layer) { decider_is_nearest(self, layer, key) }
  found = @keys.look_up(key) else {
    // A layer that's closed or out of range panics whatever the key is. Testing it before the
    // search is slower.
    @layers.check_open(layer)
    return :missing
  }

  // Only a merged layer's filter rules anything out, and a closed layer is never merged.
  filter = @layers.merged.filter_of(layer.index)
  if filter.rules_out(found.id) and found.record.root_value is some(value) {
    return :found(value, @root())
  }

  @layers.check_open(layer)
  @answer(layer, found.id)
}

// Visits each key that a layer sees, or that's hidden from it, in no particular order. The layer's
// own differences are the answers that it supplies. It stops at the first call that fails.
pub fn LayeredMap.each<V: Owned, E>(self, layer: Layer, visit: fn(Str, Answer<read V>) fails E)
    fails E {
  // It searches no layer's table, so its time doesn't grow with the keys times the layers.
  claim never uses Entries.find_in except [visit]

  @layers.check_open(layer)
  for (key, answer) in @listing(layer) { visit(@keys.text(key), answer) }
}

fn LayeredMap.listing(self, layer: Layer) -> List<(KeyId, Answer<read V>)> {
  proved require @has_open(layer)

  // Each answer is the one that a lookup would give, and only the missing keys are left out.
  claim every (id, answer) in result {
    @keys.texts.get(id) is some(key)
      and is_borrow_of(answer, @nearest_answer(layer, key))
      and answer is not :missing
  }

  claim every key: Text {
    @nearest_answer(layer, key) is :missing or any (id, _) in result { @keys.ids.get(key) == id }
  } by {
    decider_is_nearest(self, layer, key)
  }

  differences = @layers.differences(layer)
  ids = @listed_keys(differences)
  var listing = List<(KeyId, Answer<read V>)>()
  for at, key in ids {
    invariant listing.size == at and every done in 0..at { listing[done].0 == ids[done] }

    proof decider_is_a_mention(@layers, layer.index, key)
    proof mentions_are_counted(@layers.nodes, key)
    proof keys.ids_are_distinct(@keys)
    proof if @keys.texts.get(key) is some(text) { decider_is_nearest(self, layer, text) }
    listing.push((key, @answer_by(differences.get(key), key)))
  }

  listing
}

// These are sorted by id. A table has them in the order of their hashes, and if a caller set them
// in that order, they would all crowd into one end of another table.
fn LayeredMap.listed_keys(self, differences: Map<KeyId, Id>) -> List<KeyId> {
  claim every key: KeyId {
    result.count(other => other == key)
      == Int(differences.has(key) or root_answer_in(@keys, key) is not :missing)
  }

  var listed = differences.keys()
  for key in @keys.ids_in_root() {
    invariant every id: KeyId {
      listed.count(other => other == id) == Int(
        differences.has(id)
          or (root_answer_in(@keys, id) is not :missing and not _rest.is_to_come(id))
      )
    }

    if not differences.has(key) { listed.push(key) }
  }

  listed.sort_by_int(key => key)
  listed
}

// Gives a key a value in this layer, and in those below that inherit it. Returns the value that the
// layer itself had, if any, as `hide` and `inherit` do.
pub fn LayeredMap.set(edit self, layer: Layer, key: Str, take value: V) -> ignorable V? {
  claim @is_changed_from(old self, layer, key, :found(old value, layer))
  claim identical(result, value_in((old self).own_answer(layer, key)))

  @mention(layer, key, some(value))
}

// Hides a key in this layer, and in those below until one sets it again. It stays hidden even if a
// layer above sets it later.
pub fn LayeredMap.hide(edit self, layer: Layer, key: Str) -> ignorable V? {
  claim @is_changed_from(old self, layer, key, :hidden(layer))
  claim identical(result, value_in((old self).own_answer(layer, key)))

  @mention(layer, key, none)
}

// Undoes this layer's `set` or `hide` of a key, so that it inherits the key again.
pub fn LayeredMap.inherit(edit self, layer: Layer, key: Str) -> ignorable V? {
  claim @is_changed_from(old self, layer, key, :missing)
  claim identical(result, value_in((old self).own_answer(layer, key)))

  @layers.check_open(layer)
  proof keys.ids_are_distinct(@keys)
  proof if @keys.ids.get(key) is some(id) { unmentioned_is_missing(@layers, id) }
  if layer == root_layer { return @keys.remove_from_root(try @keys.find(key)) }

  own = @layers.node(layer).own
  probe = @layers.entries.probe(try @keys.find(key))
  value = @layers.remove_entry(layer, probe, try @layers.entries.find_in(own, probe))
  @keys.remove_override(probe.key)
  proof unmentioned_is_missing(@layers, probe.key)
  value
}

fn LayeredMap.mention(edit self, layer: Layer, key: Str, take value: V?) -> V? {
  claim @is_changed_from(old self, layer, key, answer_from(layer, old value))
  claim @allowance() == (old self).allowance()
  claim identical(result, value_in((old self).own_answer(layer, key)))

  @layers.check_open(layer)
  proof keys.ids_are_distinct(@keys)
  key_id = @keys.find_or_add(key)
  proof keys.ids_are_distinct(@keys)
  proof unmentioned_is_missing(@layers, key_id)

  // No merged table has the root's entries, so none has to be told.
  if layer == root_layer { return @keys.mention_in_root(key_id, value) }

  probe = @layers.entries.probe(key_id)
  if @layers.own_entry(layer, probe) is some(id) {
    return @layers.replace_value(layer, probe, id, value)
  }

  @keys.add_override(key_id)
  @layers.add_entry(layer, probe, value)
  none
}

fn LayeredMap.answer(self, layer: Layer, key: KeyId) -> Answer<read V> {
  proved require @has_layer(layer) and @keys.usage(key) is not none
  claim is_borrow_of(result, @decided_answer(layer, key))
  claim Hasher.scatter.calls.size <= 2
  claim if @layers.is_merged(layer) { Entries.find_in.calls.size <= 1 }

  proof decider_is_a_mention(@layers, layer.index, key)
  @answer_by(@overriding_entry(layer, key), key)
}

// Returns the answer of the entry that decides a key, or the root's if there's none.
inline fn LayeredMap.answer_by(self, decider: Id?, key: KeyId) -> Answer<read V> {
  if decider is some(id) { @layers.entry_answer(id) } else { @root_answer(key) }
}

inline fn LayeredMap.root_answer(self, key: KeyId) -> Answer<read V> {
  claim if @keys.usage(key) is not none { is_borrow_of(result, root_answer_in(@keys, key)) }

  if @keys.root_value(key) is some(value) { return :found(value, @root()) }
  if @keys.is_in_root(key) { :hidden(@root()) } else { :missing }
}

inline fn LayeredMap.overriding_entry(self, layer: Layer, key: KeyId) -> Id? {
  claim if @has_layer(layer) and @keys.usage(key) is not none {
    result == @layers.deciders[layer.index].get(key)
  }

  proof if @has_layer(layer) { decider_is_a_mention(@layers, layer.index, key) }
  proof mentions_are_counted(@layers.nodes, key)
  if not @keys.is_overridden(key) { return none }
  @layers.deciding_entry(layer, @layers.entries.probe(key))
}
