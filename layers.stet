// The tree of layers, with the entries of all those below the root. It knows a key only by its id.
part of layered

// A closed layer keeps an empty one, with no parent, so that its position is never used again.
type Node {
  name: Text,
  parent: Layer?,
  children: List<Layer> = [],
  // The root's is empty, since its table is in Keys.
  own: HashTable = HashTable.new(0),
  // What `own` holds, by key.
  mentions: ProofOnly<SpecMap<KeyId, Id>> = proof_only(SpecMap()),
}

// A key's id is a u32.
type KeyCount = Int where 0 <= it <= 1 << 32

// This leaves room to work out a layer's weighted lookups, which are up to ten times as large.
type LookupCount = Int where 0 <= it <= 1 << 59

// What a rebalance needs to know of a layer. It's apart from Node, so that counting a lookup and
// ranking the layers push less out of the processor's cache.
type Demand {
  // This is here because counting a lookup has to test it.
  is_open: Bool = true,
  is_pinned: Bool = false,
  // Whether it has had a tally since the lookups last faded. Only counting.stet uses this.
  is_tallied: Bool = false,
  // How many keys its chain mentions below the root, which is the size of its merged table.
  key_count: KeyCount = 0,
  lookups: LookupCount = 0,
  // The part of `lookups` that's too old to count toward a merged table.
  faded_lookups: LookupCount = 0,
}
  claim @faded_lookups <= @lookups and (@is_open or (@lookups == 0 and not @is_pinned))

// This is apart from LayeredMap, so that a helper can do part of a change without having to restore
// that type's claims.
type Layers<V: Owned> {
  nodes: List<Node>,
  demands: List<Demand>,
  entries: Entries<V>,
  merged: MergedTables,
  round: Round = :no_tallies,
  // For each layer, the entry that decides each key that it doesn't take from the root.
  deciders: ProofOnly<List<SpecMap<KeyId, Id>>>,
  // Each layer's is larger than its parent's, which shows that no chain is a cycle.
  levels: ProofOnly<List<Level>>,
}

fn Layers.new(take root_name: Text, allowance: Size, hasher: Hasher) -> Layers<V> {
  claim result.is_sound() and result.nodes.size == 1 and not result.demands[0].is_pinned
  claim result.entries.hasher == hasher and result.merged.allowance == allowance
  claim every key: KeyId { mention_count(result.nodes, key) == 0 }

  var merged = MergedTables.new(allowance)
  merged.add_layer()
  Layers {
    nodes: [Node { name: root_name, parent: none }],
    demands: [Demand {}],
    entries: Entries.new(hasher),
    merged,
    deciders: proof_only([SpecMap<KeyId, Id>()]),
    levels: proof_only([Level { value: 0 }]),
  }
}

fn Layers.add(edit self, parent: Layer, take name: Text) -> Layer {
  proved require @is_sound() and @has_open(parent)
  claim @is_sound()
    and identical(@entries, old @entries)
    and @merged.allowance == old @merged.allowance
    and @has_the_pins_of(old self)
  claim parent.index < result.index == old @nodes.size and @nodes.size == old @nodes.size + 1
  claim every at, node in @nodes {
    node.parent == if at == result.index { parent } else { (old @nodes)[at].parent }
  }

  claim every key: KeyId { mention_count(@nodes, key) == mention_count(old @nodes, key) }
  claim every layer: Layer {
    every key: KeyId {
      identical(@own_answer(layer, key), (old self).own_answer(layer, key))
    }
  }

  index = u32.of(@nodes.size) else panic("a layered map holds at most 2^32 layers")
  @node(parent).children.push(Layer { index })
  @nodes.push(Node { name, parent })
  @demands.push(Demand { key_count: @demand(parent).key_count })
  @merged.add_layer()
  @deciders = proof_only(@deciders + [@deciders[parent.index]])
  @levels = proof_only(@levels + [Level { value: @level(parent) + 1 }])
  Layer { index }
}

// The merged tables share the entry, so they see the change too.
fn Layers.replace_value(edit self, layer: Layer, probe: Probe, id: Id, take value: V?) -> V? {
  proved require @is_sound() and @nodes.get(layer.index)?.mentions.get(probe.key) == id
  claim @is_sound()
    and @differs_only_in(old self, layer, probe.key)
    and identical(@nodes, old @nodes)
  claim identical(@own_answer(layer, probe.key), answer_from(layer, old value))
  claim identical((old self).own_answer(layer, probe.key), answer_from(layer, result))

  @entries.replace_value(id, value)
}

// Gives a layer an entry for a key that it doesn't mention yet.
fn Layers.add_entry(edit self, layer: Layer, probe: Probe, take value: V?) {
  proved require @is_sound() and @entries.is_probe(probe)
  proved require @is_office(layer) and not @nodes[layer.index].mentions.has(probe.key)
  claim @is_sound() and @differs_only_in(old self, layer, probe.key)
  claim identical(@own_answer(layer, probe.key), answer_from(layer, old value))
  claim every key: KeyId {
    mention_count(@nodes, key) == mention_count(old @nodes, key) + Int(key == probe.key)
  }

  inherited = @inherited_entry(layer, probe)
  id = @store_entry(layer, probe.key, value)
  @pass_down(layer, probe, inherited, id)
}

// This and `take_entry` change only the layer's own table, and leave the rest to their callers.
inline fn Layers.store_entry(edit self, layer: Layer, key: KeyId, take value: V?) -> Id {
  edit node = @nodes[layer.index]
  id = @entries.add(edit node.own, Entry { key, layer: layer.index, value })
  node.mentions = proof_only(node.mentions.with_entry(key, id))
  id
}

// Removes one of a layer's own entries, and returns its value.
fn Layers.remove_entry(edit self, layer: Layer, probe: Probe, id: Id) -> V? {
  proved require @is_sound() and @entries.is_probe(probe)
  proved require @is_office(layer) and @nodes[layer.index].mentions.get(probe.key) == id
  claim @is_sound() and @differs_only_in(old self, layer, probe.key)
  claim @own_answer(layer, probe.key) is :missing
  claim identical((old self).own_answer(layer, probe.key), answer_from(layer, result))
  claim every key: KeyId {
    mention_count(@nodes, key) == mention_count(old @nodes, key) - Int(key == probe.key)
  }

  inherited = @inherited_entry(layer, probe)
  value = @take_entry(layer, probe.key, id)
  @pass_down(layer, probe, id, inherited)
  value
}

inline fn Layers.take_entry(edit self, layer: Layer, key: KeyId, id: Id) -> V? {
  edit node = @nodes[layer.index]
  node.mentions = proof_only(node.mentions.without(key))
  @entries.remove(edit node.own, id)
}

inline fn Layers.own_entry(self, layer: Layer, probe: Probe) -> Id? {
  proved require entries_are_owned(@nodes, @entries) and @entries.is_probe(probe)
  claim layer.index < @nodes.size and result == @nodes[layer.index].mentions.get(probe.key)
  claim Entries.find_in.calls.size == 1 and Hasher.scatter never called

  @entries.find_in(@node(layer).own, probe)
}

// Returns the entry of the nearest layer below the root that mentions a key.
inline fn Layers.deciding_entry(self, start: Layer, probe: Probe) -> Id? {
  proved require @is_sound() and @entries.is_probe(probe)
  claim start.index < @nodes.size and result == @deciders[start.index].get(probe.key)
  claim Hasher.scatter never called
  claim if @is_merged(start) { Entries.find_in.calls.size == 1 }

  var layer = start
  loop {
    decreases @level(layer)
    invariant layer == start
      or (layer.index < @nodes.size
        and start.index < @nodes.size
        and @level(layer) < @level(start)
        and not @is_merged(start))
    invariant layer == start
      or @deciders[layer.index].get(probe.key) == @deciders[start.index].get(probe.key)
    invariant layer != start or Entries.find_in never called

    if @is_merged(layer) {
      proof deciders_are_mentions(self, layer.index, none)
      return @entries.find_in(@merged.of(layer.index), probe)
    }

    if @own_entry(layer, probe) is some(id) { return id }
    layer = try @node(layer).parent
  }
}

// Returns the entry that would decide a key if this layer didn't mention it.
fn Layers.inherited_entry(self, layer: Layer, probe: Probe) -> Id? {
  proved require @is_sound() and @entries.is_probe(probe) and @is_office(layer)
  claim @nodes[layer.index].parent is some(parent)
    and parent.index < @nodes.size
    and parent != layer
    and result == @deciders[parent.index].get(probe.key)
  claim if result is some(id) {
    @entries.entry(id) is some(entry) and entry.key == probe.key and entry.layer != layer.index
  }

  proof if @nodes[layer.index].parent is some(parent) {
    decider_is_a_mention(self, parent.index, probe.key)
  }

  @deciding_entry(try @node(layer).parent, probe)
}

inline fn Layers.entry_answer(self, id: Id) -> Answer<read V> {
  claim if @entries.entry(id) is some(entry) {
    is_borrow_of(result, answer_from(Layer { index: entry.layer }, entry.value))
  }

  entry = @entries.at(id)
  supplier = Layer { index: entry.layer }
  if entry.value is some(value) { :found(value, supplier) } else { :hidden(supplier) }
}

inline fn Layers.is_open(self, layer: Layer) -> Bool {
  claim if @is_consistent() { layer.index < @nodes.size and result == @has_open(layer) }

  @demands.get(layer.index)?.is_open else panic("the layer belongs to another map")
}

inline fn Layers.check_open(self, layer: Layer) {
  if not @is_open(layer) { panic("the layer is closed") }
}

inline fn Layers.is_merged(self, layer: Layer) -> Bool { @merged.has(layer.index) }

inline fn Layers.node(self, layer: Layer) -> edit Node { @nodes[layer.index] }

inline fn Layers.demand(self, layer: Layer) -> edit Demand { @demands[layer.index] }
