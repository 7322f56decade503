// The tree of layers, with the entries of all those below the root. It knows a key only by its id.
part of layered

type Node {
  name: Text,
  parent: Layer?,
  children: List<Layer> = [],
  // The root's is empty, since its table is in Keys.
  own: HashTable = HashTable.new(0),
}

// What a rebalance needs to know of a layer. It's apart from Node, so that counting a lookup and
// ranking the layers push less out of the processor's cache.
type Demand {
  // How many keys its chain mentions below the root, which is the size of its merged table.
  key_count: Size = 0,
  lookups: Int = 0,
  // The part of `lookups` that's too old to count toward a merged table.
  faded_lookups: Int = 0,
}

// This is apart from LayeredMap, so that a helper can do part of a change without having to restore
// that type's claims.
type Layers<V: Owned> {
  nodes: List<Node>,
  demands: List<Demand>,
  entries: Entries<V>,
  merged: MergedTables,
}

fn Layers.new(take root_name: Text, allowance: Size, hasher: Hasher) -> Layers<V> {
  var merged = MergedTables.new(allowance)
  merged.add_layer()
  Layers {
    nodes: [Node { name: root_name, parent: none }],
    demands: [Demand {}],
    entries: Entries.new(hasher),
    merged,
  }
}

fn Layers.add(edit self, parent: Layer, take name: Text) -> Layer {
  index = u32.of(@nodes.size) else panic("a layered map holds at most 2^32 layers")
  @node(parent).children.push(Layer { index })
  @nodes.push(Node { name, parent })
  @demands.push(Demand { key_count: @demand(parent).key_count })
  @merged.add_layer()
  Layer { index }
}

// The merged tables share the entry, so they see the change too.
fn Layers.replace_value(edit self, id: Id, take value: V?) -> V? {
  @entries.replace_value(id, value)
}

// Gives a layer an entry for a key that it doesn't mention yet.
fn Layers.add_entry(edit self, layer: Layer, probe: Probe, take value: V?) {
  inherited = @inherited_entry(layer, probe)
  entry = Entry { key: probe.key, layer: layer.index, value }
  id = @entries.add(edit @nodes[layer.index].own, entry)
  @pass_down(layer, probe, inherited, id)
}

// Removes one of a layer's own entries, and returns its value.
fn Layers.remove_entry(edit self, layer: Layer, probe: Probe, id: Id) -> V? {
  inherited = @inherited_entry(layer, probe)
  value = @entries.remove(edit @nodes[layer.index].own, id)
  @pass_down(layer, probe, id, inherited)
  value
}

inline fn Layers.own_entry(self, layer: Layer, probe: Probe) -> Id? {
  @entries.find_in(@node(layer).own, probe)
}

// Returns the entry of the nearest layer below the root that mentions a key.
inline fn Layers.deciding_entry(self, start: Layer, probe: Probe) -> Id? {
  claim Hasher.scatter never called
  claim if @is_merged(start) { Entries.find_in.calls.size == 1 }

  var layer = start
  loop {
    if @is_merged(layer) { return @entries.find_in(@merged.of(layer.index), probe) }
    if @own_entry(layer, probe) is some(id) { return id }
    layer = try @node(layer).parent
  }
}

// Returns the entry that would decide a key if this layer didn't mention it.
fn Layers.inherited_entry(self, layer: Layer, probe: Probe) -> Id? {
  @deciding_entry(try @node(layer).parent, probe)
}

inline fn Layers.entry_answer(self, id: Id) -> Answer<read V> {
  entry = @entries.at(id)
  supplier = Layer { index: entry.layer }
  if entry.value is some(value) { :found(value, supplier) } else { :hidden(supplier) }
}

inline fn Layers.is_merged(self, layer: Layer) -> Bool { @merged.has(layer.index) }

inline fn Layers.node(self, layer: Layer) -> edit Node { @nodes[layer.index] }

inline fn Layers.demand(self, layer: Layer) -> edit Demand { @demands[layer.index] }
