// Builds merged tables. `ChainEntries` reads a layer's chain, and `merge` keeps the first entry for
// each key. Listings and previews read a chain in the same way, by `differences`.
part of layered

// A layer with no differences still gains from an empty table, which saves walking its chain.
fn Demand.table_size(self) -> Size { max(@key_count, 1) }

// Builds these layers' tables, which share the reading of any long chain.
fn Layers.merge_all(edit self, layers: [Layer]) {
  proved require @is_sound() and @has_room_for(layers, @merged.allowance)
  claim never panics except [too_many_collisions]
  claim @is_sound() and @differs_only_in_tables(old self) and @has_built(layers, old self)

  var shortcuts: Shortcuts = Map()
  for at, layer in layers {
    invariant @are_shortcuts(shortcuts)
    invariant @has_built(layers[..at], old self)
    invariant every later in at..layers.size { held_bytes(@merged, layers[later]) == 0 }
    invariant @merged.used + total_fresh(@demands, layers[at..]) <= @merged.allowance

    @add_shortcuts(layer, edit shortcuts)
    @merge(layer, shortcuts)
  }
}

// Builds a layer's table from the entries on its chain.
fn Layers.merge(edit self, layer: Layer, shortcuts: Shortcuts) {
  proved require @is_sound() and @is_office(layer) and held_bytes(@merged, layer) == 0
  proved require @are_shortcuts(shortcuts)
  proved require @merged.used + fresh_bytes(@demands, layer) <= @merged.allowance
  claim never panics except [too_many_collisions]
  claim @is_sound()
    and @differs_only_in_tables(old self)
    and @merged.differs_only_at(old @merged, layer.index)
  claim held_bytes(@merged, layer) == fresh_bytes(@demands, layer)
  claim @merged.used == old @merged.used + fresh_bytes(@demands, layer)

  proof deciders_are_mentions(self, layer.index, none)
  proof chains_can_be_walked(self, shortcuts)
  if not @merged.open(layer.index, @demand(layer).table_size()) {
    panic("a chosen table was granted its room")
  }

  spec var left = @deciders[layer.index]
  for id in ChainEntries<V>.new(@nodes, shortcuts, layer, proof_only(old self)) {
    invariant @differs_only_in_tables(old self)
      and @merged.differs_only_at(old @merged, layer.index)
    invariant @merged.used == old @merged.used + fresh_bytes(@demands, layer)

    // The table has all the layer's keys but those that are left, and the rest of the chain has
    // those.
    invariant @is_building(layer, left) and identical(_rest.layers, old self)
    invariant every key: KeyId {
      if left.has(key) {
        left.get(key) == _rest.first_for(key)
      } else {
        @deciders[layer.index].has(key) or _rest.first_for(key) is none
      }
    }

    probe = @entries.probe(@entries.at(id).key)
    if @entries.find_in(@merged.of(layer.index), probe) is none {
      @merged.insert(layer.index, probe, id)
      spec left = left.without(probe.key)
    }
  }
}

// Returns the entry that decides each key that a layer doesn't take from the root. Its merged table
// would have the same entries, but these need none of the allowance.
inline fn Layers.differences(self, layer: Layer, shortcuts: Shortcuts = Map()) -> Map<KeyId, Id> {
  proved require @is_sound() and @are_shortcuts(shortcuts)
  claim layer.index < @nodes.size
    and every key: KeyId { result.get(key) == @deciders[layer.index].get(key) }

  proof chains_can_be_walked(self, shortcuts)
  var differences = Map<KeyId, Id>()
  differences.reserve(@demand(layer).key_count)
  for id in ChainEntries<V>.new(@nodes, shortcuts, layer, proof_only(self)) {
    invariant identical(_rest.layers, self)
    invariant every key: KeyId {
      (differences.get(key) else _rest.first_for(key)) == @deciders[layer.index].get(key)
    }

    key = @entries.at(id).key
    if not differences.has(key) { differences[key] = id }
  }

  differences
}

// Goes through the entries on a layer's chain from the bottom up, so the first for each key is the
// one that decides it. It borrows only the nodes, so that a merged table can be filled meanwhile.
type ChainEntries<V: Owned> {
  nodes: [Node],
  shortcuts: read Shortcuts,
  // The node that's being read, and its entries that are still to come.
  node: read Node,
  ids: Ids,
  layers: ProofOnly<Layers<V>>,
}
  claim @layers.can_walk(@nodes, @shortcuts)
  claim @layers.can_read(@node) and identical(@ids.table, @node.own)

inline fn ChainEntries.new(
  nodes: [Node],
  shortcuts: Shortcuts,
  start: Layer,
  layers: ProofOnly<Layers<V>>,
) -> ChainEntries<V> {
  proved require layers.can_walk(nodes, shortcuts)
  claim identical(result.layers, layers) and start.index < nodes.size
  claim every key: KeyId {
    result.first_for(key) == layers.deciders[start.index].get(key)
  }

  node = shortcut_or_node(shortcuts, nodes, start)
  ChainEntries { nodes, shortcuts, node, ids: node.own.ids(), layers }
}

ChainEntries<V: Owned> is Iterator {
  inline fn next(edit self) -> Id? {
    claim identical(@layers, old @layers)
    claim if result is some(id) {
      @layers.entries.entry(id) is some(entry)
        and (old self).first_for(entry.key) == id
        and every key: KeyId {
          key == entry.key or @first_for(key) == (old self).first_for(key)
        }
    } else {
      every key: KeyId {
        (old self).first_for(key) is none and @first_for(key) is none
      }
    }

    loop {
      invariant @layers.can_read(@node) and identical(@ids.table, @node.own)
      invariant every key: KeyId { @first_for(key) == (old self).first_for(key) }

      if @ids.next() is some(id) { return id }
      @node = shortcut_or_node(@shortcuts, @nodes, try @node.parent)
      @ids = @node.own.ids()
    }
  }
}

inline fn shortcut_or_node(shortcuts: Shortcuts, nodes: [Node], layer: Layer) -> read Node {
  shortcuts.get(layer.index) else nodes[layer.index]
}

// Returns the work of reading one layer and its entries.
fn Node.work(self) -> Work { 1 + @own.size }

// A shortcut stands in for the node at its position. It has all that layer's differences as its own
// entries, and no parent, so a walk up a chain ends there. That saves reading a long chain again
// for each table. They're kept only while tables are being built, so none can go stale.
type Shortcuts = Map<u32, Node>

// A shortcut has to save reading this many times its own size. So a table is built in a time that's
// in proportion to its size, and the shortcuts take far less memory than the chains do.
const min_shortcut_saving = 16

// Adds shortcuts along the part of a layer's chain that has none yet.
fn Layers.add_shortcuts(self, layer: Layer, edit shortcuts: Shortcuts) {
  proved require @is_sound() and layer.index < @nodes.size
  proved require @are_shortcuts(shortcuts)
  claim never panics except [too_many_collisions]
  claim @are_shortcuts(shortcuts)

  var stops = List<Layer>(), source = layer, work = 0
  while not shortcuts.has(source.index) {
    invariant source.index < @nodes.size and every stop in stops { stop.index < @nodes.size }

    if work > min_shortcut_saving * @demand(source).table_size() {
      stops.push(source)
      work = 0
    }

    work += @node(source).work()
    source = @node(source).parent else break
  }

  // They're made from the top down, so that each can use the one above it.
  for stop in reverse stops { shortcuts[stop.index] = @new_shortcut(stop, shortcuts) }
}

fn Layers.new_shortcut(self, layer: Layer, shortcuts: Shortcuts) -> Node {
  proved require @is_sound() and layer.index < @nodes.size and @are_shortcuts(shortcuts)
  claim never panics except [too_many_collisions]
  claim @stands_for(result, layer.index)

  proof deciders_are_mentions(self, layer.index, none)
  differences = @differences(layer, shortcuts)
  var own = HashTable.new(@demand(layer).key_count)
  spec var left = @deciders[layer.index]
  for key, id in differences {
    invariant own.bytes() == hash_table.bytes_for(@demand(layer).key_count)
    invariant own.size + left.size() == @demand(layer).key_count
    invariant every other: KeyId { left.has(other) == _rest.has(other) }
    invariant every other: Id {
      own.stored_hash(other)
        == if @entries.entry(other) is some(entry)
            and differences.get(entry.key) == other
            and not left.has(entry.key) {
              @entries.hasher.scatter_of(entry.key)
            } else {
              none
            }
    }

    spec left = left.without(key)
    prove own.size + left.size() < @demand(layer).key_count
    own.insert(@entries.probe(key).hash, id)
  }

  Node { name: "", parent: none, own, mentions: proof_only(@deciders[layer.index]) }
}
