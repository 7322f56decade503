// Changes the shape of the tree while the map is in use.
part of layered

// Why the tree can't be changed as asked. The first of these that applies is the one that's given.
pub type Refusal =
  | root   // The layer to move is the root.
  | cycle  // The new parent is the office itself, or is below it.

// Puts an office, with everything below it, last among another layer's children. They all lose
// their merged tables until a rebalance. If that layer is its parent already, nothing changes.
pub fn LayeredMap.move(edit self, office: Layer, parent: Layer) fails Refusal {
  if @layers.refusal_to_move(office, parent) is some(refusal) { fail refusal }
  if @parent(office) != parent { @layers.move(office, parent) }
}

// A key whose answer would be different after a move. It borrows from the map.
pub data Change<V: Owned> { key: Str, before: Answer<read V>, after: Answer<read V> }

// Returns each key whose answer for the office would have another supplier after `move`, or would
// become or stop being missing. They're in no particular order. It counts no lookups.
pub fn LayeredMap.preview_move(self, office: Layer, parent: Layer) -> List<Change<V>>
    fails Refusal {
  if @layers.refusal_to_move(office, parent) is some(refusal) { fail refusal }

  // The root's keys needn't be read, since both chains end there.
  before = @layers.differences(@layers.parent_of_office(office))
  after = @layers.differences(parent)
  @layers.changed_keys(office, before, after).map(key => Change {
    key: @keys.text(key),
    before: @answer_by(before.get(key), key),
    after: @answer_by(after.get(key), key),
  })
}

// Returns the keys that an office inherits, and that two chains decide by different entries.
// They're sorted by id, for the same reason as in `listed_keys`.
fn Layers.changed_keys(
  self,
  office: Layer,
  before: Map<KeyId, Id>,
  after: Map<KeyId, Id>,
) -> List<KeyId> {
  var changed = before.keys() + after.keys().filter(key => not before.has(key))
  changed.retain(key => {
    before.get(key) != after.get(key) and @own_entry(office, @entries.probe(key)) is none
  })

  changed.sort_by_int(key => key)
  changed
}

fn Layers.refusal_to_move(self, office: Layer, parent: Layer) -> Refusal? {
  if office == root_layer { return :root }

  var above = parent
  while above != office { above = try @node(above).parent }
  :cycle
}

fn Layers.move(edit self, office: Layer, parent: Layer) {
  @leave_parent(office)
  @node(office).parent = parent
  @node(parent).children.push(office)
  @resettle(parent, [office])
}

// Takes an office off its parent's list of children.
fn Layers.leave_parent(edit self, office: Layer) {
  edit siblings = @node(@parent_of_office(office)).children
  siblings.remove(siblings.find(office) else panic("a parent lists all its children"))
}

fn Layers.parent_of_office(self, office: Layer) -> Layer {
  @node(office).parent else panic("every office has a parent")
}

// Brings some of a layer's children up to date with a new chain, and all the layers below them. It
// drops their merged tables, and counts the keys that their next ones will need room for. It reads
// each of their entries once, so its time doesn't grow with their entries times their depth.
fn Layers.resettle(edit self, base: Layer, tops: [Layer]) {
  base_count = @demand(base).key_count

  // These are the keys that the way down from the base adds to its own, in the order that they were
  // met. The walk is depth first, so those of a layer's parent are always at the start.
  var added = Set<KeyId>()
  var is_in_base = Map<KeyId, Bool>(), waiting = copy tops
  while waiting.pop() is some(layer) {
    keep_first(edit added, @demand(@parent_of_office(layer)).key_count - base_count)
    for id in @node(layer).own.ids() {
      key = @entries.at(id).key
      if not is_in_base.get_or_insert_by(key, () => @chain_mentions(base, key)) { added.add(key) }
    }

    @demand(layer).key_count = base_count + added.size
    @merged.close(layer.index)
    waiting.extend(@node(layer).children)
  }
}

fn keep_first(edit keys: Set<KeyId>, count: Size) {
  while keys.size > count { keys.swap_remove(keys.key_at(keys.size - 1)) }
}

// Whether a layer takes a key from anywhere but the root.
fn Layers.chain_mentions(self, start: Layer, key: KeyId) -> Bool {
  probe = @entries.probe(key)
  var layer = start
  while @demand(layer).key_count > 0 {
    if @own_entry(layer, probe) is not none { return true }
    layer = @parent_of_office(layer)
  }

  false
}
