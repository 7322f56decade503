// Changes the shape of the tree while the map is in use.
part of layered

// Why the tree can't be changed as asked. The first of these that applies is the one that's given.
pub type Refusal =
  | closed  // A layer that the call names is closed.
  | root    // The layer to move or close is the root.
  | cycle   // The new parent is the office itself, or is below it.

// Puts an office, with everything below it, last among another layer's children. They all lose
// their merged tables until a rebalance. If that layer is its parent already, nothing changes.
pub fn LayeredMap.move(edit self, office: Layer, parent: Layer) fails Refusal {
  spec reason = (old self).reason_not_to_move(office, parent)
  claim if fails Refusal(refusal) { refusal == reason } else { reason is none }
  claim if fails or (old self).parent_of(office) == parent { identical(self, old self) }
  claim if succeeds {
    @has_moved(old self, office, parent) and @has_the_mentions_of(old self)
  }

  claim @keeps_tables_outside(old self, office) and @keeps_counts_of_open(old self)

  if @layers.refusal_to_move(office, parent) is some(refusal) { fail refusal }
  if @parent(office) != parent { @layers.move(office, parent) }
}

// A key whose answer would be different after a move. It borrows from the map.
pub data Change<V: Owned> { key: Str, before: Answer<read V>, after: Answer<read V> }

// Returns each key whose answer for the office would have another supplier after `move`, or would
// become or stop being missing. They're in no particular order. It counts no lookups.
pub fn LayeredMap.preview_move(self, office: Layer, parent: Layer) -> List<Change<V>>
    fails Refusal {
  if @layers.refusal_to_move(office, parent) is some(refusal) { fail refusal }

  // The root's keys needn't be read, since both chains end there.
  before = @layers.differences(@layers.parent_of_office(office))
  after = @layers.differences(parent)
  @layers.changed_keys(office, before, after).map(key => Change {
    key: @keys.text(key),
    before: @answer_by(before.get(key), key),
    after: @answer_by(after.get(key), key),
  })
}

// Returns the keys that an office inherits, and that two chains decide by different entries.
// They're sorted by id, for the same reason as in `listed_keys`.
fn Layers.changed_keys(
  self,
  office: Layer,
  before: Map<KeyId, Id>,
  after: Map<KeyId, Id>,
) -> List<KeyId> {
  var changed = before.keys() + after.keys().filter(key => not before.has(key))
  changed.retain(key => {
    before.get(key) != after.get(key) and @own_entry(office, @entries.probe(key)) is none
  })

  changed.sort_by_int(key => key)
  changed
}

// Closes an office, and discards its entries. Its children join the end of its parent's, as if they
// had been moved there in turn.
pub fn LayeredMap.close_discarding(edit self, office: Layer) fails Refusal {
  if @layers.refusal_to_close(office) is some(refusal) { fail refusal }
  @layers.close(office, edit @keys)
}

// Closes an office as `close_discarding` does, but first gives each child its own copy of every
// value and hiding that it took from there. So only the suppliers of the other offices' answers
// change.
pub fn LayeredMap.close_handing_down<V: Owned + Copy>(edit self, office: Layer) fails Refusal {
  if @layers.refusal_to_close(office) is some(refusal) { fail refusal }
  @layers.hand_down(office, edit @keys)
  @layers.close(office, edit @keys)
}

fn Layers.refusal_to_close(self, office: Layer) -> Refusal? {
  if not @is_open(office) { :closed } else if office == root_layer { :root } else { none }
}

fn Layers.refusal_to_move(self, office: Layer, parent: Layer) -> Refusal? {
  proved require @is_sound()

  // Both are asked first, so that one that's out of range always panics.
  (refusal, is_parent_open) = (@refusal_to_close(office), @is_open(parent))
  if not is_parent_open { return :closed }
  if refusal is not none { return refusal }

  // Looking up from the parent would make a small office slow to move under a deep one.
  if @subtree(office).has(parent) { :cycle } else { none }
}

fn Layers.move(edit self, office: Layer, parent: Layer) {
  proved require @is_sound() and @is_office(office) and @has_open(parent)
  proved require not @is_within(parent, office)
  claim @is_sound() and @keeps_all_outside(old self, office) and @has_the_own_entries_of(old self)
  claim every layer: Layer { @has_the_counts_of(old self, layer) }
  claim every layer: Layer {
    @parent_of(layer) == if layer == office { parent } else { (old self).parent_of(layer) }
  }

  affected = @subtree(office)
  @relink(office, parent, proof_only(affected))
  @resettle(parent, [office], affected)
}

fn Layers.relink(edit self, office: Layer, parent: Layer, subtree: ProofOnly<List<Layer>>) {
  proved require @is_consistent() and @is_office(office) and @has_open(parent)
  proved require @is_subtree(subtree, office) and not subtree.has(parent)
  claim @is_consistent() and @differs_only_in_links(old self)
  claim every layer: Layer {
    @parent_of(layer) == if layer == office { parent } else { (old self).parent_of(layer) }
  }

  @leave_parent(office)
  @node(office).parent = parent
  @node(parent).children.push(office)
  @levels = proof_only(raised(@levels, subtree, @level(parent) + 1))
}

fn Layers.close(edit self, office: Layer, edit keys: Keys<V>) {
  parent = @parent_of_office(office)
  affected = @subtree(office)
  @discard_entries(office, edit keys)
  @leave_parent(office)
  Node { children, .. } = replace(edit @node(office), Node { name: "", parent: none })
  @demand(office) = Demand { is_open: false }
  @merged.close(office.index)
  for child in children { @node(child).parent = parent }
  @node(parent).children.extend(children)
  @resettle(parent, children, affected)
}

// The children then have to be resettled, which `close` does.
fn Layers.hand_down<V: Owned + Copy>(edit self, office: Layer, edit keys: Keys<V>) {
  ids = @own_ids(office)
  for child in copy @node(office).children {
    for id in ids { @offer_copy(id, child, edit keys) }
  }
}

// Gives a layer a copy of another's entry, unless it mentions that key itself.
fn Layers.offer_copy<V: Owned + Copy>(edit self, id: Id, layer: Layer, edit keys: Keys<V>) {
  key = @entries.at(id).key
  if @own_entry(layer, @entries.probe(key)) is not none { return }

  keys.add_override(key)
  _ = @store_entry(layer, key, @entries.at(id).value)
}

// The layers that inherited these entries then have to be resettled.
fn Layers.discard_entries(edit self, office: Layer, edit keys: Keys<V>) {
  for id in @own_ids(office) {
    key = @entries.at(id).key
    _ = @take_entry(office, key, id)
    keys.remove_override(key)
  }
}

// Returns a layer's entries, sorted by their keys' ids. If they were freed in the order of their
// hashes, new keys would take their ids in that order, and a listing would show it. If they were
// copied in that order, they would crowd into one end of another table.
fn Layers.own_ids(self, layer: Layer) -> List<Id> {
  var ids = @node(layer).own.ids().list()
  ids.sort_by_int(id => @entries.at(id).key)
  ids
}

// Takes an office off its parent's list of children.
fn Layers.leave_parent(edit self, office: Layer) {
  proved require is_tree(@nodes, @levels)
  claim @differs_only_in_links(old self) and identical(@levels, old @levels)
  claim every at, node in @nodes {
    spec was = (old @nodes)[at]
    node.parent == was.parent and has_no_repeats(node.children) and every child: Layer {
      node.children.has(child) == (child != office and was.children.has(child))
    }
  }

  edit siblings = @node(@parent_of_office(office)).children
  siblings.remove(siblings.find(office) else panic("a parent lists all its children"))
}

inline fn Layers.parent_of_office(self, office: Layer) -> Layer {
  @node(office).parent else panic("every office has a parent")
}
