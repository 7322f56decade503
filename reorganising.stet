// Changes the shape of the tree while the map is in use.
part of layered

// Why the tree can't be changed as asked. The first of these that applies is the one that's given.
pub type Refusal =
  | closed  // A layer that the call names is closed.
  | root    // The layer to move or close is the root.
  | cycle   // The new parent is the office itself, or is below it.

// Puts an office, with everything below it, last among another layer's children. They all lose
// their merged tables until a rebalance. If that layer is its parent already, nothing changes.
pub fn LayeredMap.move(edit self, office: Layer, parent: Layer) fails Refusal {
  spec reason = (old self).reason_not_to_move(office, parent)
  claim if fails Refusal(refusal) { refusal == reason } else { reason is none }
  claim if fails or (old self).parent_of(office) == parent { identical(self, old self) }
  claim if succeeds {
    @has_moved(old self, office, parent) and @has_the_mentions_of(old self)
  }

  claim @keeps_tables_outside(old self, office) and @keeps_counts_of_open(old self)

  if @layers.refusal_to_move(office, parent) is some(refusal) { fail refusal }
  if @parent(office) != parent { @layers.move(office, parent) }
}

// A key whose answer would be different after a move. It borrows from the map.
pub data Change<V: Owned> { key: Str, before: Answer<read V>, after: Answer<read V> }

// Returns each key whose answer for the office would have another supplier after `move`, or would
// become or stop being missing. They're in no particular order. It counts no lookups.
pub fn LayeredMap.preview_move(self, office: Layer, parent: Layer) -> List<Change<V>>
    fails Refusal {
  spec reason = @reason_not_to_move(office, parent)
  claim if fails Refusal(refusal) { refusal == reason } else { reason is none }
  claim if succeeds {
    every change in result { @is_change(change, office, parent) }
  }

  claim if succeeds {
    every key: Text {
      not @would_change(office, parent, key) or any change in result { change.key == key }
    }
  }

  if @layers.refusal_to_move(office, parent) is some(refusal) { fail refusal }

  // The root's keys needn't be read, since both chains end there.
  before = @layers.differences(@layers.parent_of_office(office))
  after = @layers.differences(parent)
  ids = @layers.changed_keys(office, before, after)
  proof keys.ids_are_distinct(@keys)
  var changes = List<Change<V>>()
  for at, id in ids {
    invariant changes.size == at
    invariant every done in 0..at {
      @keys.texts.get(ids[done]) is some(key)
        and changes[done].key == key
        and @is_change(changes[done], office, parent)
    }

    proof deciders_are_in_use(self, @parent_of(office) else office, id)
    proof deciders_are_in_use(self, parent, id)
    proof if @keys.texts.get(id) is some(key) { change_of_decider(self, office, parent, key) }
    changes.push(Change {
      key: @keys.text(id),
      before: @answer_by(before.get(id), id),
      after: @answer_by(after.get(id), id),
    })
  }

  prove every key: Text {
    not @would_change(office, parent, key) or @keys.ids.get(key) is some(id) and ids.has(id)
  } by {
    change_of_decider(self, office, parent, key)
  }

  changes
}

// Returns the keys that an office inherits, and that two chains decide by different entries.
fn Layers.changed_keys(
  self,
  office: Layer,
  before: Map<KeyId, Id>,
  after: Map<KeyId, Id>,
) -> List<KeyId> {
  proved require entries_are_owned(@nodes, @entries) and office.index < @nodes.size
  claim every key: KeyId {
    result.count(other => other == key)
      == Int(before.get(key) != after.get(key) and not @nodes[office.index].mentions.has(key))
  }

  var keys = Set.of(before.keys())
  keys.extend(after.keys())
  keys.retain(key => before.get(key) != after.get(key))
  @remove_mentioned(office, edit keys)
  in_order(keys)
}

// Closes an office, and discards its entries. Its children join the end of its parent's, as if they
// had been moved there in turn.
pub fn LayeredMap.close_discarding(edit self, office: Layer) fails Refusal {
  spec reason = (old self).reason_not_to_close(office)
  claim if fails Refusal(refusal) { refusal == reason } else { reason is none }
  claim if fails { identical(self, old self) }
  claim if succeeds {
    @has_closed(old self, office) and @has_discarded(old self, office)
  }

  claim @keeps_tables_outside(old self, office) and @keeps_counts_of_open(old self)

  if @layers.refusal_to_close(office) is some(refusal) { fail refusal }
  @layers.close(office, edit @keys)
  proof forgotten_keys_are_missing(@keys, @layers)
}

// Closes an office as `close_discarding` does, but first gives each child its own copy of every
// value and hiding that it took from there. So only the suppliers of the other offices' answers
// change.
pub fn LayeredMap.close_handing_down<V: Owned + Copy>(edit self, office: Layer) fails Refusal {
  spec reason = (old self).reason_not_to_close(office)
  claim if fails Refusal(refusal) { refusal == reason } else { reason is none }
  claim if fails { identical(self, old self) }
  claim if succeeds {
    @has_closed(old self, office) and @has_handed_down(old self, office)
  }

  claim @keeps_tables_outside(old self, office) and @keeps_counts_of_open(old self)

  if @layers.refusal_to_close(office) is some(refusal) { fail refusal }
  @layers.hand_down(office, edit @keys)
  proof same_tree_same_subtrees(old @layers, @layers, office)
  @layers.close(office, edit @keys)
  proof forgotten_keys_are_missing(@keys, @layers)
}

fn Layers.refusal_to_close(self, office: Layer) -> Refusal? {
  if not @is_open(office) { :closed } else if office == root_layer { :root } else { none }
}

fn Layers.refusal_to_move(self, office: Layer, parent: Layer) -> Refusal? {
  proved require @is_sound()

  // Both are asked first, so that one that's out of range always panics.
  (refusal, is_parent_open) = (@refusal_to_close(office), @is_open(parent))
  if not is_parent_open { return :closed }
  if refusal is not none { return refusal }

  // Looking up from the parent would make a small office slow to move under a deep one.
  if @subtree(office).has(parent) { :cycle } else { none }
}

fn Layers.move(edit self, office: Layer, parent: Layer) {
  proved require @is_sound() and @is_office(office) and @has_open(parent)
  proved require not @is_within(parent, office)
  claim @is_sound() and @keeps_all_outside(old self, office) and @has_the_own_entries_of(old self)
  claim @has_the_pins_of(old self) and every layer: Layer { @has_the_counts_of(old self, layer) }
  claim every layer: Layer {
    @parent_of(layer) == if layer == office { parent } else { (old self).parent_of(layer) }
  }

  affected = @subtree(office)
  @relink(office, parent, proof_only(affected))
  @resettle(parent, [office], affected)
}

fn Layers.relink(edit self, office: Layer, parent: Layer, subtree: ProofOnly<List<Layer>>) {
  proved require @is_consistent() and @is_office(office) and @has_open(parent)
  proved require @is_subtree(subtree, office) and not subtree.has(parent)
  claim @is_consistent() and @differs_only_in_links(old self)
  claim every layer: Layer {
    @parent_of(layer) == if layer == office { parent } else { (old self).parent_of(layer) }
  }

  @leave_parent(office)
  @node(office).parent = parent
  @node(parent).children.push(office)
  @levels = proof_only(raised(@levels, subtree, @level(parent) + 1))
}

fn Layers.close(edit self, office: Layer, edit keys: Keys<V>) {
  proved require @is_consistent() and @is_office(office) and keys_are_counted(keys, @nodes)
  proved require @is_settled_but_for(@nodes[office.index].children)
  claim @is_sound() and @keeps_all_outside(old self, office) and held_bytes(@merged, office) == 0
  claim keys_are_counted(keys, @nodes) and has_only_forgotten(keys, old keys)
  claim @has_spliced_out(old self, office) and @has_emptied(old self, office)
  claim every layer: Layer { layer == office or @has_the_counts_of(old self, layer) }
  claim every layer: Layer {
    has_pin_in(@demands, layer) == (layer != office and has_pin_in(old @demands, layer))
  }

  parent = @parent_of_office(office)
  affected = @subtree(office)
  @discard_entries(office, edit keys)
  children = @splice_out(office)
  @resettle(parent, children, affected)
}

// Takes an office that has no entries out of the tree, and returns the children that it had.
fn Layers.splice_out(edit self, office: Layer) -> List<Layer> {
  proved require @is_consistent() and @is_office(office)
  proved require every key: KeyId { not @nodes[office.index].mentions.has(key) }
  claim @is_consistent() and @has_spliced_out(old self, office) and @is_settled_layer(office)
  claim @merged.allowance == old @merged.allowance and held_bytes(@merged, office) == 0
  claim identical(@entries, old @entries)
  claim every child: Layer { result.has(child) == ((old self).parent_of(child) == office) }
  claim every key: KeyId { mention_count(@nodes, key) == mention_count(old @nodes, key) }
  claim every at, node in @nodes { identical(node.mentions, (old @nodes)[at].mentions) }
  claim every at in 0..@nodes.size {
    at == office.index
      or (identical(@deciders[at], (old @deciders)[at])
        and @demands[at] == (old @demands)[at]
        and identical(@merged.tables[at], (old @merged.tables)[at]))
  }

  parent = @parent_of_office(office)
  @leave_parent(office)
  children = @node(office).children.take()
  @adopt(parent, children)

  // This frees all that the office owned.
  edit record = @node(office)
  record.name = ""
  record.parent = none
  record.own = HashTable.new(0)
  @demand(office) = Demand { is_open: false }
  @merged.close(office.index)
  @deciders = proof_only(@deciders.with_item_at(office.index, SpecMap<KeyId, Id>()))
  prove entries_are_owned(@nodes, @entries)
  prove tables_are_current(@merged, @deciders, @entries.hasher)
  prove counts_are_current(@demands, @deciders)
  prove closed_are_idle(@nodes, @demands, @merged)
  prove every at, node in @nodes {
    every child: Layer { node.children.has(child) == (@parent_of(child)?.index == at) }
  }

  prove every node in @nodes { has_no_repeats(node.children) }
  prove @has_spliced_out(old self, office)
  proof splicing_keeps_the_tree(old self, self, office)
  children
}

// Puts some layers last among a parent's children.
fn Layers.adopt(edit self, parent: Layer, children: [Layer]) {
  claim @differs_only_in_links(old self) and identical(@levels, old @levels)
  claim every layer: Layer {
    @parent_of(layer) == if children.has(layer) { parent } else { (old self).parent_of(layer) }
  }

  claim every at, node in @nodes {
    node.children
      == if at == parent.index {
        (old @nodes)[at].children + children
      } else {
        (old @nodes)[at].children
      }
  }

  for done, child in children {
    invariant @differs_only_in_links(old self)
    invariant every at, node in @nodes { node.children == (old @nodes)[at].children }
    invariant every layer: Layer {
      @parent_of(layer)
        == if children[..done].has(layer) { parent } else { (old self).parent_of(layer) }
    }

    @node(child).parent = parent
  }

  @node(parent).children.extend(children)
}

// The children then have to be resettled, which `close` does.
fn Layers.hand_down<V: Owned + Copy>(edit self, office: Layer, edit keys: Keys<V>) {
  proved require @is_sound() and @is_office(office) and keys_are_counted(keys, @nodes)
  claim @is_consistent() and @differs_only_in_entries(old self)
  claim @is_settled_but_for(@nodes[office.index].children)
  claim keys_are_counted(keys, @nodes) and has_the_same_keys(keys, old keys)
  claim every layer: Layer {
    every key: KeyId {
      @has_copy_if((old self).parent_of(layer) == office, old self, office, layer, key)
    }
  }

  children = @node(office).children
  own_keys = in_order(@keys_of([office]))
  for done, child in children {
    invariant @is_consistent() and @differs_only_in_entries(old self)
    invariant @is_settled_but_for(children)
    invariant keys_are_counted(keys, @nodes) and has_the_same_keys(keys, old keys)
    invariant every layer: Layer {
      every key: KeyId {
        @has_copy_if(children[..done].has(layer), old self, office, layer, key)
      }
    }

    @copy_entries(office, own_keys, child, edit keys)
  }
}

// Gives a child its own copy of each of an office's entries, unless it mentions that key itself.
fn Layers.copy_entries<V: Owned + Copy>(
  edit self,
  office: Layer,
  own_keys: [KeyId],
  child: Layer,
  edit keys: Keys<V>,
) {
  proved require @is_consistent() and @parent_of(child) == office and keys_are_counted(keys, @nodes)
  claim @is_consistent()
    and @differs_only_in_entries(old self)
    and @keeps_mentions_but(old self, child)
  claim keys_are_counted(keys, @nodes) and has_the_same_keys(keys, old keys)
  claim every layer: Layer {
    every key: KeyId {
      @has_copy_if(layer == child and own_keys.has(key), old self, office, layer, key)
    }
  }

  for done, key in own_keys {
    invariant @is_consistent()
      and @differs_only_in_entries(old self)
      and @keeps_mentions_but(old self, child)
    invariant keys_are_counted(keys, @nodes) and has_the_same_keys(keys, old keys)
    invariant every layer: Layer {
      every other: KeyId {
        @has_copy_if(layer == child and own_keys[..done].has(other), old self, office, layer, other)
      }
    }

    @copy_entry(office, key, child, edit keys)
  }
}

inline fn Layers.copy_entry<V: Owned + Copy>(
  edit self,
  office: Layer,
  key: KeyId,
  child: Layer,
  edit keys: Keys<V>,
) {
  proved require @is_consistent() and @parent_of(child) == office and keys_are_counted(keys, @nodes)
  claim @is_consistent()
    and @differs_only_in_entries(old self)
    and @keeps_mentions_but(old self, child)
  claim keys_are_counted(keys, @nodes) and has_the_same_keys(keys, old keys)
  claim every layer: Layer {
    every other: KeyId {
      @has_copy_if(layer == child and other == key, old self, office, layer, other)
    }
  }

  probe = @entries.probe(key)
  id = @own_entry(office, probe) else panic("the key is one of the office's own")
  if @own_entry(child, probe) is not none { return }

  proof mentions_are_counted(@nodes, key)
  keys.add_override(key)
  _ = @store_entry(child, key, @entries.at(id).value)
}

// The layers that inherited these entries then have to be resettled.
fn Layers.discard_entries(edit self, office: Layer, edit keys: Keys<V>) {
  proved require @is_consistent() and @is_office(office) and keys_are_counted(keys, @nodes)
  claim @is_consistent()
    and @differs_only_in_entries(old self)
    and @keeps_mentions_but(old self, office)
  claim keys_are_counted(keys, @nodes) and has_only_forgotten(keys, old keys)
  claim @has_emptied(old self, office)
    and every key: KeyId { not @nodes[office.index].mentions.has(key) }

  own_keys = in_order(@keys_of([office]))
  for done, key in own_keys {
    invariant @is_consistent()
      and @differs_only_in_entries(old self)
      and @keeps_mentions_but(old self, office)
    invariant keys_are_counted(keys, @nodes) and has_only_forgotten(keys, old keys)
    invariant @keeps_answers_but(old self, office)
    invariant every other: KeyId {
      if @nodes[office.index].mentions.has(other) { own_keys[done..].has(other) }
    }

    @discard_entry(office, key, edit keys)
  }
}

inline fn Layers.discard_entry(edit self, office: Layer, key: KeyId, edit keys: Keys<V>) {
  proved require @is_consistent() and @is_office(office) and keys_are_counted(keys, @nodes)
  claim @is_consistent()
    and @differs_only_in_entries(old self)
    and @keeps_mentions_but(old self, office)
  claim keys_are_counted(keys, @nodes) and has_only_forgotten(keys, old keys)
  claim @keeps_answers_but(old self, office)
  claim identical(@nodes[office.index].mentions, (old @nodes)[office.index].mentions.without(key))

  id = @own_entry(office, @entries.probe(key)) else panic("the key is one of the office's own")
  proof mentions_are_counted(@nodes, key)
  _ = @take_entry(office, key, id)
  keys.remove_override(key)
}

// Takes an office off its parent's list of children.
fn Layers.leave_parent(edit self, office: Layer) {
  proved require is_tree(@nodes, @levels)
  claim @differs_only_in_links(old self) and identical(@levels, old @levels)
  claim every at, node in @nodes {
    spec was = (old @nodes)[at]
    node.parent == was.parent and has_no_repeats(node.children) and every child: Layer {
      node.children.has(child) == (child != office and was.children.has(child))
    }
  }

  edit siblings = @node(@parent_of_office(office)).children
  siblings.remove(siblings.find(office) else panic("a parent lists all its children"))
}

inline fn Layers.parent_of_office(self, office: Layer) -> Layer {
  @node(office).parent else panic("every office has a parent")
}

// Tables give their keys in the order of their hashes, so these are sorted by id. Otherwise a
// preview would show that order, and so would a listing once new keys had taken the ids that a
// closing freed. Keys that were handed down in that order would crowd into one end of a table.
fn in_order(keys: Set<KeyId>) -> List<KeyId> {
  claim every key: KeyId { result.count(other => other == key) == Int(keys.has(key)) }

  var sorted = keys.keys()
  sorted.sort_by_int(key => key)
  sorted
}
