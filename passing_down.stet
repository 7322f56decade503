// Passes a new or removed entry down to the layers that inherit it, and to their merged tables.
part of layered

// Records that the entry that decides a key has changed, for `top` and for each layer that inherits
// the key from it.
fn Layers.pass_down(edit self, top: Layer, probe: Probe, before: Id?, after: Id?) {
  proved require @is_changing(probe, before, after)
    and @is_stale(top.index, probe.key, before, after)
  proved require every at in 0..@nodes.size { at == top.index or @is_settled_at(at, probe.key) }
  claim @is_sound() and identical(@nodes, old @nodes) and identical(@entries, old @entries)
  claim @merged.allowance == old @merged.allowance and @has_the_pins_of(old self)

  var layer = top, to_visit = List<Layer>()
  loop {
    // The layers that still have the old entry, though the new one is due, are this one and those
    // that are still to visit. None is visited twice.
    invariant @is_stale(layer.index, probe.key, before, after) and has_no_repeats(to_visit)
    invariant every other in to_visit {
      other != layer and @is_stale(other.index, probe.key, before, after)
    }

    invariant every at in 0..@nodes.size {
      at == layer.index
        or @is_settled_at(at, probe.key)
        or any other in to_visit { other.index == at }
    }

    @redirect(layer, probe, before, after)
    @push_heirs(layer, probe, edit to_visit)
    layer = to_visit.pop() else return
  }
}

// Adds the children that inherit a key. One that mentions it shields all those below it too.
inline fn Layers.push_heirs(self, layer: Layer, probe: Probe, edit to_visit: List<Layer>) {
  proved require is_tree(@nodes, @levels)
    and entries_are_owned(@nodes, @entries)
    and @entries.is_probe(probe)
  proved require has_no_repeats(to_visit)
    and every other in to_visit { not is_heir(@nodes, other.index, layer, probe.key) }
  claim has_no_repeats(to_visit)
  claim every other in to_visit {
    (old to_visit).has(other) or is_heir(@nodes, other.index, layer, probe.key)
  }

  claim every other in old to_visit { to_visit.has(other) }
  claim every at in 0..@nodes.size {
    if is_heir(@nodes, at, layer, probe.key) {
      any other in to_visit { other.index == at }
    }
  }

  children = @node(layer).children
  for n, child in children {
    invariant every other in to_visit {
      (old to_visit).has(other)
        or (children[..n].has(other) and is_heir(@nodes, other.index, layer, probe.key))
    }

    invariant every done in 0..n {
      if is_heir(@nodes, children[done].index, layer, probe.key) { to_visit.has(children[done]) }
    }

    if @own_entry(child, probe) is none { to_visit.push(child) }
  }
}

// Changes the entry that decides one key for one layer.
inline fn Layers.redirect(edit self, layer: Layer, probe: Probe, before: Id?, after: Id?) {
  proved require @is_changing(probe, before, after)
    and @is_stale(layer.index, probe.key, before, after)
  claim identical(@nodes, old @nodes) and identical(@entries, old @entries)
  claim @merged.allowance == old @merged.allowance and @is_changing(probe, before, after)
  claim @has_the_pins_of(old self)
  claim every at, ids in @deciders {
    ids.get(probe.key) == if at == layer.index { after } else { (old @deciders)[at].get(probe.key) }
  }

  proof deciders_are_mentions(self, layer.index, probe.key)
  @demand(layer).key_count += Int(after is not none) - Int(before is not none)
  if @is_merged(layer) {
    match (before, after) {
      (some(id), some(replacement)) => @merged.replace(layer.index, probe, id, replacement)
      (some(id), none) => @merged.remove(layer.index, probe, id, other => @entries.at(other).key)
      (none, some(id)) => @merged.insert(layer.index, probe, id)
      (none, none) => {}
    }
  }

  spec ids = @deciders[layer.index]
  spec redirected = if after is some(id) {
    ids.with_entry(probe.key, id)
  } else {
    ids.without(probe.key)
  }

  @deciders = proof_only(@deciders.with_item_at(layer.index, redirected))
}
