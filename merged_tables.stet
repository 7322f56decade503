// The memory of the merged tables. Only this module can make one, so its claims cover them all.
import ./hash_table { HashTable, Id, too_many_collisions }
import ./entries { Probe }
import ./key_hash { Hasher }
import ./key_filter { KeyFilter }
import ./keys { KeyId }

// A filter can't forget one key, so `removals` counts those that it still lets through.
pub type Table {
  filter: KeyFilter,
  pub readonly ids: HashTable,
  removals: Size = 0,
  // The key of each of its ids.
  pub readonly keys: ProofOnly<SpecMap<Id, KeyId>> = proof_only(SpecMap()),
}
  claim (@filter.bytes() > 0) == (@ids.bytes() > 0)
  // The filter never turns away a key that the table has.
  claim @is_sound()

spec fn Table.is_sound(self) -> Bool {
  opaque

  every id: Id {
    @keys.has(id) == (@ids.stored_hash(id) is not none)
      and if @keys.get(id) is some(key) { not @filter.rules_out(key) }
  }
}

// Whether it has just these ids, each under its key's hash.
pub spec fn Table.holds(self, ids: SpecMap<KeyId, Id>, hasher: Hasher) -> Bool {
  opaque

  (every key: KeyId {
    if ids.get(key) is some(id) {
      @keys.get(id) == key and @ids.stored_hash(id) == hasher.scatter_of(key)
    }
  })
    and every id: Id {
      if @keys.get(id) is some(key) { ids.get(key) == id }
    }
}

// Whether it's `before`, less an id that has gone, and plus one that's added for the probe's key.
pub spec fn Table.differs_by(self, before: Table, gone: Id?, added: Id?, probe: Probe) -> Bool {
  @bytes() == before.bytes()
    and @ids.bytes() == before.ids.bytes()
    and @ids.size == before.ids.size + Int(added is not none) - Int(gone is not none)
    and every id: Id {
      if id == added {
        @keys.get(id) == probe.key and @ids.stored_hash(id) == probe.hash
      } else if id == gone {
        not @keys.has(id)
      } else {
        @keys.get(id) == before.keys.get(id) and @ids.stored_hash(id) == before.ids.stored_hash(id)
      }
    }
}

fn Table.new(count: Size) -> Table {
  claim result.bytes() == bytes_for(count) and result.is_new(count)

  Table { filter: KeyFilter.new(count), ids: HashTable.new(count) }
}

pub spec fn Table.is_new(self, count: Size) -> Bool {
  @ids.bytes() == hash_table.bytes_for(count)
    and @ids.size == 0
    and every id: Id { not @keys.has(id) }
}

pub fn Table.bytes(self) -> Int { @filter.bytes() + @ids.bytes() }

// Returns the memory that a table for `count` keys takes.
pub fn bytes_for(count: Size) -> Int { key_filter.bytes_for(count) + hash_table.bytes_for(count) }

// There's a table for each layer, by its position. It takes no memory unless the layer is merged.
pub type MergedTables {
  pub readonly tables: List<Table>,
  pub readonly used: Int,
  pub readonly allowance: Size,
}
  claim @used == @tables.sum(merged => merged.bytes())
  claim @used <= @allowance
  claim every pub method except [set_allowance] { @allowance == old @allowance }

// Whether all the other layers' tables are as they were.
pub spec fn MergedTables.differs_only_at(self, before: MergedTables, layer: Int) -> Bool {
  0 <= layer < @tables.size
    and @tables.size == before.tables.size
    and every at in 0..@tables.size { at == layer or identical(@tables[at], before.tables[at]) }
}

pub fn MergedTables.new(allowance: Size) -> MergedTables {
  claim result.allowance == allowance and result.used == 0 and result.tables.size == 0

  MergedTables { tables: [], used: 0, allowance }
}

pub fn MergedTables.add_layer(edit self) {
  claim @tables.size == old @tables.size + 1 and @tables[old @tables.size].bytes() == 0
  claim every at in 0..old @tables.size { identical(@tables[at], (old @tables)[at]) }

  @tables.push(Table.new(0))
}

inline fn MergedTables.table(self, layer: u32) -> read Table {
  @tables.get(layer) else panic("the layer belongs to another map")
}

pub inline fn MergedTables.of(self, layer: u32) -> read HashTable { @table(layer).ids }

pub inline fn MergedTables.filter_of(self, layer: u32) -> read KeyFilter {
  claim layer < @tables.size
  claim every key: KeyId {
    if result.rules_out(key) {
      @tables[layer].bytes() > 0 and every id: Id { @tables[layer].keys.get(id) != key }
    }
  }

  @table(layer).filter
}

pub inline fn MergedTables.bytes_of(self, layer: u32) -> Int { @table(layer).bytes() }

pub inline fn MergedTables.has(self, layer: u32) -> Bool { @bytes_of(layer) > 0 }

// Gives a layer an empty table for `count` ids, unless that would exceed the allowance. The test
// comes before the allocation, so the allowance isn't exceeded even for a moment.
pub fn MergedTables.open(edit self, layer: u32, count: Size) -> Bool {
  require not @has(layer), count > 0
  claim result == (old @used + bytes_for(count) <= @allowance)
  claim result == @has(layer) and @differs_only_at(old self, layer)
  claim if result {
    @tables[layer].is_new(count)
      and @tables[layer].bytes() == bytes_for(count)
      and @used == old @used + bytes_for(count)
  }

  if bytes_for(count) > @allowance - @used { return false }
  @tables[layer] = Table.new(count)
  @used += bytes_for(count)
  true
}

pub fn MergedTables.close(edit self, layer: u32) {
  claim not @has(layer) and @differs_only_at(old self, layer)
  claim @used == old @used - (old self).bytes_of(layer)

  @used -= @bytes_of(layer)
  @tables[layer] = Table.new(0)
}

// Adds a key that the layer's table doesn't have. A table that has no room for it is closed, since
// it could no longer give every answer.
internal inline fn MergedTables.insert(edit self, layer: u32, probe: Probe, id: Id) {
  proved require layer < @tables.size and not @tables[layer].keys.has(id)
  claim never panics except [too_many_collisions]
  claim @differs_only_at(old self, layer)
  claim if (old @tables)[layer].ids.is_full() {
    not @has(layer)
  } else {
    @tables[layer].differs_by((old @tables)[layer], none, id, probe) and @used == old @used
  }

  edit merged = @tables[layer]
  if merged.ids.is_full() { return @close(layer) }

  merged.ids.insert(probe.hash, id)
  merged.filter.add(probe.key)
  merged.keys = proof_only(merged.keys.with_entry(id, probe.key))
}

pub spec fn MergedTables.has_entry(self, layer: Int, probe: Probe, id: Id) -> Bool {
  @tables.get(layer) is some(merged)
    and merged.keys.get(id) == probe.key
    and merged.ids.stored_hash(id) == probe.hash
}

internal fn MergedTables.replace(edit self, layer: u32, probe: Probe, id: Id, replacement: Id) {
  proved require @has_entry(layer, probe, id) and not @tables[layer].keys.has(replacement)
  claim @differs_only_at(old self, layer)
  claim @tables[layer].differs_by((old @tables)[layer], id, replacement, probe)

  edit merged = @tables[layer]
  merged.ids.replace(probe.hash, id, replacement)
  merged.keys = proof_only(merged.keys.without(id).with_entry(replacement, probe.key))
}

// The filter is made afresh once a quarter of the table's room has been removed from it.
internal fn MergedTables.remove(
  edit self,
  layer: u32,
  probe: Probe,
  id: Id,
  key_of: pure fn(Id) -> KeyId,
) {
  proved require @has_entry(layer, probe, id)
  proved require every other: Id {
    if other != id and @tables[layer].keys.get(other) is some(key) { key_of(other) == key }
  }

  claim @differs_only_at(old self, layer)
  claim @tables[layer].differs_by((old @tables)[layer], id, none, probe)

  edit merged = @tables[layer]
  merged.ids.remove(probe.hash, id)
  merged.keys = proof_only(merged.keys.without(id))
  merged.removals += 1
  if bytes_for(4 * merged.removals) < merged.bytes() { return }

  refill(edit merged.filter, merged.ids, key_of, merged.keys)
  merged.removals = 0
}

fn refill(
  edit filter: KeyFilter,
  ids: HashTable,
  key_of: pure fn(Id) -> KeyId,
  keys: ProofOnly<SpecMap<Id, KeyId>>,
) {
  proved require every id: Id {
    if keys.get(id) is some(key) { ids.stored_hash(id) is not none and key_of(id) == key }
  }

  claim filter.bytes() == (old filter).bytes()
  claim every id: Id {
    if keys.get(id) is some(key) { not filter.rules_out(key) }
  }

  filter.clear()
  for id in ids.ids() {
    invariant every other: Id {
      if keys.get(other) is some(key) { _rest.is_to_come(other) or not filter.rules_out(key) }
    }

    filter.add(key_of(id))
  }
}

// The caller has to close enough tables first.
pub fn MergedTables.set_allowance(edit self, allowance: Size) {
  require @used <= allowance
  claim @allowance == allowance and identical(@tables, old @tables) and @used == old @used

  @allowance = allowance
}
