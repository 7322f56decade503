// The memory of the merged tables. Only this module can make one, so its claims cover them all.
import ./hash_table { HashTable, Id }
import ./entries { Probe }
import ./key_filter { KeyFilter }
import ./keys { KeyId }

// A filter can't forget one key, so `removals` counts those that it still lets through.
type Table { filter: KeyFilter, ids: HashTable, removals: Size = 0 }

fn Table.new(count: Size) -> Table {
  claim result.bytes() == bytes_for(count)

  Table { filter: KeyFilter.new(count), ids: HashTable.new(count) }
}

fn Table.bytes(self) -> Int { @filter.bytes() + @ids.bytes() }

// Returns the memory that a table for `count` keys takes.
pub fn bytes_for(count: Size) -> Int { key_filter.bytes_for(count) + hash_table.bytes_for(count) }

// There's a table for each layer, by its position. It takes no memory unless the layer is merged.
pub type MergedTables { tables: List<Table>, pub readonly used: Int, pub readonly allowance: Size }
  claim @used == @tables.sum(merged => merged.bytes())
  claim @used <= @allowance

pub fn MergedTables.new(allowance: Size) -> MergedTables {
  claim result.allowance == allowance and result.used == 0

  MergedTables { tables: [], used: 0, allowance }
}

pub fn MergedTables.add_layer(edit self) { @tables.push(Table.new(0)) }

inline fn MergedTables.table(self, layer: u32) -> read Table {
  @tables.get(layer) else panic("the layer belongs to another map")
}

pub inline fn MergedTables.of(self, layer: u32) -> read HashTable { @table(layer).ids }

pub inline fn MergedTables.filter_of(self, layer: u32) -> read KeyFilter { @table(layer).filter }

pub inline fn MergedTables.bytes_of(self, layer: u32) -> Int { @table(layer).bytes() }

pub inline fn MergedTables.has(self, layer: u32) -> Bool { @bytes_of(layer) > 0 }

// Gives a layer an empty table for `count` ids, unless that would exceed the allowance. The test
// comes before the allocation, so the allowance isn't exceeded even for a moment.
pub fn MergedTables.open(edit self, layer: u32, count: Size) -> Bool {
  require not @has(layer), count > 0
  claim result == (old @used + bytes_for(count) <= @allowance)
  claim result == @has(layer)

  if bytes_for(count) > @allowance - @used { return false }
  @tables[layer] = Table.new(count)
  @used += bytes_for(count)
  true
}

pub fn MergedTables.close(edit self, layer: u32) {
  claim not @has(layer)

  @used -= @bytes_of(layer)
  @tables[layer] = Table.new(0)
}

// Adds a key that the layer's table doesn't have. A table that has no room for it is closed, since
// it could no longer give every answer.
pub fn MergedTables.insert(edit self, layer: u32, probe: Probe, id: Id) {
  if @tables[layer].ids.is_full() { return @close(layer) }

  @tables[layer].ids.insert(probe.hash, id)
  @tables[layer].filter.add(probe.key)
}

pub fn MergedTables.replace(edit self, layer: u32, probe: Probe, id: Id, replacement: Id) {
  @tables[layer].ids.replace(probe.hash, id, replacement)
}

// The filter is made afresh once a quarter of the table's room has been removed from it.
pub fn MergedTables.remove(edit self, layer: u32, probe: Probe, id: Id, key_of: fn(Id) -> KeyId) {
  edit merged = @tables[layer]
  merged.ids.remove(probe.hash, id)
  merged.removals += 1
  if bytes_for(4 * merged.removals) < merged.bytes() { return }

  merged.filter.clear()
  for other in merged.ids.ids() { merged.filter.add(key_of(other)) }
  merged.removals = 0
}

// The caller has to close enough tables first.
pub fn MergedTables.set_allowance(edit self, allowance: Size) {
  require @used <= allowance
  claim @allowance == allowance

  @allowance = allowance
}

// Shares an allowance among tables of these sizes, which are listed with the busiest first. Returns
// the bytes that each is granted, which are all that it needs or none.
pub fn share(sizes: [Size], allowance: Size) -> List<Size> {
  claim result.size == sizes.size and result.sum() <= allowance

  // Only busier tables can keep one out.
  claim every at, size in sizes {
    result[at] == if result[..at].sum() + size <= allowance { size } else { 0 }
  }

  var grants = List<Size>(), left = allowance
  for size in sizes {
    invariant left >= 0 and left == allowance - grants.sum()

    grant = if size <= left { size } else { 0 }
    grants.push(grant)
    left -= grant
  }

  grants
}
