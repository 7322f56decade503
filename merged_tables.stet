// The memory of the merged tables. Only this module can make one, so its claims cover them all.
import ./hash_table { HashTable, Id, bytes_for }

// There's a table for each layer, by its position. It has no buckets unless the layer is merged.
pub type MergedTables {
  tables: List<HashTable>,
  pub readonly used: Int,
  pub readonly allowance: Size,
}
  claim @used == @tables.sum(ids => ids.bytes())
  claim @used <= @allowance

pub fn MergedTables.new(allowance: Size) -> MergedTables {
  claim result.allowance == allowance and result.used == 0

  MergedTables { tables: [], used: 0, allowance }
}

pub fn MergedTables.add_layer(edit self) { @tables.push(HashTable.new(0)) }

pub inline fn MergedTables.of(self, layer: u32) -> read HashTable { @tables[layer] }

pub inline fn MergedTables.has(self, layer: u32) -> Bool { @tables[layer].bytes() > 0 }

// Gives a layer an empty table for `count` ids, unless that would exceed the allowance. The test
// comes before the allocation, so the allowance isn't exceeded even for a moment.
pub fn MergedTables.open(edit self, layer: u32, count: Size) -> Bool {
  require not @has(layer), count > 0
  claim result == (old @used + bytes_for(count) <= @allowance)
  claim result == @has(layer)

  if bytes_for(count) > @allowance - @used { return false }
  @tables[layer] = HashTable.new(count)
  @used += bytes_for(count)
  true
}

pub fn MergedTables.close(edit self, layer: u32) {
  claim not @has(layer)

  @used -= @tables[layer].bytes()
  @tables[layer] = HashTable.new(0)
}

// Changes the entry that a layer's table has for one key, if the layer has a table. A table that
// has no room for a new key is closed, since it could no longer give every answer.
pub fn MergedTables.redirect(edit self, layer: u32, hash: u64, before: Id?, after: Id?) {
  if not @has(layer) { return }

  match (before, after) {
    (some(id), some(replacement)) => @tables[layer].replace(hash, id, replacement)
    (some(id), none) => @tables[layer].remove(hash, id)
    (none, some(id)) => if @tables[layer].is_full() {
      @close(layer)
    } else {
      @tables[layer].insert(hash, id)
    }
    (none, none) => {}
  }
}

// The caller has to close enough tables first.
pub fn MergedTables.set_allowance(edit self, allowance: Size) {
  require @used <= allowance
  claim @allowance == allowance

  @allowance = allowance
}

// Shares an allowance among tables of these sizes, which are listed with the busiest first. Returns
// the bytes that each is granted, which are all that it needs or none.
pub fn share(sizes: [Size], allowance: Size) -> List<Size> {
  claim result.size == sizes.size and result.sum() <= allowance

  // Only busier tables can keep one out.
  claim every at, size in sizes {
    result[at] == if result[..at].sum() + size <= allowance { size } else { 0 }
  }

  var grants = List<Size>(), left = allowance
  for size in sizes {
    invariant left >= 0 and left == allowance - grants.sum()

    grant = if size <= left { size } else { 0 }
    grants.push(grant)
    left -= grant
  }

  grants
}
