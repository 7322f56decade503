// Every layer's entries, in one list. The tables hold only ids, so a key and its value are stored
// once, however many tables lead to them.
import ./hash_table { HashTable, Id }

// An entry with no value hides its key. `layer` is the position of the layer that it belongs to.
pub data Entry<V: Owned> { key: Text, hash: u64, layer: u32, value: V? }

pub type Entries<V: Owned> { list: List<Entry<V>>, vacant: List<Id> }

pub fn Entries.new() -> Entries<V> { Entries { list: [], vacant: [] } }

pub inline fn Entries.at(self, id: Id) -> edit Entry<V> { @list[id] }

pub fn Entries.add(edit self, take entry: Entry<V>) -> Id {
  if @vacant.pop() is some(id) {
    @list[id] = entry
    return id
  }

  id = Id.of(@list.size) else panic("a layered map holds at most 2^32 entries")
  @list.push(entry)
  id
}

// Frees an entry that no table holds any more, and returns its value.
pub fn Entries.remove(edit self, id: Id) -> V? {
  @vacant.push(id)
  @list[id].key = ""
  @list[id].value.take()
}

// Returns the entry that a table has for a key.
pub inline fn Entries.find_in(self, ids: HashTable, hash: u64, key: Str) -> Id? {
  ids.find(hash, id => @list[id].key == key)
}

// Returns a table with the same entries as `ids`, and room for as many again.
pub fn Entries.resized(self, ids: HashTable) -> HashTable {
  var result = HashTable.new(2 * ids.size + 1)
  ids.each(id => result.insert(@list[id].hash, id))
  result
}
