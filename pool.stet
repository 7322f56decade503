// A list whose items keep their positions, and whose free places are used again.
import ./hash_table { Id }

pub type Pool<T: Owned> { items: List<T>, vacant: List<Id> }

pub fn Pool.new() -> Pool<T> { Pool { items: [], vacant: [] } }

pub inline fn Pool.at(self, id: Id) -> edit T {
  @items.get(id) else panic("an id comes from its pool")
}

// Returns none if the id has never been used.
pub inline fn Pool.get(self, id: Id) -> read T? { @items.get(id) }

pub fn Pool.add(edit self, take item: T) -> Id {
  if @vacant.pop() is some(id) {
    @items[id] = item
    return id
  }

  id = Id.of(@items.size) else panic("a layered map holds at most 2^32 entries")
  @items.push(item)
  id
}

// The item stays until its place is used again, so the caller takes out any memory that it owns.
pub fn Pool.release(edit self, id: Id) { @vacant.push(id) }
