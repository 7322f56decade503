// A list whose items keep their positions, and whose free places are used again.
import ./hash_table { Id }

pub type Pool<T: Owned> {
  pub readonly items: List<T>,
  vacant: List<Id>,
  pub readonly taken: ProofOnly<SpecSet<Id>> = proof_only(SpecSet()),
}
  claim @is_sound()

// No place is both taken and vacant, or is listed twice.
spec fn Pool.is_sound(self) -> Bool { are_apart(@taken, @vacant, @items.size) }

spec fn are_apart(taken: SpecSet<Id>, vacant: [Id], size: Int) -> Bool {
  opaque

  (every id: Id { id < size or not taken.has(id) }) and every at, id in vacant {
    id < size and not taken.has(id) and every before in 0..at { vacant[before] != id }
  }
}

pub fn Pool.new() -> Pool<T> {
  claim result.items.size == 0 and every id: Id { not result.taken.has(id) }

  Pool { items: [], vacant: [] }
}

pub inline fn Pool.at(self, id: Id) -> edit T {
  @items.get(id) else panic("an id comes from its pool")
}

// Returns none if the id has never been used.
pub inline fn Pool.get(self, id: Id) -> read T? { @items.get(id) }

pub fn Pool.add(edit self, take item: T) -> Id {
  claim not (old @taken).has(result) and result <= old @items.size
  claim every id: Id { @taken.has(id) == (id == result or (old @taken).has(id)) }
  claim identical(
    @items,
    if result < old @items.size {
      (old @items).with_item_at(result, old item)
    } else {
      old @items + [old item]
    },
  )

  if @vacant.pop() is some(id) {
    @items[id] = item
    @taken = proof_only(@taken.with_key(id))
    return id
  }

  id = Id.of(@items.size) else panic("a layered map holds at most 2^32 entries")
  @items.push(item)
  @taken = proof_only(@taken.with_key(id))
  id
}

// The item stays until its place is used again, so the caller takes out any memory that it owns.
internal fn Pool.release(edit self, id: Id) {
  proved require @taken.has(id)
  claim identical(@items, old @items)
  claim every other: Id {
    @taken.has(other) == (other != id and (old @taken).has(other))
  }

  @vacant.push(id)
  @taken = proof_only(@taken.without(id))
}
