// What a HashTable keeps true, so that a search finds every id that it holds.
part of hash_table

// Where an id is stored, and the bucket at which a search for it starts.
type Place { hash: u64, home: Int, bucket: Int, slot: Int }

spec fn HashTable.is_sound(self) -> Bool {
  opaque

  @size == @places.size()
    and ids_are_in_place(@buckets, @places)
    and slots_are_accounted_for(@buckets, @places)
    and every at, bucket in @buckets { bucket.overflow >= passing(@places, at) }
}

spec fn ids_are_in_place(buckets: [Bucket], places: SpecMap<Id, Place>) -> Bool {
  every id: Id {
    if places.get(id) is some(place) {
      place.home == home_of(place.hash, buckets.size)
        and 0 <= place.home < buckets.size
        and 0 <= place.bucket < buckets.size
        and 0 <= place.slot < slots_per_bucket
        and buckets[place.bucket].ids[place.slot] == id
        and tag_at(buckets[place.bucket].tags, place.slot) == tag_of(place.hash)
    }
  }
}

spec fn slots_are_accounted_for(buckets: [Bucket], places: SpecMap<Id, Place>) -> Bool {
  every at in 0..buckets.size {
    every slot in 0..slots_per_bucket {
      if tag_at(buckets[at].tags, slot) != empty_tag {
        places.get(buckets[at].ids[slot]) is some(place)
          and place.bucket == at
          and place.slot == slot
      }
    }
  }
}

spec fn differs_in_overflows(now: [Bucket], before: [Bucket]) -> Bool {
  now.size == before.size and every at in 0..now.size {
    now[at].tags == before[at].tags and now[at].ids == before[at].ids
  }
}

spec fn Ids.is_sound(self) -> Bool {
  @unvisited == 0
    or (0 < @next_bucket <= @table.buckets.size
      and is_slot_set(@unvisited)
      and every slot in 0..slots_per_bucket {
        if has_slot(@unvisited, slot) {
          tag_at(@table.buckets[@next_bucket - 1].tags, slot) != empty_tag
        }
      })
}

spec fn home_of(hash: u64, bucket_count: Int) -> Int {
  opaque

  claim if bucket_count > 0 { 0 <= result < bucket_count }

  Int(hash) * bucket_count / (1 << 64)
}

// Whether going from `home` to `end`, round the table if need be, leaves the bucket `at` behind.
spec fn passes(home: Int, end: Int, at: Int) -> Bool {
  if home <= end { home <= at < end } else { home <= at or at < end }
}

// How many ids are stored beyond this bucket, though a search for them comes to it first.
spec fn passing(places: SpecMap<Id, Place>, at: Int) -> Int {
  opaque

  claim result >= 0

  places.entry_list().count(entry => passes(entry.value.home, entry.value.bucket, at))
}

proof fn passing_with(places: SpecMap<Id, Place>, id: Id, place: Place) {
  require not places.has(id)
  claim every at: Int {
    passing(places.with_entry(id, place), at)
      == passing(places, at) + Int(passes(place.home, place.bucket, at))
  }
}

proof fn passing_without(places: SpecMap<Id, Place>, id: Id) {
  require places.has(id)
  claim every at: Int {
    passing(places.without(id), at)
      == passing(places, at) - Int(passes(places[id].home, places[id].bucket, at))
  }
}

proof fn none_passing(places: SpecMap<Id, Place>, at: Int) {
  claim every id: Id {
    if places.get(id) is some(place) and passes(place.home, place.bucket, at) {
      passing(places, at) > 0
    }
  }
}
