// Works on the seven slots of a hash table's bucket all at once. Their tags are a u64, in which
// byte n belongs to slot n. A set of slots is a u64 too, in which the top bit of that byte is used.

pub const slots_per_bucket = 7

pub const empty_tag: u8 = 0

const all_slots: u64 = 0x0080_8080_8080_8080

pub spec fn tag_at(tags: u64, slot: Int) -> u8 {
  opaque

  if 0 <= slot < slots_per_bucket { u8.wrap(tags >> (8 * slot)) } else { empty_tag }
}

pub spec fn is_slot_set(slots: u64) -> Bool {
  opaque

  slots & ~all_slots == 0
}

pub spec fn has_slot(slots: u64, slot: Int) -> Bool {
  opaque

  claim if result { slots != 0 and 0 <= slot < slots_per_bucket }

  0 <= slot < slots_per_bucket and (slots >> (8 * slot + 7)) & 1 == 1
}

pub inline fn slots_tagged(tags: u64, tag: u8) -> u64 {
  claim is_slot_set(result)
  claim every slot in 0..slots_per_bucket { has_slot(result, slot) == (tag_at(tags, slot) == tag) }

  // The sum carries into the top bit of each byte that has one of its lower bits set.
  low_bits: u64 = 0x7f7f_7f7f_7f7f_7f7f
  differences = tags ^ (u64(tag) * 0x0101_0101_0101_0101)
  ~(((differences & low_bits) + low_bits) | differences) & all_slots
}

pub inline fn used_slots(tags: u64) -> u64 {
  claim is_slot_set(result)
  claim every slot in 0..slots_per_bucket {
    has_slot(result, slot) == (tag_at(tags, slot) != empty_tag)
  }

  slots_tagged(tags, empty_tag) ^ all_slots
}

// Removes the first slot from a set, and returns it.
internal inline fn take_first(edit slots: u64) -> Int {
  proved require is_slot_set(slots) and slots != 0
  claim is_slot_set(slots) and has_slot(old slots, result) and slots < old slots
  claim every slot in 0..slots_per_bucket {
    has_slot(slots, slot) == (has_slot(old slots, slot) and slot != result)
  }

  first = slots.trailing_zeros() / 8
  slots &= slots - 1
  first
}

// Gives an empty slot a tag.
internal inline fn with_tag(tags: u64, slot: Int, tag: u8) -> u64 {
  proved require 0 <= slot < slots_per_bucket and tag_at(tags, slot) == empty_tag
  claim every other in 0..slots_per_bucket {
    tag_at(result, other) == if other == slot { tag } else { tag_at(tags, other) }
  }

  prove u8.wrap(tags >> (8 * slot)) == empty_tag
  tags | (u64(tag) << (8 * slot))
}

internal inline fn without_tag(tags: u64, slot: Int) -> u64 {
  proved require 0 <= slot < slots_per_bucket
  claim every other in 0..slots_per_bucket {
    tag_at(result, other) == if other == slot { empty_tag } else { tag_at(tags, other) }
  }

  tags & ~(u64(0xff) << (8 * slot))
}
