// Pins offices, so that they rank above the rest when the allowance is shared out.
part of layered

// Puts an office ahead of all those that aren't pinned, and shares the allowance out again at once.
// If its table doesn't fit beside those of the other pinned offices, it's pinned but not merged.
// Pinning the root does nothing.
pub inline fn LayeredMap.pin(edit self, office: Layer) {
  claim @has_open(office) and @keeps_counts_of_open(old self)
  claim every layer: Layer {
    @has_pin(layer) == if layer == office { office != @root() } else { (old self).has_pin(layer) }
  }

  claim if office == @root() {
    identical(self, old self)
  } else {
    @leaves_no_room_unspent(old self) and @serves_pins_first()
  }

  @layers.check_open(office)
  if office == root_layer { return }

  @layers.demand(office).is_pinned = true
  @layers.share_out()
}

// Lets an office compete by its recent lookups again. It keeps any table until the room is wanted.
pub fn LayeredMap.unpin(edit self, office: Layer) {
  claim @has_open(office) and @keeps_counts_of_open(old self)
  claim every layer: Layer {
    @has_pin(layer) == (layer != office and (old self).has_pin(layer))
  }

  claim identical(@layers.merged, old @layers.merged)

  @layers.check_open(office)
  @layers.demand(office).is_pinned = false
}

pub fn LayeredMap.is_pinned(self, layer: Layer) -> Bool {
  claim @has_open(layer) and result == @has_pin(layer)

  @layers.check_open(layer)
  @layers.demand(layer).is_pinned
}
