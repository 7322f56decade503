# layered

A tree of small hash tables, in which a layer's own entries override or hide those that it inherits.
