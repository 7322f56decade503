// Saves a rebalance from reading a long chain again for each table that it builds.
part of layered

// The differences of some layers, by position. A walk up a chain can end at any of these. They're
// kept only while tables are being built, so no change can make them stale.
type Shortcuts = Map<u32, Map<KeyId, Id>>

// A shortcut has to save reading this many times its own size. So a table is built in a time that's
// in proportion to its size, and the shortcuts take far less memory than the chains do.
const min_shortcut_saving = 16

// Adds shortcuts along the part of a layer's chain that has none yet.
fn Layers.add_shortcuts(self, layer: Layer, edit shortcuts: Shortcuts) {
  proved require @is_sound() and layer.index < @nodes.size
  proved require are_shortcuts(shortcuts, @deciders)
  claim never panics
  claim are_shortcuts(shortcuts, @deciders)

  var stops = List<Layer>(), source = layer, work = 0
  while not shortcuts.has(source.index) {
    invariant source.index < @nodes.size and every stop in stops { stop.index < @nodes.size }

    if work > min_shortcut_saving * @demand(source).table_size() {
      stops.push(source)
      work = 0
    }

    work += @node(source).work()
    source = @node(source).parent else break
  }

  // They're made from the top down, so that each can use the one above it.
  for stop in reverse stops {
    invariant are_shortcuts(shortcuts, @deciders)

    shortcuts[stop.index] = @differences(stop, shortcuts)
  }
}
