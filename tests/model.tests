// A plain model of the map. It follows the words of SPEC.md and NOTES.md, and calls nothing of the
// package's. A layer is a position in `layers`.
import layered { Refusal }

pub type Mention<V: Owned + Copy + Equal> = value(V) | hidden

pub data ModelLayer<V: Owned + Copy + Equal> {
  is_open: Bool = true,
  is_pinned: Bool = false,
  parent: Int?,
  children: List<Int> = [],
  mentions: Map<Text, Mention<V>> = Map(),
  lookups: Int = 0,
}

pub data Model<V: Owned + Copy + Equal> { layers: List<ModelLayer<V>> }

pub fn Model.nearest(self, layer: Int, key: Str) -> (Mention<V>, Int)? {
  if @layers[layer].mentions.get(key) is some(mention) { return (mention, layer) }
  @nearest(try @layers[layer].parent, key)
}

pub fn Model.is_within(self, layer: Int, top: Int) -> Bool {
  layer == top or @layers[layer].parent is some(parent) and @is_within(parent, top)
}

pub fn Model.open_layers(self) -> List<Int> {
  List.filled_by(@layers.size, at => at).filter(at => @layers[at].is_open)
}

pub fn Model.refusal_to_close(self, office: Int) -> Refusal? {
  if not @layers[office].is_open { :closed } else if office == 0 { :root } else { none }
}

pub fn Model.refusal_to_move(self, office: Int, parent: Int) -> Refusal? {
  if not @layers[office].is_open or not @layers[parent].is_open { return :closed }
  if office == 0 { :root } else if @is_within(parent, office) { :cycle } else { none }
}

pub fn Model.move(edit self, office: Int, parent: Int) {
  if @layers[office].parent == parent { return }
  for edit layer in @layers { layer.children.retain(child => child != office) }
  @layers[office].parent = parent
  @layers[parent].children.push(office)
}

pub fn Model.hand_down(edit self, office: Int) {
  ModelLayer { children, mentions, .. } = copy @layers[office]
  for child in children {
    for key, mention in mentions {
      if not @layers[child].mentions.has(key) { @layers[child].mentions[key] = mention }
    }
  }
}

pub fn Model.close(edit self, office: Int) {
  parent = @layers[office].parent else panic("the root can't be closed")
  for child in copy @layers[office].children { @move(child, parent) }
  @layers[parent].children.retain(child => child != office)
  @layers[office] = ModelLayer { is_open: false, parent: none }
}

pub fn value_of<V: Owned + Copy + Equal>(mention: Mention<V>?) -> V? {
  if mention is some(:value(value)) { value } else { none }
}
