// The fixture that the example tests share: a map whose layers they can call by name.
import layered { Answer, Layer, LayeredMap, Options }

// This is the size of a merged table for up to four differences from the root.
pub const one_table = 48

// `layers` has each layer under the name that it was added with, even once it's renamed or closed.
pub type Offices { pub map: LayeredMap<Text>, layers: Map<Text, Layer> }

// Makes a map with just its root, the Board.
pub fn Offices.new(allowance: Size, options: Options = Options {}) -> Offices {
  map = LayeredMap<Text>.new("Board", allowance, options)
  Offices { layers: Map.of_pairs([("Board", map.root())]), map }
}

// Most examples start here. Canada and Japan are below the Board, and Quebec is below Canada.
pub fn Offices.sample(allowance: Size = 0, options: Options = Options {}) -> Offices {
  var t = Offices.new(allowance, options)
  t.map.set(t.at("Board"), "greeting", "Welcome")
  t.map.set(t.at("Board"), "phone", "100")
  t.add("Canada")
  t.add("Quebec", under: "Canada")
  t.add("Japan")
  t
}

pub fn Offices.add(edit self, name: Str, under: Str = "Board") {
  @layers[name] = @map.add_layer(@at(under), name)
}

pub fn Offices.at(self, name: Str) -> Layer { @layers[name] }

pub fn Offices.describe(self, answer: Answer<read Text>) -> Text {
  match answer {
    :found(value, supplier) => "{value} from {@map.name(supplier)}"
    :hidden(supplier) => "hidden by {@map.name(supplier)}"
    :missing => "missing"
  }
}

pub fn Offices.sees(self, name: Str, key: Str) -> Text {
  require @map.is_open(@at(name))

  @describe(@map.peek(@at(name), key))
}

// Makes counted lookups, one at a time.
pub fn Offices.look_up(edit self, name: Str, times: Size) {
  layer = @at(name)
  for _ in 0..times { _ = @map.get(layer, "phone") }
}

// Lists the merged layers in the order in which they were added.
pub fn Offices.merged_names(self) -> Text {
  merged = @layers.values().filter(layer => @map.is_open(layer) and @map.is_merged(layer))
  merged.map(layer => @map.name(layer)).join(" ")
}

// Lists a layer's children.
pub fn Offices.lists(self, name: Str) -> Text { @child_names(@at(name)) }

fn Offices.child_names(self, layer: Layer) -> Text {
  @map.children(layer).map(child => @map.name(child)).join(", ")
}

pub fn Offices.keys_of(self, name: Str) -> List<Text> {
  var keys = List<Text>()
  @map.each(@at(name), (key, _) => keys.push(key))
  keys.sorted()
}

pub fn Offices.preview(self, office: Str, parent: Str) -> List<Text> {
  changes = @map.preview_move(@at(office), @at(parent))
  changes
    .map(change => "{change.key}: {@describe(change.before)}, {@describe(change.after)}")
    .sorted()
}

// Returns all that a caller can see of the map.
pub fn Offices.everything(self) -> List<Text> {
  var facts = List<Text>(), to_visit: List<Layer> = [@map.root()]
  while to_visit.pop() is some(layer) {
    facts.push("{@map.name(layer)}: {@child_names(layer)}")
    facts.push("{@map.lookups(layer)} {@map.is_merged(layer)}")
    @map.each(layer, (key, answer) => facts.push("{key}: {@describe(answer)}"))
    to_visit.extend(@map.children(layer))
  }

  facts
}
