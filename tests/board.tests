// The map that the examples of reorganising start from.
import layered { Answer, Layer, LayeredMap, Options }

pub data Board {
  map: LayeredMap<Text>,
  board: Layer,
  americas: Layer,
  canada: Layer,
  quebec: Layer,
  ontario: Layer,
  mexico: Layer,
  europe: Layer,
}

// The allowance has room for two small tables.
pub fn Board.new() -> Board {
  var map = LayeredMap<Text>.new("Board", 96, Options { rebalance_every: none })
  board = map.root()
  americas = map.add_layer(board, "Americas")
  canada = map.add_layer(americas, "Canada")
  quebec = map.add_layer(canada, "Quebec")
  ontario = map.add_layer(canada, "Ontario")
  mexico = map.add_layer(americas, "Mexico")
  europe = map.add_layer(board, "Europe")

  map.set(board, "greeting", "Welcome")
  map.set(board, "phone", "100")
  map.set(board, "freephone", "0800")
  map.set(americas, "phone", "200")
  map.set(canada, "greeting", "Hello")
  map.set(canada, "currency", "CAD")
  map.hide(canada, "freephone")
  map.set(quebec, "greeting", "Bienvenue")
  map.set(europe, "phone", "300")
  map.set(europe, "freephone", "00800")
  map.set(europe, "privacy", "GDPR")
  Board { map, board, americas, canada, quebec, ontario, mexico, europe }
}

pub fn Board.describe(self, answer: Answer<read Text>) -> Text {
  match answer {
    :found(value, supplier) => "{value} from {@map.name(supplier)}"
    :hidden(supplier) => "hidden by {@map.name(supplier)}"
    :missing => "missing"
  }
}

pub fn Board.sees(self, layer: Layer, key: Str) -> Text { @describe(@map.peek(layer, key)) }

pub fn Board.lists(self, layer: Layer) -> Text {
  @map.children(layer).map(child => @map.name(child)).join(", ")
}

pub fn Board.merge_quebec_and_mexico(edit self) {
  @map.count_lookups(@quebec, 1000)
  @map.count_lookups(@mexico, 10)
  @map.rebalance()
  expect @map.is_merged(@quebec) and @map.is_merged(@mexico) and @map.merged_bytes() == 96
}

// Returns all that a caller can see of the map.
pub fn Board.everything(self) -> List<Text> {
  var facts = List<Text>(), waiting: List<Layer> = [@board]
  while waiting.pop() is some(layer) {
    facts.push("{@map.name(layer)}: {@lists(layer)}; {@map.lookups(layer)} {@map.is_merged(layer)}")
    @map.each(layer, (key, answer) => facts.push("{key}: {@describe(answer)}"))
    waiting.extend(@map.children(layer))
  }

  facts
}

pub fn Board.preview(self, office: Layer, parent: Layer) -> List<Text> {
  changes = @map.preview_move(office, parent)
  changes
    .map(change => "{change.key}: {@describe(change.before)}, {@describe(change.after)}")
    .sorted()
}

pub fn Board.keys_of(self, layer: Layer) -> List<Text> {
  var keys = List<Text>()
  @map.each(layer, (key, _) => keys.push(key))
  keys.sorted()
}
