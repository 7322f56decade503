// A small tree that the example tests share.
import layered { Layer, LayeredMap, Options }

// The board is the root. Canada and Japan are below it, and Quebec is below Canada.
pub data Offices { map: LayeredMap<Text>, board: Layer, canada: Layer, quebec: Layer, japan: Layer }

pub fn Offices.new(allowance: Size = 0, options: Options = Options {}) -> Offices {
  var map = LayeredMap<Text>.new("board", allowance, options)
  board = map.root()
  map.set(board, "greeting", "Welcome")
  map.set(board, "phone", "100")
  canada = map.add_layer(board, "canada")
  quebec = map.add_layer(canada, "quebec")
  japan = map.add_layer(board, "japan")
  Offices { map, board, canada, quebec, japan }
}

pub fn Offices.sees(self, layer: Layer, key: Str) -> Text {
  match @map.peek(layer, key) {
    :found(value, supplier) => "{value} from {@map.name(supplier)}"
    :hidden(supplier) => "hidden by {@map.name(supplier)}"
    :missing => "missing"
  }
}

pub fn Offices.look_up(edit self, layer: Layer, times: Size) {
  for _ in 0..times { _ = @map.get(layer, "phone") }
}

pub fn Offices.merged_names(self) -> Text {
  layers = [@board, @canada, @quebec, @japan].filter(layer => @map.is_merged(layer))
  layers.map(layer => @map.name(layer)).join(" ")
}
