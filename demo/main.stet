// A tourism board shares its wording and contact details with its offices abroad.
import layered { Layer, LayeredMap }

fn show(edit settings: LayeredMap<Text>, office: Layer, key: Str) {
  outcome = match settings.get(office, key) {
    :found(value, supplier) => "{value} (from {settings.name(supplier)})"
    :hidden(supplier) => "hidden by {settings.name(supplier)}"
    :missing => "not set"
  }

  Console.print("  {settings.name(office)} {key}: {outcome}")
}

fn show_merged(settings: LayeredMap<Text>, offices: [Layer]) {
  names = offices.filter(office => settings.is_merged(office)).map(office => settings.name(office))
  Console.print(
    "  merged: {names.join(", ")} ({settings.merged_bytes()} of {settings.allowance()} bytes)"
  )
}

// This borrows each value, and counts the lookups together.
fn render_page(edit settings: LayeredMap<Text>, office: Layer) -> Text {
  keys = ["greeting", "phone", "freephone"]
  page = keys.filter_map(key => settings.peek(office, key).value()).join(" | ")
  settings.count_lookups(office, u32(keys.size))
  page
}

fn main() {
  // This allowance is tiny, so that there's room for only one merged table.
  var settings = LayeredMap<Text>.new("Board", allowance: 64)
  board = settings.root()
  canada = settings.add_layer(board, "Canada")
  quebec = settings.add_layer(canada, "Quebec")
  japan = settings.add_layer(board, "Japan")

  settings.set(board, "greeting", "Welcome")
  settings.set(board, "phone", "+64 4 555 0100")
  settings.set(board, "freephone", "0800 555 010")
  settings.set(canada, "phone", "+1 416 555 0142")
  settings.hide(canada, "freephone")
  settings.set(quebec, "greeting", "Bienvenue")
  settings.set(japan, "greeting", "ようこそ")

  Console.print("The nearest layer decides.")
  for key in ["greeting", "phone", "freephone", "fax"] { show(edit settings, quebec, key) }

  Console.print("The busiest office gets a merged table.")
  for busiest in [japan, quebec] {
    var page = ""
    for _ in 0..10_000 { page = render_page(edit settings, busiest) }
    Console.print("  10,000 pages for {settings.name(busiest)}: {page}")
    show_merged(settings, [canada, quebec, japan])
  }

  Console.print("A change reaches every office that inherits it, merged or not.")
  settings.set(board, "freephone", "0800 555 020")
  for office in [japan, quebec] { show(edit settings, office, "freephone") }

  Console.print("Canada stops hiding it.")
  settings.inherit(canada, "freephone")
  show(edit settings, quebec, "freephone")
}
