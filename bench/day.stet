// Times a day of a tourism board's web pages: 100 million lookups, with an edit now and then. It
// prints a checksum of the answers, so that two builds can be compared. An argument sets the number
// of pages. Build it to time it, since a development build isn't optimized.
import layered { Answer, Layer, LayeredMap }
import random

const pages_per_day = 2_500_000
const pages_per_edit = 250
const shifts_per_day = 4

const fan_outs: List<Size> = [8, 25, 3]  // Regions, countries and languages.
const board_key_count = 5000
const overrides_per_layer = 20
const hides_per_layer = 2

const shared_keys_per_page = 15
const template_count = 200
const keys_per_template = 23
const unset_keys_per_page = 2
const unset_key_count = 500

const topics: List<Text> = [
  "nav", "home", "visa", "hotels", "contact", "events", "footer", "transport", "brochure",
]

// Returns a dotted key of 12 to 48 bytes, which its number makes unique.
fn dotted_key(number: Int, edit rng: random.Rng) -> Text {
  size = rng.between(12, 48)
  ending = ".n{number}"
  var key = ""
  while key.size < size { key.add("{topics[rng.below(topics.size)]}.") }
  key.truncate(size - ending.size)
  key + ending
}

fn wording(edit rng: random.Rng) -> Text {
  topics[rng.below(topics.size)][..1].repeat(rng.between(10, 200))
}

// `mentioned` has the positions in Site.keys of the keys that the layer sets or hides.
type Office { layer: Layer, mentioned: List<u16> = [] }

// The board is the first office, and the languages are the last.
type Site { map: LayeredMap<Text>, offices: List<Office>, keys: List<Text>, rng: random.Rng }

fn Site.new() -> Site {
  var map = LayeredMap<Text>.new("board", allowance: 4_000_000)
  var offices: List<Office> = [Office { layer: map.root() }], level_start = 0
  for fan_out in fan_outs {
    level_end = offices.size
    for parent in level_start..level_end {
      for _ in 0..fan_out {
        layer = map.add_layer(offices[parent].layer, "office {offices.size}")
        offices.push(Office { layer })
      }
    }

    level_start = level_end
  }

  var site = Site { map, offices, keys: [], rng: random.new(1) }
  for _ in 0..board_key_count { site.set_new_key(0) }
  for at in 1..site.offices.size {
    for _ in 0..overrides_per_layer { site.set_new_key(at) }
    for _ in 0..hides_per_layer { site.hide_key(at) }
  }

  site
}

// The board makes up a key, and any other layer overrides one of the board's.
fn Site.set_new_key(edit self, at: Int) {
  var key = @keys.size
  if at == 0 {
    @keys.push(dotted_key(key, edit @rng))
  } else {
    key = @rng.below(@keys.size)
    while @offices[at].mentioned.has(u16(key)) { key = @rng.below(@keys.size) }
  }

  @offices[at].mentioned.push(u16(key))
  @map.set(@offices[at].layer, @keys[key], wording(edit @rng))
}

fn Site.hide_key(edit self, at: Int) {
  key = @rng.below(@keys.size)
  @offices[at].mentioned.push_unique(u16(key))
  @map.hide(@offices[at].layer, @keys[key])
}

fn Site.change_value(edit self, at: Int) {
  office = @offices[at]
  loop {
    key = @keys[office.mentioned[@rng.below(office.mentioned.size)]]
    if @map.peek(office.layer, key) is :found(_, _) {
      @map.set(office.layer, key, wording(edit @rng))
      return
    }
  }
}

fn Site.inherit_key(edit self, at: Int) {
  edit office = @offices[at]
  key = office.mentioned.swap_remove(@rng.below(office.mentioned.size))
  @map.inherit(office.layer, @keys[key])
}

fn Site.make_an_edit(edit self) {
  at = if @rng.chance(0.2) { 0 } else { @rng.between(1, @offices.size - 1) }
  match @rng.below(6) {
    0 => @set_new_key(at)
    1 => @hide_key(at)
    2 => @inherit_key(at)
    else => @change_value(at)
  }
}

// Lists each rank in proportion to 1/n, so that drawing one costs next to nothing.
fn ranks_by_traffic(office_count: Size) -> List<u16> {
  var ranks = List<u16>()
  for rank in 0..office_count { ranks.grow_by(6000 / (rank + 1), u16(rank)) }
  ranks
}

// This stands for what a page does with its answers.
type Tally { bytes: Int = 0, last_letters: Int = 0, local: Int = 0, hidden: Int = 0 }

inline fn Tally.add_value(edit self, value: Str, is_local: Bool) {
  @bytes += value.size
  @last_letters += value[value.size - 1]
  @local += Int(is_local)
}

fn page_by_get(edit map: LayeredMap<Text>, office: Layer, keys: [Str], edit tally: Tally) {
  board = map.root()
  for key in keys {
    match map.get(office, key) {
      :found(value, supplier) => tally.add_value(value, supplier != board)
      :hidden(supplier) => tally.hidden += map.name(supplier).size
      :missing => {}
    }
  }
}

fn page_by_peek(edit map: LayeredMap<Text>, office: Layer, keys: [Str], edit tally: Tally) {
  board = map.root()
  for key in keys {
    match map.peek(office, key) {
      :found(value, supplier) => tally.add_value(value, supplier != board)
      :hidden(supplier) => tally.hidden += map.name(supplier).size
      :missing => {}
    }
  }

  map.count_lookups(office, u32(keys.size))
}

fn main() {
  page_count = Env.args().first()?.to_int() else pages_per_day
  start = Clock.monotonic()

  var site = Site.new(), rng = random.new(2)
  board_keys = copy site.keys
  unset_keys = List.filled_by(unset_key_count, number => dotted_key(90_000 + number, edit rng))
  shared = List.filled_by(shared_keys_per_page, _ => board_keys[rng.below(board_keys.size)][..])
  templates = List.filled_by(template_count, _ => {
    List.filled_by(keys_per_template, _ => board_keys[rng.below(board_keys.size)][..])
  })

  language_count = fan_outs[0] * fan_outs[1] * fan_outs[2]
  var languages = site.offices.last_items(language_count).map(office => office.layer)
  ranks = ranks_by_traffic(language_count)

  var keys = List<Str>(), tally = Tally {}
  for page in 0..page_count {
    if page % page_count.ceil_div(shifts_per_day) == 0 { rng.shuffle(edit languages) }

    keys.clear()
    keys.extend(shared)
    keys.extend(templates[rng.below(templates.size)])
    for _ in 0..unset_keys_per_page { keys.push(unset_keys[rng.below(unset_keys.size)]) }

    office = languages[ranks[rng.below(ranks.size)]]
    if page % 2 == 0 {
      page_by_get(edit site.map, office, keys, edit tally)
    } else {
      page_by_peek(edit site.map, office, keys, edit tally)
    }

    if (page + 1) % pages_per_edit == 0 { site.make_an_edit() }
  }

  Console.print("checksum {tally.bytes} {tally.last_letters} {tally.local} {tally.hidden}")
  merged_count = languages.count(office => site.map.is_merged(office))
  Log.line(
    "{Clock.monotonic() - start}, with {merged_count} offices merged in {site.map.merged_bytes()} bytes"
  )
}
