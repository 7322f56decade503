// Two maps that differ only in their seeds list their keys in the same order.
import layered { LayeredMap, Options }
import ./trial { Action, Reorganisation, Trial, as_number }

fn listings(trial: Trial<Int>) -> List<List<Text>> {
  trial.model.open_layers().map(at => {
    var keys = List<Text>()
    trial.map.each(trial.handles[at], (key, _) => keys.push(key))
    keys
  })
}

fn previews(trial: Trial<Int>) -> List<Text> {
  var keys = List<Text>()
  for at, office in trial.handles {
    for to, parent in trial.handles {
      if trial.model.refusal_to_move(at, to) is not none { continue }
      for change in trial.map.preview_move(office, parent) { keys.push(change.key) }
    }
  }

  keys
}

// A caller who could see the order of the hashes could pick keys that crowd a table, even by
// accident.
test "the order of a listing tells nothing of the hashes" (seed: u32, hash_seed: u64) {
  var first = Trial.new(seed, 30, as_number), second = Trial.new(seed, 30, as_number)
  second.map = LayeredMap.new("root", 1000, Options { rebalance_every: 0, seed: hash_seed })
  for _ in 0..30 {
    for action in Action.all {
      first.act(action)
      second.act(action)
    }

    expect listings(first) == listings(second)
  }
}

test "nor does the order of a preview, or of a listing after a reorganisation" (
  seed: u32,
  hash_seed: u64,
) {
  var first = Trial.new(seed, 30, as_number), second = Trial.new(seed, 30, as_number)
  second.map = LayeredMap.new("root", 1000, Options { rebalance_every: 0, seed: hash_seed })
  for round in 0..12 {
    for action in [Action.add_layer, :add_layer, :set, :set, :set, :set, :hide, :hide] {
      first.act(action)
      second.act(action)
    }

    expect previews(first) == previews(second) and listings(first) == listings(second)
    first.reorganise(Reorganisation.all[round % Reorganisation.all.size])
    second.reorganise(Reorganisation.all[round % Reorganisation.all.size])
  }
}
