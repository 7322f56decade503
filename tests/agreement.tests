// The map agrees with the model, whatever is done to them.
import ./trial { Action, Reorganisation, Trial, as_number, as_optional, as_wording }

fn compare_after_every_action<V: Owned + Copy + Equal>(take trial: Trial<V>, actions: [Action]) {
  // A list of actions is seldom long enough to build a tree and merge some of it first.
  for action in [Action.add_layer, :set, :get] {
    for _ in 0..5 { trial.act(action) }
  }

  trial.act(:rebalance)
  for action in actions {
    trial.act(action)
    trial.compare()
  }
}

test "it agrees with the model after every action" (seed: u32, actions: List<Action>) {
  compare_after_every_action(Trial.new(seed, 3, as_number), actions)
}

test "it agrees with the model after every action, with text" (seed: u32, actions: List<Action>) {
  compare_after_every_action(Trial.new(seed, 3, as_wording), actions)
}

fn compare_while_growing_and_emptying<V: Owned + Copy + Equal>(take trial: Trial<V>) {
  for step in 0..900 {
    action = Action.all[trial.rng.below(Action.all.size)]
    is_emptying = step >= 450 and (action is :set | :hide)
    trial.act(if is_emptying { :inherit } else { action })
    if step % 30 == 0 { trial.compare() }
  }

  trial.compare()
}

test "it agrees with the model while tables grow and then empty" (seed: u32) {
  compare_while_growing_and_emptying(Trial.new(seed, 30, as_number))
}

test "it agrees with the model while tables grow and then empty, with text" (seed: u32) {
  compare_while_growing_and_emptying(Trial.new(seed, 30, as_wording))
}

test "it agrees with the model while tables grow and then empty, with optionals" (seed: u32) {
  compare_while_growing_and_emptying(Trial.new(seed, 30, as_optional))
}

// Between one reorganisation and the next, entries come and go, and tables are built again.
fn compare_while_reorganising<V: Owned + Copy + Equal>(take trial: Trial<V>) {
  for _ in 0..25 {
    for action in [Action.add_layer, :set, :hide, :inherit, :count_lookups] {
      for _ in 0..trial.rng.below(if action is :set { 12 } else { 4 }) { trial.act(action) }
    }

    trial.act(Action.all[trial.rng.below(Action.all.size)])
    if trial.rng.chance(0.5) { trial.act(:rebalance) }
    trial.compare()
    trial.reorganise(Reorganisation.all[trial.rng.below(Reorganisation.all.size)])
    trial.compare()
  }
}

test "it agrees with the model while the tree is reorganised" (seed: u32) {
  compare_while_reorganising(Trial.new(seed, 20, as_number))
}

test "it agrees with the model while the tree is reorganised, with text" (seed: u32) {
  compare_while_reorganising(Trial.new(seed, 5, as_wording))
}

test "it agrees with the model while the tree is reorganised, with optionals" (seed: u32) {
  compare_while_reorganising(Trial.new(seed, 10, as_optional))
}

// With this many keys, some spill from the index and some get through a filter by chance.
test "it agrees with the model on a board with many dotted keys" {
  var trial = Trial.new(each(1, 2), 0, as_wording)
  trial.keys = List.filled_by(600, number => {
    "{"contact.page.wording.".repeat(2)[..9 + number % 34]}.{number}"
  })

  for number, key in trial.keys[..550] {
    trial.map.set(trial.map.root(), key, as_wording(number))
    trial.model.layers[0].mentions[key] = :value(as_wording(number))
  }

  for _ in 0..6 { trial.act(:add_layer) }
  for _ in 0..3 {
    for (action, times) in [(Action.set, 140), (:hide, 14), (:count_lookups, 20)] {
      for _ in 0..times { trial.act(action) }
    }

    trial.map.set_allowance(4_000_000)
    expect trial.map.merged_bytes() > 0
    for _ in 0..300 { trial.act(:inherit) }
    trial.compare()
  }
}
