// The right offices get the merged tables, in random trees and under random traffic.
import layered { LayeredMap, Options, inspect }
import ./trial { Action, Reorganisation, Trial, as_number, max_trial_layers }

test "no office goes without a table because a quieter one has its room" (seed: u32) {
  var trial = Trial.new(seed, 30, as_number)
  trial.map = LayeredMap.new("root", trial.rng.below(720), Options { rebalance_every: none })
  for (action, times) in [(Action.add_layer, 6), (:set, 40), (:hide, 10), (:count_lookups, 10)] {
    for _ in 0..times { trial.act(action) }
  }

  trial.map.rebalance()

  lookups = trial.handles.map(layer => trial.map.lookups(layer))
  for office in trial.offices() {
    if trial.is_merged(office) or lookups[office] == 0 { continue }

    busier = trial.offices().filter(other => lookups[other] >= lookups[office])
    expect not trial.fits_behind(office, busier)
  }
}

test "the busiest offices keep getting the room, as keys, traffic and allowances change" (
  seed: u32,
) {
  var trial = Trial.new(seed, 30, as_number)
  trial.map = LayeredMap.new("root", 500, Options { rebalance_every: none })
  for _ in 0..6 { trial.act(:add_layer) }

  offices = trial.offices()
  var faded = [0; max_trial_layers]
  for _ in 0..12 {
    for action in [Action.set, :inherit, :count_lookups] {
      for _ in 0..trial.rng.below(if action is :count_lookups { 4 } else { 25 }) {
        trial.act(action)
      }
    }

    recent = List.filled_by(max_trial_layers, at => trial.model.layers[at].lookups - faded[at])
    had_table = offices.filter(office => trial.is_merged(office))
    if trial.rng.chance(0.5) {
      trial.map.set_allowance(trial.rng.below(1500))
    } else {
      trial.map.rebalance()
      for at, count in recent { faded[at] += count.ceil_div(2) }
    }

    // An office that has a table counts as a quarter busier, and may keep one a quarter too large.
    weights = List.filled_by(max_trial_layers, at => {
      recent[at] * if had_table.has(at) { 5 } else { 4 }
    })

    for office in offices {
      fresh = trial.fresh_bytes(office)
      largest = if had_table.has(office) { fresh + fresh / 4 } else { fresh }
      if trial.is_merged(office) {
        expect trial.held_bytes(office) <= largest
        expect recent[office] > 0 or had_table.has(office)
      } else if recent[office] > 0 {
        busier = offices.filter(other => weights[other] >= weights[office])
        expect not trial.fits_behind(office, busier)
      }
    }
  }
}

type Sharing = automatic | rebalance | set_allowance | pin

test "only what other pinned offices need can keep a pinned one from a table" (seed: u32) {
  var trial = Trial.new(seed, 60, as_number)
  trial.map.set_allowance(trial.rng.below(2500))
  for _ in 0..12 {
    trial.reorganise(Reorganisation.all[trial.rng.below(Reorganisation.all.size)])
    for (action, most) in [
      (Action.add_layer, 4),
      (:set, 80),
      (:pin, 3),
      (:unpin, 2),
      (:inherit, 60),
    ] {
      for _ in 0..=trial.rng.below(most) { trial.act(action) }
    }

    newest = try trial.model.open_layers().last()
    match Sharing.all[trial.rng.below(Sharing.all.size)] {
      :automatic => trial.map.count_lookups(trial.handles[newest], 1_000_000)
      :rebalance => trial.map.rebalance()
      :set_allowance => trial.map.set_allowance(trial.rng.below(2500))
      :pin => {
        trial.map.pin(trial.handles[newest])
        trial.model.layers[newest].is_pinned = true
      }
    }

    pinned = trial.model.open_layers().filter(at => trial.model.layers[at].is_pinned)
    needed = pinned.sum(at => min(trial.held_bytes(at), trial.fresh_bytes(at)))
    for at in pinned {
      expect trial.is_merged(at) or needed + trial.fresh_bytes(at) > trial.map.allowance()
    }
  }
}

test "an automatic rebalance serves a waiting office, if one fits beside those ahead of it" (
  seed: u32,
) {
  var trial = Trial.new(seed, 60, as_number)
  trial.map.set_allowance(trial.rng.below(4000))
  for _ in 0..12 {
    trial.reorganise(:move)
    for (action, most) in [
      (Action.add_layer, 3),
      (:set, 120),
      (:pin, 2),
      (:unpin, 4),
      (:inherit, 160),
    ] {
      for _ in 0..trial.rng.below(most) { trial.act(action) }
    }

    for _ in 0..3 { trial.act(:get) }
    before = trial.handles.map(layer => inspect(trial.map, layer))
    trial.map.count_lookups(trial.map.root(), 1_000_000)

    offices = trial.offices()
    waiting = offices.filter(office => {
      before[office].recent_lookups > 0
        and before[office].merged_bytes == 0
        and not trial.map.is_pinned(trial.handles[office])
    })

    if waiting.any(office => trial.is_merged(office)) { continue }
    for office in waiting {
      ahead = offices.filter(other => before[other].precedence >= before[office].precedence)
      expect not trial.fits_behind(office, ahead)
    }
  }
}

test "left to itself, the map catches up with each shift in the traffic" (seed: u32) {
  var trial = Trial.new(seed, 60, as_number)
  trial.map.set_allowance(trial.rng.below(2500))
  for _ in 0..6 { trial.act(:add_layer) }

  var offices = trial.offices()
  for _ in 0..4 {
    for action in [Action.set, :inherit] {
      for _ in 0..trial.rng.below(200) { trial.act(action) }
    }

    // Each office is twice as busy as the next.
    trial.rng.shuffle(edit offices)
    for _ in 0..200 {
      for rank, office in offices {
        trial.map.count_lookups(trial.handles[office], u32(32 >> rank))
      }
    }

    for rank, office in offices {
      expect trial.is_merged(office) or not trial.fits_behind(office, offices[..rank])
    }
  }
}
