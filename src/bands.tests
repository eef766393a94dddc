import ./ranking { Percent }

// Makes each trial's wins possible in the goal's games.
fn within(goal: Goal, trial: Trial) -> Trial {
  Trial { ..trial, wins: u32(Int(trial.wins) % (Int(goal.games) + 1)) }
}

fn expect_round_trip(trials: [Trial], goal: Goal) {
  for band in Set.of(trials.map(trial => band_of(trial, goal))) {
    added = trials.filter(trial => band_of(trial, goal) == band)
    var packed = Packed.new(band, goal)
    for trial in added { packed.push(trial) }
    expect packed.trials() == added and packed.count == added.size
  }
}

test "a trial in an earlier band is better" (goal: Goal, a: Trial, b: Trial) {
  if band_of(a, goal) < band_of(b, goal) { expect goal.miss(a) < goal.miss(b) }
}

test "that holds for ties across the target, and wherever the target falls between two wins" {
  goal = Goal { games: u32(each(100, 101, 105)), target: each(0, 50, 61, 100) }
  trials = List.filled_by(goal.games + 1, wins => Trial { candidate: 0, wins: u32(wins) })
  expect_round_trip(trials, goal)
  for a in trials {
    expect trials.all(b => band_of(a, goal) >= band_of(b, goal) or goal.miss(a) < goal.miss(b))
  }
}

test "trials come back as they were packed" (goal: Goal, trials: List<Trial>) {
  expect_round_trip(trials.map(trial => within(goal, trial)), goal)
}

test "the largest steps and distances fit" (target: Percent) {
  most = u32.max_value()
  ends: List<u32> = [most, 0, most]
  trials = ends.flat_map(wins => ends.map(candidate => Trial { candidate, wins }))
  expect_round_trip(trials, Goal { games: most, target })
}
