import random

// A first level of 10 games, which promotes the best half.
fn level_with(results: [u32]) -> Level {
  var level = Level.new(0, Goal { games: 10, target: 60 }, 2)
  for wins in results { level.add_result(wins) }
  level
}

fn Level.add_result(edit self, wins: u32) {
  candidate = u32(@result_count)
  seat = @enter(Trial { candidate, wins: 0 })
  @finish(seat, candidate, wins)
}

test "nothing is promoted until there's a best fraction" {
  var empty = level_with([]), single = level_with([6])
  expect empty.promote(0) is none and single.promote(0) is none
}

test "the best are promoted first, and only once" {
  var level = level_with([0, 7, 6, 10])
  expect level.promote(40) == Trial { candidate: 2, wins: 6 }
  expect level.promote(50) == Trial { candidate: 1, wins: 7 }
  expect level.promote(60) is none
  expect level.promoted.list().map(each => (each.results, each.spent)) == [(4, 40), (4, 50)]
}

test "a trial that has dropped out of the best fraction stays paused until it's back in" {
  var level = level_with([8, 0, 6])
  expect level.promote(0)?.candidate == 2
  expect level.promote(0) is none
  level.add_result(1)
  expect level.promote(0)?.candidate == 0
}

test "a late result that beats a promoted one is promoted too" {
  var level = level_with([8, 0])
  expect level.promote(0)?.candidate == 0
  level.add_result(6)
  expect level.promote(0)?.candidate == 2
}

test "new wins are added to the earlier ones, and only new games are counted" {
  var level = Level.new(10, Goal { games: 40, target: 60 }, 4)
  seat = level.enter(Trial { candidate: 3, wins: 7 })
  _ = level.enter(Trial { candidate: 9, wins: 5 })
  level.finish(seat, 3, 18)
  expect level.paused_trials() == [Trial { candidate: 3, wins: 25 }]
  expect level.games_played() == 30 and level.games_assigned() == 30
}

// The plain version, which keeps its results in order.
data PlainLevel {
  goal: Goal,
  factor: Int,
  results: List<Trial> = [],
  promotions: List<Promotion> = [],
  promoted: Set<u32> = Set(),
}

fn PlainLevel.finish(edit self, trial: Trial) {
  @results.insert(@results.partition_point(other => @goal.prefers(other, trial)), trial)
}

fn PlainLevel.promote(edit self, spent: Int) -> Trial? {
  best_fraction = @results[..@results.size / @factor]
  trial = try best_fraction.first_where(each => not @promoted.has(each.candidate))
  @promoted.add(trial.candidate)
  @promotions.push(Promotion { trial, results: u32(@results.size), spent })
  trial
}

// The results drift, so that the edge of the best fraction crosses bands in both directions.
test "it promotes what the plain version does" (seed: u64, count: u8) {
  var rng = random.new(seed)
  games = [1, 10, 100, 5000, Int(u32.max_value())][rng.below(5)]
  goal = Goal { games: u32(games), target: rng.below(101) }
  factor = rng.between(2, 4)
  var level = Level.new(0, goal, factor), plain = PlainLevel { goal, factor }
  var fewest = 0, most = games
  for i in 0..Int(count) {
    if rng.below(30) == 0 {
      fewest = rng.between(0, games)
      most = rng.between(fewest, games)
    }

    // Results don't arrive in the order that their candidates were drawn.
    trial = Trial { candidate: u32(i) ^ 21, wins: u32(rng.between(fewest, most)) }
    seat = level.enter(Trial { ..trial, wins: 0 })
    level.finish(seat, trial.candidate, trial.wins)
    plain.finish(trial)
    for _ in 0..rng.below(3) { expect level.promote(i) == plain.promote(i) }
  }

  expect level.result_count == count and level.promoted.list() == plain.promotions
}
