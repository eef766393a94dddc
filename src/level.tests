// A first level of 10 games, which promotes the best half.
fn level_with(results: [u32]) -> Level {
  var level = Level.new(0, Goal { games: 10, target: 60 }, 2)
  for wins in results { level.add_result(wins) }
  level
}

fn Level.add_result(edit self, wins: u32) {
  candidate = u32(@result_count())
  seat = @enter(Trial { candidate, wins: 0 })
  @finish(seat, candidate, wins)
}

test "nothing is promoted until there's a best fraction" {
  var empty = level_with([]), single = level_with([6])
  expect empty.promote(0) is none and single.promote(0) is none
}

test "the best are promoted first, and only once" {
  var level = level_with([0, 7, 6, 10])
  expect level.promote(40) == Trial { candidate: 2, wins: 6 }
  expect level.promote(50) == Trial { candidate: 1, wins: 7 }
  expect level.promote(60) is none
  expect level.promotions.map(each => (each.results, each.spent)) == [(4, 40), (4, 50)]
}

test "a trial that has dropped out of the best fraction stays paused until it's back in" {
  var level = level_with([8, 0, 6])
  expect level.promote(0)?.candidate == 2
  expect level.promote(0) is none
  level.add_result(1)
  expect level.promote(0)?.candidate == 0
}

test "a late result that beats a promoted one is promoted too" {
  var level = level_with([8, 0])
  expect level.promote(0)?.candidate == 0
  level.add_result(6)
  expect level.promote(0)?.candidate == 2
}

test "new wins are added to the earlier ones, and only new games are counted" {
  var level = Level.new(10, Goal { games: 40, target: 60 }, 4)
  seat = level.enter(Trial { candidate: 3, wins: 7 })
  _ = level.enter(Trial { candidate: 9, wins: 5 })
  level.finish(seat, 3, 18)
  expect level.paused_trials() == [Trial { candidate: 3, wins: 25 }]
  expect level.games_played() == 30 and level.games_assigned() == 30
}
