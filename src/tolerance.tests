fn within(points: Points) -> Tolerance { Tolerance { points } }

fn won(wins: u32) -> Trial { Trial { candidate: 0, wins } }

test "a tolerance is from 0.1 to 50, with one decimal at most" {
  expect Tolerance.read("0.1") == within(0.1) and Tolerance.read("50") == within(50)
  expect Tolerance.read(each("1", "1.0")) == within(1) and "{within(1)}" == "1.0"
  expect Tolerance.read(each("", ".", "0", "0.0", "-1", "50.1", "0.15", "1.50", "1e1", "1%", "nan"))
    is none
}

test "a check has the fewest games whose margin is a quarter of the tolerance" {
  expect within(1).check_games() == 153_664 and within(2.5).check_games() == 24_587
  expect within(0.1).check_games() == 15_366_400 and within(50).check_games() == 62
}

// The margin of 40,000 games is 0.49, and a point is 400 wins.
test "a margin that just touches the edge is inside it, on either side of the target" {
  goal = Goal { games: 40_000, target: 60 }
  for (touching, beyond) in [(24_204, 24_205), (23_796, 23_795)] {
    expect within(1).confirms(won(u32(touching)), goal)
    expect not within(1).confirms(won(u32(beyond)), goal)
  }

  for (touching, beyond) in [(24_596, 24_597), (23_404, 23_403)] {
    expect not within(1).rules_out(won(u32(touching)), goal)
    expect within(1).rules_out(won(u32(beyond)), goal)
  }
}

test "a trial that's right on target isn't confirmed if its margin is too wide" {
  goal = Goal { games: 100, target: 60 }
  expect not within(9.7).confirms(won(60), goal) and within(9.8).confirms(won(60), goal)
  expect not within(0.1).rules_out(won(60), goal)
}

test "the longest trials don't overflow" {
  goal = Goal { games: u32.max_value(), target: each(0, 100) }
  for wins in [0, goal.games] {
    expect within(50).confirms(won(wins), goal) == (goal.miss(won(wins)) == 0)
    expect within(0.1).rules_out(won(wins), goal) == (goal.miss(won(wins)) > 0)
  }
}
