const six_in_ten = Goal { games: 10, target: 60 }

fn trial(candidate: u32, wins: u32) -> Trial { Trial { candidate, wins } }

test "nearer the target is better, from either side" {
  expect six_in_ten.prefers(trial(1, 6), trial(0, each(5, 7, 10)))
  expect six_in_ten.prefers(trial(1, 5), trial(0, 8))
  expect six_in_ten.prefers(trial(1, 7), trial(0, 4))
}

test "a target between two counts of wins isn't rounded" {
  goal = Goal { games: 256, target: 60 }  // That's 153.6 wins.
  expect goal.prefers(trial(1, 153), trial(0, 155))
}

test "a tie goes to the earlier candidate" {
  expect six_in_ten.prefers(trial(0, 7), trial(1, 5))
  expect not six_in_ten.prefers(trial(1, 5), trial(0, 7))
}
