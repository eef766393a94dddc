fn percent_won(gold: Gold, reinforcements: Reinforcements, timing: Turn) -> Int {
  Int(count_wins(Setting { gold, reinforcements, timing }, 1, 0, 1000)) / 10
}

test "the mission runs from hopeless to certain" {
  expect percent_won(0, 0, 1) == 0
  expect 50 <= percent_won(700, 40, 15) <= 70
  expect percent_won(max_gold, max_reinforcements, 1) == 100
}

test "more gold, more reinforcements and earlier ones all help the bot" {
  middling = percent_won(700, 30, 30)
  expect percent_won(1000, 30, 30) > middling + 10
  expect percent_won(700, 50, 30) > middling + 10
  expect percent_won(700, 30, 1) > middling + 10
}

test "pausing a trial doesn't change its wins" (seed: u64, first: u8, second: u8) {
  setting = Setting { gold: 700, reinforcements: 40, timing: 15 }
  pause = u32(first)
  end = pause + u32(second)
  expect count_wins(setting, seed, 0, pause) + count_wins(setting, seed, pause, end)
    == count_wins(setting, seed, 0, end)
}

// The shortlist's margins of error assume this. The variance of the wins in 100 independent games
// is 100 p (1 - p), which is about 24 here.
test "wins vary as much as independent games would" {
  setting = Setting { gold: 700, reinforcements: 40, timing: 15 }
  wins = List.filled_by(400, i => F64(count_wins(setting, 1, u32(100 * i), u32(100 * i + 100))))
  mean = wins.sum() / 400.0
  expect 20.0 < wins.sum(count => (count - mean).powi(2)) / 400.0 < 29.0
}

test "no two settings or seeds share their dice" {
  var keys = Set<u64>()
  for i in 0..4096 {
    setting = Setting { gold: i % 8, reinforcements: i / 8 % 8, timing: 1 + i / 64 % 8 }
    keys.add(dice_key(setting, u64(i / 512)))
  }

  expect keys.size == 4096
}
