// The plain version of the rules, which plays one game in ordinary integers. The vector code in
// batch.stet has to win the same games.
fn plain_bot_wins(setting: Setting, seed: u64) -> Bool {
  var dice = PlainDice { a: u16.wrap(seed), b: u16.wrap(seed >> 16), c: u16.wrap(seed >> 32) }
  var gold: Int = setting.gold, garrison = 12 * 16, walls = 600, raiders = 0
  for turn in 1..=60 {
    if (turn - 1) % 10 == 0 {
      least = (8 + 5 * ((turn - 1) / 10)) * 16
      raiders += least + 2 * least * dice.roll() / 65_536
    }

    if turn == setting.timing { garrison += setting.reinforcements * 16 }

    if raiders == 0 {
      gold += 10
      if walls + 25 <= 600 {
        gold -= 10
        walls += 25
      }
    }

    for _ in 0..2 {
      if gold >= 20 {
        gold -= 20
        garrison += 16
      }
    }

    roll = dice.roll()
    raiders_lost = garrison * (roll % 256) / 512
    garrison_lost = raiders * (roll / 256) / 1024
    raiders = max(raiders - raiders_lost, 0)
    garrison = max(garrison - garrison_lost, 0)

    walls -= max(raiders - garrison, 0) / 8
    if walls <= 0 { return false }
  }

  true
}

data PlainDice { a: u16, b: u16, c: u16, count: u16 = 0 }

fn PlainDice.roll(edit self) -> Int {
  roll = @a +% @b +% @count
  @count +%= 1
  @a = @b ^ (@b >> 5)
  @b = @c +% (@c <<% 3)
  @c = @c.rotate_left(6) +% roll
  roll
}

fn plain_count_wins(setting: Setting, seed: u64, from: u32, to: u32) -> u32 {
  var wins: u32 = 0
  for game in from..to {
    if plain_bot_wins(setting, mix.nth(dice_key(setting, seed), game)) { wins += 1 }
  }

  wins
}

fn wins_in(setting: Setting, seed: u64, from: u32, to: u32) -> u32 {
  count_wins([Run { setting, from, to }], seed)[0]
}

// Most settings in these ranges are close enough for a slip in the rules to change some results.
type CloseSetting = Setting where it.gold <= 1500 and it.reinforcements <= 60

test "the vector code wins the same games as the plain version" (
  setting: CloseSetting,
  seed: u64,
  from: u16,
  count: u8,
) {
  to = u32(from) + u32(count)
  expect wins_in(setting, seed, from, to) == plain_count_wins(setting, seed, from, to)
}

test "runs that share vectors each get their own wins" (
  drawn: [(CloseSetting, u16, u8); 9],
  seed: u64,
) {
  runs = drawn.map(((setting, from, count)) => Run { setting, from, to: u32(from) + count % 40 })
  expect count_wins(runs, seed)
    == runs.map(run => plain_count_wins(run.setting, seed, run.from, run.to))
}

test "they agree at the ends of every range" {
  setting = Setting {
    gold: each(0, 800, max_gold),
    reinforcements: each(0, 30, max_reinforcements),
    timing: each(1, 10, 11, last_turn),
  }

  end = u32.max_value()
  expect wins_in(setting, 1, end - 100, end) == plain_count_wins(setting, 1, end - 100, end)
}

// Hopeless games pile up the most raiders and damage, and rich ones hire until the last turn.
test "they agree on hopeless settings, and wherever the gold runs out" {
  for gold in 0..2600 by 13 {
    setting = Setting { gold, reinforcements: gold % 7, timing: 1 + gold % last_turn }
    expect wins_in(setting, 1, 0, 96) == plain_count_wins(setting, 1, 0, 96)
  }
}

fn percent_won(gold: Gold, reinforcements: Reinforcements, timing: Turn) -> Int {
  Int(wins_in(Setting { gold, reinforcements, timing }, 1, 0, 1000)) / 10
}

test "the mission runs from hopeless to certain" {
  expect percent_won(0, 0, 1) == 0
  expect 50 <= percent_won(700, 40, 15) <= 70
  expect percent_won(max_gold, max_reinforcements, 1) == 100
}

test "more gold, more reinforcements and earlier ones all help the bot" {
  middling = percent_won(700, 30, 30)
  expect percent_won(1000, 30, 30) > middling + 10
  expect percent_won(700, 50, 30) > middling + 10
  expect percent_won(700, 30, 1) > middling + 10
}

test "pausing a trial doesn't change its wins" (seed: u64, first: u8, second: u8) {
  setting = Setting { gold: 700, reinforcements: 40, timing: 15 }
  pause = u32(first)
  end = pause + u32(second)
  expect wins_in(setting, seed, 0, pause) + wins_in(setting, seed, pause, end)
    == wins_in(setting, seed, 0, end)
}

// The shortlist's margins of error assume this. The variance of the wins in 100 independent games
// is 100 p (1 - p), which is about 24 here.
test "wins vary as much as independent games would" {
  setting = Setting { gold: 700, reinforcements: 40, timing: 15 }
  wins = List.filled_by(400, i => F64(wins_in(setting, 1, u32(100 * i), u32(100 * i + 100))))
  mean = wins.sum() / 400.0
  expect 20.0 < wins.sum(count => (count - mean).powi(2)) / 400.0 < 29.0
}

test "no two settings or seeds share their dice" {
  var keys = Set<u64>()
  for i in 0..4096 {
    setting = Setting { gold: i % 8, reinforcements: i / 8 % 8, timing: 1 + i / 64 % 8 }
    keys.add(dice_key(setting, u64(i / 512)))
  }

  expect keys.size == 4096
}

test "a setting is three whole numbers within the limits, with commas and no spaces" {
  expect Setting.read("0,0,1") == Setting { gold: 0, reinforcements: 0, timing: 1 }
  expect Setting.read("10000,500,60") == Setting { gold: 10_000, reinforcements: 500, timing: 60 }
  expect Setting.read(each("", "8", "8,4", "8,4,", ",4,2", "8,4,2,", "8,4,2,1", "1,000,4,2"))
    is none
  expect Setting.read(each("8, 4,2", "8,4,2 ", "8 4 2", "8,4,2.0", "8e1,4,2", "8..9,4,2")) is none
  expect Setting.read(each("-1,4,2", "10001,4,2", "8,-1,2", "8,501,2", "8,4,0", "8,4,61")) is none
}

test "a setting reads back as it was written" (original: Setting) {
  expect Setting.read("{original}") == original
}
