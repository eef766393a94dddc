// The built-in mission. The standard bot holds a keep against six waves of raiders, and wins if the
// walls still stand after the last turn.
//
// A game's dice depend only on the seed, the setting and the game's number. So a trial can be
// paused without saving a generator, and any worker can carry on with it.
import ./batch { Mixed, max_lanes, vector_lanes }
import ./mix

pub const waves = 6
pub const turns_per_wave = 10
pub const last_turn = waves * turns_per_wave

pub const max_gold = 10_000
pub const max_reinforcements = 500

pub type Gold = Int where 0 <= it <= max_gold
pub type Reinforcements = Int where 0 <= it <= max_reinforcements
pub type Turn = Int where 1 <= it <= last_turn

// The reinforcements join the garrison on the turn that `timing` gives.
pub data Setting { gold: Gold, reinforcements: Reinforcements, timing: Turn }

pub Setting is Shown {
  fn text(self) -> Text { "{@gold},{@reinforcements},{@timing}" }
}

pub const bad_setting: Literal = "has to be three whole numbers within 0..10000, 0..500 and 1..60, with commas and no spaces, as in 800,40,20"

pub Setting is FromText {
  misfit = bad_setting

  fn read(text: Str) -> Setting? {
    [gold, reinforcements, timing] = text.split(',').list() else return none
    Setting {
      gold: try Gold.of(try gold.to_int()),
      reinforcements: try Reinforcements.of(try reinforcements.to_int()),
      timing: try Turn.of(try timing.to_int()),
    }
  }
}

// The games of a setting that are numbered `from..to`.
pub data Run { setting: Setting, from: u32, to: u32 } where from <= to

// Plays the runs, and returns how many games of each the bot won. The games that are left over
// after a run's whole vectors share vectors with those of the other runs.
pub fn count_wins(runs: [Run], seed: u64) -> List<u32> {
  var mixed = Mixed.new(), leftovers_won = List<u16>()
  var wins = runs.map(run => {
    key = dice_key(run.setting, seed)
    end = run.to - run.leftover_count()
    for game in end..run.to {
      mixed.add(run.setting, mix.nth(key, game))
      if mixed.count == max_lanes { mixed.play(edit leftovers_won) }
    }

    play_whole_vectors(run.setting, key, run.from, end)
  })

  mixed.play(edit leftovers_won)
  var at = 0
  for i, run in runs {
    for won in leftovers_won[at..at + run.leftover_count()] { wins[i] += won }
    at += run.leftover_count()
  }

  wins
}

fn Run.leftover_count(self) -> u32 { (@to - @from) % vector_lanes }

fn play_whole_vectors(setting: Setting, key: u64, from: u32, to: u32) -> u32 {
  require (Int(to) - from) % vector_lanes == 0

  var wins = 0, first = from
  while first < to {
    // A vector is slow by itself, so the last four are played as two pairs.
    (games, won) = match (to - first) / vector_lanes {
      1 => (32, batch.play_alike<32>(setting, mix.several<32>(key, first)))
      2 | 4 => (64, batch.play_alike<64>(setting, mix.several<64>(key, first)))
      else => (96, batch.play_alike<96>(setting, mix.several<96>(key, first)))
    }

    first += u32(games)
    wins += won
  }

  u32(wins)
}

// Each setting gets dice of its own. If they shared them, one lucky run of games would mislead the
// search about every candidate in the same way.
fn dice_key(setting: Setting, seed: u64) -> u64 {
  packed = (u64(setting.gold) << 32) | (u64(setting.reinforcements) << 16) | u64(setting.timing)
  mix.scramble(mix.nth(seed, 0) ^ packed)
}
