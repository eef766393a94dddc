// The built-in mission. The standard bot holds a keep against six waves of raiders, and wins if the
// walls still stand after the last turn.
//
// A game's dice depend only on the seed, the setting and the game's number. So a trial can be
// paused without saving a generator, and any worker can carry on with it.
import ./batch { max_lanes, vector_lanes }
import ./mix

pub const waves = 6
pub const turns_per_wave = 10
pub const last_turn = waves * turns_per_wave

pub const max_gold = 10_000
pub const max_reinforcements = 500

pub type Gold = Int where 0 <= it <= max_gold
pub type Reinforcements = Int where 0 <= it <= max_reinforcements
pub type Turn = Int where 1 <= it <= last_turn

// The reinforcements join the garrison on the turn that `timing` gives.
pub data Setting { gold: Gold, reinforcements: Reinforcements, timing: Turn }

// Plays the games numbered `from..to`, and returns how many of them the bot won.
pub fn count_wins(setting: Setting, seed: u64, from: u32, to: u32) -> u32 {
  require from <= to

  key = dice_key(setting, seed)
  var wins = 0
  var first = from
  while first < to {
    lanes = next_batch_lanes(to - first)
    count = u16(min(to - first, lanes))
    wins += match lanes / vector_lanes {
      1 => batch.play_alike<32>(setting, key, first, count)
      2 => batch.play_alike<64>(setting, key, first, count)
      else => batch.play_alike<96>(setting, key, first, count)
    }

    first += count
  }

  u32(wins)
}

// A vector is slow by itself, so the last four are played as two pairs.
fn next_batch_lanes(games_left: Int) -> Int {
  lanes = games_left.round_up(vector_lanes)
  if lanes == 4 * vector_lanes { lanes / 2 } else { min(lanes, max_lanes) }
}

// Each setting gets dice of its own. If they shared them, one lucky run of games would mislead the
// search about every candidate in the same way.
fn dice_key(setting: Setting, seed: u64) -> u64 {
  packed = (u64(setting.gold) << 32) | (u64(setting.reinforcements) << 16) | u64(setting.timing)
  mix.scramble(mix.nth(seed, 0) ^ packed)
}
