// The built-in mission. The standard bot holds a keep against six waves of raiders, and wins if the
// walls still stand after the last turn.
//
// A game's dice depend only on the seed, the setting and the game's number. So a trial can be
// paused without saving a generator, and any worker can carry on with it.
import ./mix

const waves = 6
const turns_per_wave = 10
pub const last_turn = waves * turns_per_wave

// Armies are measured in points of strength, so that a soldier can be wounded.
const soldier = 16
const first_garrison = 12 * soldier
const full_walls = 600

const income = 10
const hire_cost = 20
const repair_cost = 10
const repair_points = 25

pub const max_gold = 10_000
pub const max_reinforcements = 500

pub type Gold = Int where 0 <= it <= max_gold
pub type Reinforcements = Int where 0 <= it <= max_reinforcements
pub type Turn = Int where 1 <= it <= last_turn

// The reinforcements join the garrison on the turn that `timing` gives.
pub data Setting { gold: Gold, reinforcements: Reinforcements, timing: Turn }

// Plays the games numbered `from..to`, and returns how many of them the bot won.
pub fn count_wins(setting: Setting, seed: u64, from: u32, to: u32) -> u32 {
  require from <= to

  key = dice_key(setting, seed)
  var wins = 0
  for first in Int(from)..Int(to) by lanes {
    won = play_batch(setting, key, u64(first))
    wins += won.first_items(to - first).count(has_won => has_won != 0)
  }

  u32(wins)
}

// Each step of a turn waits for the one before, so two AVX-512 vectors take little longer than one.
const lanes = 64

type Row = [u16; lanes]

// Plays the games from number `first` on, one in each vector lane, and returns 1 for each win.
// skirmish.tests has the same rules for a single game, which are easier to read.
//
// Nothing wraps but the dice. Gold stays under 11,000, and so does the strength of each army.
simd fn play_batch(setting: Setting, key: u64, first: u64) -> Row {
  var dice = Dice.new(key, first)
  var gold = [u16(setting.gold); lanes], walls = [u16(full_walls); lanes]
  var garrison = [u16(first_garrison); lanes], raiders = [u16(0); lanes]
  var lowest_walls = [u16(full_walls); lanes]

  for wave in 0..waves {
    least = u16(least_wave(wave))
    sizes = dice.roll()
    for k in 0..lanes { raiders[k] +%= least +% fraction_of(2 * least, sizes[k]) }

    for turn in wave * turns_per_wave + 1..(wave + 1) * turns_per_wave + 1 {
      arriving = if turn == setting.timing { u16(setting.reinforcements * soldier) } else { 0 }
      rolls = dice.roll()
      for k in 0..lanes {
        // Taxes come in, and masons can work, only while there's no siege.
        is_quiet = raiders[k] == 0
        repairs = is_quiet & (walls[k] <= full_walls - repair_points)
        gold[k] +%= if is_quiet { income } else { 0 }
        gold[k] -%= if repairs { repair_cost } else { 0 }
        walls[k] +%= if repairs { repair_points } else { 0 }

        // The bot hires two soldiers if it can afford them, or else one.
        hires_one = gold[k] >= hire_cost
        hires_two = gold[k] >= 2 * hire_cost
        gold[k] -%= if hires_two { 2 * hire_cost } else if hires_one { hire_cost } else { 0 }
        garrison[k] +%= arriving
        garrison[k] +%= if hires_two { 2 * soldier } else if hires_one { soldier } else { 0 }

        // Both sides strike at once, and the walls halve the garrison's losses.
        raiders_lost = fraction_of(garrison[k], (rolls[k] & 255) << 7)
        garrison_lost = fraction_of(raiders[k], (rolls[k] >> 8) << 6)
        raiders[k] = raiders[k].saturating_sub(raiders_lost)
        garrison[k] = garrison[k].saturating_sub(garrison_lost)

        // The raiders that the garrison can't hold off batter the walls.
        walls[k] = walls[k].saturating_sub(raiders[k].saturating_sub(garrison[k]) / 8)
        lowest_walls[k] = min(lowest_walls[k], walls[k])
      }
    }
  }

  var won = [u16(0); lanes]
  for k in 0..lanes { won[k] = min(lowest_walls[k], 1) }
  won
}

// Returns this many 65,536ths of the amount, in one instruction.
inline fn fraction_of(amount: u16, parts: u16) -> u16 { u16((u32(amount) * u32(parts)) >> 16) }

// A wave's strength is between this and three times as much. The first wave is number 0.
inline fn least_wave(wave: Int) -> Int {
  require 0 <= wave < waves

  (8 + 5 * wave) * soldier
}

// Chris Doty-Humphrey's SFC16 generator, for each lane. It needs only 16-bit additions and shifts.
type Dice { a: Row, b: Row, c: Row, count: u16 }

inline fn Dice.new(key: u64, first_game: u64) -> Dice {
  var dice = Dice { a: [0; lanes], b: [0; lanes], c: [0; lanes], count: 0 }
  for k in 0..lanes {
    seed = mix.nth(key, first_game +% u64(k))
    dice.a[k] = u16.wrap(seed)
    dice.b[k] = u16.wrap(seed >> 16)
    dice.c[k] = u16.wrap(seed >> 32)
  }

  dice
}

inline fn Dice.roll(edit self) -> Row {
  var rolls = [u16(0); lanes]
  for k in 0..lanes {
    rolls[k] = @a[k] +% @b[k] +% @count
    @a[k] = @b[k] ^ (@b[k] >> 5)
    @b[k] = @c[k] +% (@c[k] <<% 3)
    @c[k] = @c[k].rotate_left(6) +% rolls[k]
  }

  @count +%= 1
  rolls
}

// Each setting gets dice of its own. If they shared them, one lucky run of games would mislead the
// search about every candidate in the same way.
fn dice_key(setting: Setting, seed: u64) -> u64 {
  packed = (u64(setting.gold) << 32) | (u64(setting.reinforcements) << 16) | u64(setting.timing)
  mix.scramble(mix.nth(seed, 0) ^ packed)
}
