// The built-in mission. The standard bot holds a keep against six waves of raiders, and wins if the
// walls still stand after the last turn.
//
// A game's dice depend only on the seed, the setting and the game's number. So a trial can be
// paused without saving a generator, and any worker can carry on with it.
import ./mix

const waves = 6
const turns_per_wave = 10
pub const last_turn = waves * turns_per_wave

// Armies are measured in points of strength, so that a soldier can be wounded.
const soldier = 16
const first_garrison = 12 * soldier
const full_walls = 600

const income = 10
const hire_cost = 20
const hires_per_turn = 2
const repair_cost = 10
const repair_points = 25

pub const max_gold = 10_000
pub const max_reinforcements = 500

pub type Gold = Int where 0 <= it <= max_gold
pub type Reinforcements = Int where 0 <= it <= max_reinforcements
pub type Turn = Int where 1 <= it <= last_turn

// The reinforcements join the garrison on the turn that `timing` gives.
pub data Setting { gold: Gold, reinforcements: Reinforcements, timing: Turn }

// Plays the games numbered `from..to`, and returns how many of them the bot won.
pub fn count_wins(setting: Setting, seed: u64, from: u32, to: u32) -> u32 {
  require from <= to

  key = dice_key(setting, seed)
  var wins: u32 = 0
  for game in from..to {
    if bot_wins(setting, game_seed(key, game)) { wins += 1 }
  }

  wins
}

fn bot_wins(setting: Setting, seed: u64) -> Bool {
  var dice = Dice.new(seed)
  var gold: Int = setting.gold, garrison = first_garrison, walls = full_walls, raiders = 0
  for turn in 1..=last_turn {
    if (turn - 1) % turns_per_wave == 0 {
      least = least_wave((turn - 1) / turns_per_wave)
      raiders += least + 2 * least * dice.roll() / 65_536
    }

    if turn == setting.timing { garrison += setting.reinforcements * soldier }

    // Taxes come in, and masons can work, only while there's no siege.
    if raiders == 0 {
      gold += income
      if walls <= full_walls - repair_points {
        gold -= repair_cost
        walls += repair_points
      }
    }

    for _ in 0..hires_per_turn {
      if gold >= hire_cost {
        gold -= hire_cost
        garrison += soldier
      }
    }

    // Both sides strike at once, and the walls halve the garrison's losses.
    roll = dice.roll()
    raiders_lost = garrison * (roll % 256) / 512
    garrison_lost = raiders * (roll / 256) / 1024
    raiders = max(raiders - raiders_lost, 0)
    garrison = max(garrison - garrison_lost, 0)

    // The raiders that the garrison can't hold off batter the walls.
    walls -= max(raiders - garrison, 0) / 8
    if walls <= 0 { return false }
  }

  true
}

// A wave's strength is between this and three times as much. The first wave is number 0.
fn least_wave(wave: Int) -> Int {
  require 0 <= wave < waves

  (8 + 5 * wave) * soldier
}

// Chris Doty-Humphrey's SFC16 generator. It needs only 16-bit additions and shifts.
type Dice { a: u16, b: u16, c: u16, count: u16 }

fn Dice.new(seed: u64) -> Dice {
  Dice { a: u16.wrap(seed), b: u16.wrap(seed >> 16), c: u16.wrap(seed >> 32), count: 0 }
}

fn Dice.roll(edit self) -> Int {
  roll = @a +% @b +% @count
  @count +%= 1
  @a = @b ^ (@b >> 5)
  @b = @c +% (@c <<% 3)
  @c = @c.rotate_left(6) +% roll
  roll
}

// Each setting gets dice of its own. If they shared them, one lucky run of games would mislead the
// search about every candidate in the same way.
fn dice_key(setting: Setting, seed: u64) -> u64 {
  packed = (u64(setting.gold) << 32) | (u64(setting.reinforcements) << 16) | u64(setting.timing)
  mix.scramble(mix.nth(seed, 0) ^ packed)
}

fn game_seed(key: u64, game: u32) -> u64 { mix.nth(key, game) }
