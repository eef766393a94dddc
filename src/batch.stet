// Plays n games of the skirmish at once, one in each vector lane. skirmish.tests has the same rules
// for a single game, which are easier to read.
//
// The search spends nearly all of its time here, and each vector instruction in a turn is about 5%
// of that. So only the fighting is done turn by turn. Once a wave is beaten, nothing depends on the
// walls or the garrison until the next one, so its quiet turns are just counted, and their taxes,
// repairs and hiring are all settled at its end.
//
// Nothing wraps but the dice. A guard would stop a loop from using vectors, so the sums go through
// `plus`, `minus` and `times`, whose callers have to prove that the result fits.
import ./dice { Dice }
import ./skirmish { Gold, Setting, max_gold, max_reinforcements, turns_per_wave, waves }

// Armies are measured in points of strength, so that a soldier can be wounded.
const soldier = 16
const first_garrison = 12 * soldier
const most_garrison = 11_000  // This is no rule of the game, just a bound that's proved.
const full_walls = 600
const repair_points = 25

// Money is counted in purses of this much gold. A quiet turn brings in one, a repair costs one, and
// a soldier costs two.
const purse = 10
const hire_cost = 2 * purse
const hires_per_turn = 2

// A quiet turn adds this to a lane's damage, so that one addition keeps both totals. It's just over
// a tenth of 65,536, since a wave has at most nine quiet turns. The last wave doesn't count them,
// and before that, real damage stays below it (`Batch.fits`).
const quiet_mark = 6554

// Each step of a turn waits for the one before, so it takes three AVX-512 vectors to keep the
// processor busy. Four wouldn't fit in its registers.
pub const vector_lanes = 32
pub const max_lanes = 3 * vector_lanes

// Plays n games of one setting, with a seed for each, and returns how many were won.
pub simd fn play_alike<n>(setting: Setting, seeds: [u64; n]) -> Int {
  proved require 1 <= n <= max_lanes

  relief = Relief {
    is_alike: true,
    timing: [u16(setting.timing); n],
    strength: [u16(setting.reinforcements * soldier); n],
  }

  var batch = Batch.new<n>(seeds, [u16(setting.gold / purse); n], setting.gold, setting.gold)
  batch.play(relief)

  var wins: u16 = 0
  for k in 0..n {
    invariant wins <= k

    wins = plus(wins, if batch.damage[k] < full_walls { 1 } else { 0 })
  }

  wins
}

// Games that each have a setting of their own.
pub type Mixed {
  pub readonly count: Size = 0,
  seeds: [u64; max_lanes] = [0; max_lanes],
  gold: [u16; max_lanes] = [0; max_lanes],
  reinforcements: [u16; max_lanes] = [0; max_lanes],
  timing: [u16; max_lanes] = [0; max_lanes],
}
  claim every k in 0..max_lanes {
    @gold[k] <= max_gold and @reinforcements[k] <= max_reinforcements
  }

pub fn Mixed.new() -> Mixed { Mixed {} }

pub fn Mixed.add(edit self, setting: Setting, seed: u64) {
  require @count < max_lanes

  @seeds[@count] = seed
  @gold[@count] = u16(setting.gold)
  @reinforcements[@count] = u16(setting.reinforcements)
  @timing[@count] = u16(setting.timing)
  @count += 1
}

// Plays the games and removes them. For each, it appends 1 if it was won, and otherwise 0.
pub fn Mixed.play(edit self, edit won: List<u16>) {
  match @count.ceil_div(vector_lanes) {
    0 => {}
    1 => won.extend(play_mixed<32>(self)[..@count])
    2 => won.extend(play_mixed<64>(self)[..@count])
    else => won.extend(play_mixed<96>(self)[..@count])
  }

  @count = 0
}

simd fn play_mixed<n>(games: Mixed) -> [u16; n] {
  proved require 1 <= n <= max_lanes

  var seeds = [u64(0); n], funds = [u16(0); n], most_gold: u16 = 0
  var relief = Relief { is_alike: false, timing: [u16(0); n], strength: [u16(0); n] }
  for k in 0..n { seeds[k] = games.seeds[k] }
  for k in 0..n {
    funds[k] = games.gold[k] / purse
    relief.timing[k] = games.timing[k]
    relief.strength[k] = times(games.reinforcements[k], soldier)
    most_gold = max(most_gold, games.gold[k])
  }

  var batch = Batch.new<n>(seeds, funds, 0, most_gold)
  batch.play(relief)

  var won = [u16(0); n]
  for k in 0..n {
    won[k] = if batch.damage[k] < full_walls { 1 } else { 0 }
  }

  won
}

// Each lane's reinforcements, and the turn on which they arrive, from 1 up.
data Relief<n> { is_alike: Bool, timing: [u16; n], strength: [u16; n] }

spec fn Relief.is_valid<n>(self) -> Bool {
  n >= 1 and every k in 0..n {
    @strength[k] <= max_reinforcements * soldier and if @is_alike { @timing[k] == @timing[0] }
  }
}

spec fn Relief.arrived<n>(self, k: Int, turns_done: Int) -> Int {
  if 0 <= k < n and @timing[k] <= turns_done { @strength[k] } else { 0 }
}

type Batch<n> {
  dice: Dice<n>,
  garrison: [u16; n],
  raiders: [u16; n],
  damage: [u16; n],  // What the walls have lost. They've fallen if it reaches `full_walls`.
  funds: [u16; n],  // All the purses that the bot has had for hiring, including those it has spent.
  least_gold: Gold,  // These bound the lanes' starting gold.
  most_gold: Gold,
}

// The bounds on every lane before a wave.
spec fn Batch.is_ready<n>(self, wave: Int, relief: Relief<n>) -> Bool {
  every k in 0..n {
    @garrison[k]
        <= most_hired(wave, wave * turns_per_wave) + relief.arrived(k, wave * turns_per_wave)
      and @raiders[k] <= most_raiders(wave)
      and @damage[k] <= full_walls
      and @funds[k] <= most_funds(wave)
  }
}

// The bounds on every lane after some turns of a wave, of which the first is never quiet.
spec fn Batch.fits<n>(self, wave: Int, turns: Int, relief: Relief<n>) -> Bool {
  turns_done = wave * turns_per_wave + turns
  every k in 0..n {
    @garrison[k] <= most_hired(wave, turns_done) + relief.arrived(k, turns_done)
      and @raiders[k] <= most_raiders(wave + 1)
      and damage_fits(@damage[k], turns, wave < waves - 1)
      and (turns > 0 or @raiders[k] > 0)
      and @funds[k] <= most_funds(wave)
  }
}

spec fn damage_fits(damage: Int, turns: Int, counts_quiet: Bool) -> Bool {
  if not counts_quiet {
    return damage <= full_walls + turns * (most_raiders(waves) / 8)
  }

  damage / quiet_mark <= max(turns - 1, 0)
    and damage % quiet_mark <= full_walls + turns * (most_raiders(waves - 1) / 8)
}

// The taxes from a wave's quiet turns pay for at most five soldiers.
spec fn most_hired(waves_done: Int, turns_done: Int) -> Int {
  first_garrison + (turns_done * hires_per_turn + waves_done * 5) * soldier
}

spec fn most_funds(waves_done: Int) -> Int { max_gold / purse + waves_done * (turns_per_wave - 1) }

// All the raiders of this many waves, if each is at its largest and none is ever hurt.
spec fn most_raiders(wave_count: Int) -> Int {
  [0, 384, 1008, 1872, 2976, 4320, 5904].get(wave_count) else 0
}

inline fn Batch.new<n>(
  seeds: [u64; n],
  funds: [u16; n],
  least_gold: Gold,
  most_gold: Gold,
) -> Batch<n> {
  Batch {
    dice: Dice.new<n>(seeds),
    garrison: [u16(first_garrison); n],
    raiders: [u16(0); n],
    damage: [u16(0); n],
    funds,
    least_gold,
    most_gold,
  }
}

inline fn Batch.play<n>(edit self, relief: Relief<n>) {
  proved require relief.is_valid() and @is_ready(0, relief)

  for wave in 0..waves - 1 {
    invariant @is_ready(wave, relief)  // Settling a wave restores the bounds for the next.

    @fight_wave(wave, true, relief)
    @settle_quiet_turns(wave, proof_only(relief))
  }

  @fight_wave(waves - 1, false, relief)
}

inline fn Batch.fight_wave<n>(edit self, wave: Int, counts_quiet: Bool, relief: Relief<n>) {
  require 0 <= wave < waves
  proved require relief.is_valid()
    and @is_ready(wave, relief)
    and counts_quiet == (wave < waves - 1)
  claim @fits(wave, turns_per_wave, relief)

  @add_raiders(wave)

  // Even with the most taxes, every lane has spent what it has now after this many turns.
  most_hires = (@most_gold + wave * (turns_per_wave - 1) * purse) / hire_cost
  hiring_turns = (most_hires + 1) / hires_per_turn
  rich_turns = @rich_turns()

  for turns_done in wave * turns_per_wave..(wave + 1) * turns_per_wave {
    invariant @fits(wave, turns_done - wave * turns_per_wave, relief)

    if turns_done < rich_turns {
      @hire_all()
    } else if turns_done < hiring_turns {
      @hire(turns_done)
    }

    @reinforce(turns_done + 1, relief)
    @strike(
      @dice.roll(turns_done + wave + 1),
      counts_quiet,
      proof_only(turns_done - wave * turns_per_wave),
    )
  }
}

inline fn Batch.add_raiders<n>(edit self, wave: Int) {
  proved require 0 <= wave < waves and every k in 0..n { @raiders[k] <= most_raiders(wave) }
  claim every k in 0..n { 0 < @raiders[k] <= most_raiders(wave + 1) }

  least = u16(least_wave(wave))
  sizes = @dice.roll(wave * (turns_per_wave + 1))
  for k in 0..n {
    @raiders[k] = plus(@raiders[k], plus(least, fraction_of(2 * least, sizes[k])))
  }
}

inline fn Batch.reinforce<n>(edit self, turn: Int, relief: Relief<n>) {
  proved require relief.is_valid() and every k in 0..n { @garrison[k] <= most_garrison }
  claim every k in 0..n {
    @garrison[k] == (old @garrison)[k] + relief.arrived(k, turn) - relief.arrived(k, turn - 1)
  }

  if not relief.is_alike {
    now = u16(turn)
    for k in 0..n {
      @garrison[k] =
        plus(@garrison[k], if relief.timing[k] == now { relief.strength[k] } else { 0 })
    }
  } else if turn == relief.timing[0] {
    for k in 0..n { @garrison[k] = plus(@garrison[k], relief.strength[k]) }
  }
}

inline fn Batch.hire_all<n>(edit self) {
  proved require every k in 0..n { @garrison[k] <= most_garrison }
  claim every k in 0..n {
    @garrison[k] <= (old @garrison)[k] + hires_per_turn * soldier
  }

  for k in 0..n { @garrison[k] = plus(@garrison[k], hires_per_turn * soldier) }
}

// The number of turns for which every lane can hire all that it may, from its starting gold.
inline fn Batch.rich_turns<n>(self) -> Int { @least_gold / (hires_per_turn * hire_cost) }

// Taxes come in more slowly than the bot can spend them, so it only has gold for a soldier during a
// siege if it has hired all that it may on every turn so far.
inline fn Batch.hire<n>(edit self, turns_done: Int) {
  proved require every k in 0..n {
    @garrison[k] <= most_garrison and @funds[k] <= most_funds(waves)
  }

  claim every k in 0..n {
    @garrison[k] <= (old @garrison)[k] + hires_per_turn * soldier
  }

  hired = u16(turns_done * hires_per_turn * soldier)
  for k in 0..n {
    affordable = times(@funds[k] / 2, soldier)
    @garrison[k] =
      plus(@garrison[k], min(affordable.saturating_sub(hired), hires_per_turn * soldier))
  }
}

// `turns` is how many of this wave's turns are done.
inline fn Batch.strike<n>(edit self, rolls: [u16; n], counts_quiet: Bool, turns: ProofOnly<Int>) {
  proved require 0 <= turns < turns_per_wave and every k in 0..n {
    @raiders[k] <= (if counts_quiet { most_raiders(waves - 1) } else { most_raiders(waves) })
      and (turns > 0 or @raiders[k] > 0)
      and damage_fits(@damage[k], turns, counts_quiet)
  }

  claim every k in 0..n {
    @raiders[k] <= (old @raiders)[k]
      and @garrison[k] <= (old @garrison)[k]
      and damage_fits(@damage[k], turns + 1, counts_quiet)
  }

  raider_blows = high_bytes_times_64<n>(rolls)
  for k in 0..n {
    is_quiet = @raiders[k] == 0

    // Both sides strike at once, and the walls halve the garrison's losses.
    raiders_lost = fraction_of(@garrison[k], (rolls[k] <<% 7) & (255 << 7))
    garrison_lost = fraction_of(@raiders[k], raider_blows[k])
    @raiders[k] = @raiders[k].saturating_sub(raiders_lost)
    @garrison[k] = @garrison[k].saturating_sub(garrison_lost)

    // The raiders that the garrison can't hold off batter the walls.
    battering = @raiders[k].saturating_sub(@garrison[k]) / 8
    @damage[k] = plus(@damage[k], if counts_quiet and is_quiet { quiet_mark } else { battering })
  }
}

// Each quiet turn's taxes pay for a repair if a whole one is needed, and otherwise go to hiring.
inline fn Batch.settle_quiet_turns<n>(edit self, wave: Int, relief: ProofOnly<Relief<n>>) {
  proved require 0 <= wave < waves - 1 and relief.is_valid() and @fits(wave, turns_per_wave, relief)
  claim @is_ready(wave + 1, relief)

  funds_before = @funds
  @repair()

  turns_done = (wave + 1) * turns_per_wave
  if turns_done <= @rich_turns() { return }
  most_hires = u16(turns_done * hires_per_turn)
  for k in 0..n {
    hires = minus(min(@funds[k] / 2, most_hires), min(funds_before[k] / 2, most_hires))
    @garrison[k] = plus(@garrison[k], times(hires, soldier))
  }
}

inline fn Batch.repair<n>(edit self) {
  proved require every k in 0..n {
    damage_fits(@damage[k], turns_per_wave, true) and @funds[k] <= most_funds(waves)
  }

  claim every k in 0..n {
    @damage[k] <= full_walls and 0 <= @funds[k] - (old @funds)[k] < turns_per_wave
  }

  for k in 0..n {
    quiet_turns = quiet_turns_in(@damage[k])
    damage = minus(@damage[k], times(quiet_turns, quiet_mark))
    repairs = min(quiet_turns, whole_repairs(damage))
    @damage[k] = if damage < full_walls {
      minus(damage, times(repairs, repair_points))
    } else {
      full_walls
    }

    @funds[k] = plus(@funds[k], minus(quiet_turns, repairs))
  }
}

// A wave's strength is between this and three times as much. The first wave is number 0.
inline fn least_wave(wave: Int) -> Int { (8 + 5 * wave) * soldier }

// These two divide by multiplying, which is exact wherever the answer is used.
inline fn quiet_turns_in(damage: u16) -> u16 {
  claim if damage_fits(damage, turns_per_wave, true) { result == damage / quiet_mark }

  fraction_of(damage, 65_536 / quiet_mark + 1)
}

inline fn whole_repairs(damage: u16) -> u16 {
  claim if damage < full_walls { result == damage / repair_points }

  fraction_of(damage, 65_536 / repair_points + 1)
}

inline fn plus(a: u16, b: u16) -> u16 {
  proved require a + b <= u16.max_value()

  a +% b
}

inline fn minus(a: u16, b: u16) -> u16 {
  proved require a >= b

  a -% b
}

inline fn times(a: u16, b: u16) -> u16 {
  proved require a * b <= u16.max_value()

  a *% b
}

// Returns this many 65,536ths of the amount, in one instruction.
inline fn fraction_of(amount: u16, parts: u16) -> u16 { u16((u32(amount) * u32(parts)) >> 16) }

const byte_weights: [i8; 2 * max_lanes] = high_byte_weights()

fn high_byte_weights() -> [i8; 2 * max_lanes] {
  var weights = [i8(0); 2 * max_lanes]
  for k in 0..max_lanes { weights[2 * k + 1] = 64 }
  weights
}

// This is one instruction, vpmaddubsw, where a shift and a mask would be two. The clamp never
// changes a value, but the compiler needs it to recognize that instruction.
inline fn high_bytes_times_64<n>(rolls: [u16; n]) -> [u16; n] {
  claim every k in 0..n { result[k] == rolls[k] / 256 * 64 }

  var bytes = [u8(0); 2 * n]
  for k in 0..n {
    bytes[2 * k] = u8.wrap(rolls[k])
    bytes[2 * k + 1] = u8(rolls[k] >> 8)
  }

  var products = [u16(0); n]
  for k in 0..n {
    low = i32(bytes[2 * k]) * i32(byte_weights[2 * k])
    high = i32(bytes[2 * k + 1]) * i32(byte_weights[2 * k + 1])
    products[k] = u16.wrap((low + high).clamp(-32_768, 32_767))
  }

  products
}
