// Plays n games of the skirmish at once, one in each vector lane. skirmish.tests has the same rules
// for a single game, which are easier to read.
//
// The search spends nearly all of its time here, and each vector instruction in a turn is about 5%
// of that. So only the fighting is done turn by turn. Once a wave is beaten, nothing depends on the
// walls or the garrison until the next one, so its quiet turns are just counted, and their taxes,
// repairs and hiring are all settled at its end.
//
// Nothing wraps but the dice. The garrison stays under 11,000, and the raiders under 6,000.
import ./dice { Dice }
import ./skirmish { Gold, Setting, turns_per_wave, waves }

// Armies are measured in points of strength, so that a soldier can be wounded.
const soldier = 16
const first_garrison = 12 * soldier
const full_walls = 600
const repair_points = 25

// Money is counted in purses of this much gold. A quiet turn brings in one, a repair costs one, and
// a soldier costs two.
const purse = 10
const hire_cost = 2 * purse
const hires_per_turn = 2

// A quiet turn adds this to a lane's damage, so that one addition keeps both totals. It's just over
// a tenth of 65,536. A wave has at most nine quiet turns, and before the last wave, which doesn't
// count them, real damage can't pass 600 + 10 * 4,320 / 8 = 6,000.
const quiet_mark = 6554

// Each step of a turn waits for the one before, so it takes three AVX-512 vectors to keep the
// processor busy. Four wouldn't fit in its registers.
pub const vector_lanes = 32
pub const max_lanes = 3 * vector_lanes

// Plays n games of one setting, with a seed for each, and returns how many were won.
pub simd fn play_alike<n>(setting: Setting, seeds: [u64; n]) -> Int {
  var batch = Batch.new<n>(seeds, [u16(setting.gold / purse); n], setting.gold, setting.gold)
  batch.play((turn, edit garrison) => {
    if turn == setting.timing {
      for k in 0..n { garrison[k] +%= u16(setting.reinforcements * soldier) }
    }
  })

  var wins: u16 = 0
  for k in 0..n {
    wins +%= if batch.damage[k] < full_walls { 1 } else { 0 }
  }

  wins
}

// Games that each have a setting of their own.
pub type Mixed {
  pub readonly count: Size = 0,
  seeds: [u64; max_lanes] = [0; max_lanes],
  gold: [u16; max_lanes] = [0; max_lanes],
  reinforcements: [u16; max_lanes] = [0; max_lanes],
  timing: [u16; max_lanes] = [0; max_lanes],
}

pub fn Mixed.new() -> Mixed { Mixed {} }

pub fn Mixed.add(edit self, setting: Setting, seed: u64) {
  require @count < max_lanes

  @seeds[@count] = seed
  @gold[@count] = u16(setting.gold)
  @reinforcements[@count] = u16(setting.reinforcements)
  @timing[@count] = u16(setting.timing)
  @count += 1
}

// Plays the games and removes them. For each, it appends 1 if it was won, and otherwise 0.
pub fn Mixed.play(edit self, edit won: List<u16>) {
  match @count.ceil_div(vector_lanes) {
    0 => {}
    1 => won.extend(play_mixed<32>(self)[..@count])
    2 => won.extend(play_mixed<64>(self)[..@count])
    else => won.extend(play_mixed<96>(self)[..@count])
  }

  @count = 0
}

simd fn play_mixed<n>(games: Mixed) -> [u16; n] {
  var seeds = [u64(0); n], funds = [u16(0); n], arriving = [u16(0); n], most_gold: u16 = 0
  for k in 0..n { seeds[k] = games.seeds[k] }
  for k in 0..n {
    funds[k] = games.gold[k] / purse
    arriving[k] = games.reinforcements[k] *% soldier
    most_gold = max(most_gold, games.gold[k])
  }

  var batch = Batch.new<n>(seeds, funds, 0, most_gold)
  batch.play((turn, edit garrison) => {
    now = u16(turn)
    for k in 0..n {
      garrison[k] +%= if games.timing[k] == now { arriving[k] } else { 0 }
    }
  })

  var won = [u16(0); n]
  for k in 0..n {
    won[k] = if batch.damage[k] < full_walls { 1 } else { 0 }
  }

  won
}

type Batch<n> {
  dice: Dice<n>,
  garrison: [u16; n],
  raiders: [u16; n],
  damage: [u16; n],  // What the walls have lost. They've fallen if it reaches `full_walls`.
  funds: [u16; n],  // All the purses that the bot has had for hiring, including those it has spent.
  least_gold: Gold,  // These bound the lanes' starting gold.
  most_gold: Gold,
}

inline fn Batch.new<n>(
  seeds: [u64; n],
  funds: [u16; n],
  least_gold: Gold,
  most_gold: Gold,
) -> Batch<n> {
  Batch {
    dice: Dice.new<n>(seeds),
    garrison: [u16(first_garrison); n],
    raiders: [u16(0); n],
    damage: [u16(0); n],
    funds,
    least_gold,
    most_gold,
  }
}

// `reinforce` is given each turn's number, from 1 up, and adds whoever arrives then to the
// garrison.
inline fn Batch.play<n>(edit self, reinforce: fn(Int, edit [u16; n])) {
  for wave in 0..waves - 1 {
    @fight_wave(wave, true, reinforce)
    @settle_quiet_turns(wave)
  }

  @fight_wave(waves - 1, false, reinforce)
}

inline fn Batch.fight_wave<n>(
  edit self,
  wave: Int,
  counts_quiet: Bool,
  reinforce: fn(Int, edit [u16; n]),
) {
  require 0 <= wave < waves

  least = u16(least_wave(wave))
  sizes = @dice.roll(wave * (turns_per_wave + 1))
  for k in 0..n { @raiders[k] +%= least +% fraction_of(2 * least, sizes[k]) }

  // Even with the most taxes, every lane has spent what it has now after this many turns.
  most_hires = (@most_gold + wave * (turns_per_wave - 1) * purse) / hire_cost
  hiring_turns = (most_hires + 1) / hires_per_turn
  rich_turns = @rich_turns()

  for turns_done in wave * turns_per_wave..(wave + 1) * turns_per_wave {
    if turns_done < rich_turns {
      for k in 0..n { @garrison[k] +%= hires_per_turn * soldier }
    } else if turns_done < hiring_turns {
      @hire(turns_done)
    }

    reinforce(turns_done + 1, edit @garrison)
    @strike(@dice.roll(turns_done + wave + 1), counts_quiet)
  }
}

// The number of turns for which every lane can hire all that it may, from its starting gold.
inline fn Batch.rich_turns<n>(self) -> Int { @least_gold / (hires_per_turn * hire_cost) }

// Taxes come in more slowly than the bot can spend them, so it only has gold for a soldier during a
// siege if it has hired all that it may on every turn so far.
inline fn Batch.hire<n>(edit self, turns_done: Int) {
  hired = u16(turns_done * hires_per_turn * soldier)
  for k in 0..n {
    affordable = (@funds[k] / 2) *% soldier
    @garrison[k] +%= min(affordable.saturating_sub(hired), hires_per_turn * soldier)
  }
}

inline fn Batch.strike<n>(edit self, rolls: [u16; n], counts_quiet: Bool) {
  raider_blows = high_bytes_times_64<n>(rolls)
  for k in 0..n {
    is_quiet = @raiders[k] == 0

    // Both sides strike at once, and the walls halve the garrison's losses.
    raiders_lost = fraction_of(@garrison[k], (rolls[k] <<% 7) & (255 << 7))
    garrison_lost = fraction_of(@raiders[k], raider_blows[k])
    @raiders[k] = @raiders[k].saturating_sub(raiders_lost)
    @garrison[k] = @garrison[k].saturating_sub(garrison_lost)

    // The raiders that the garrison can't hold off batter the walls.
    battering = @raiders[k].saturating_sub(@garrison[k]) / 8
    @damage[k] +%= if counts_quiet and is_quiet { quiet_mark } else { battering }
  }
}

// Each quiet turn's taxes pay for a repair if a whole one is needed, and otherwise go to hiring.
inline fn Batch.settle_quiet_turns<n>(edit self, wave: Int) {
  funds_before = @funds
  for k in 0..n {
    quiet_turns = quiet_turns_in(@damage[k])
    damage = @damage[k] -% quiet_turns *% quiet_mark
    repairs = min(quiet_turns, whole_repairs(damage))
    @damage[k] = if damage < full_walls { damage -% repairs *% repair_points } else { full_walls }
    @funds[k] +%= quiet_turns -% repairs
  }

  turns_done = (wave + 1) * turns_per_wave
  if turns_done <= @rich_turns() { return }
  most_hires = u16(turns_done * hires_per_turn)
  for k in 0..n {
    hires = min(@funds[k] / 2, most_hires) -% min(funds_before[k] / 2, most_hires)
    @garrison[k] +%= hires *% soldier
  }
}

// A wave's strength is between this and three times as much. The first wave is number 0.
inline fn least_wave(wave: Int) -> Int { (8 + 5 * wave) * soldier }

// These two divide by multiplying, which is exact wherever the answer is used.
inline fn quiet_turns_in(damage: u16) -> u16 { fraction_of(damage, 65_536 / quiet_mark + 1) }

inline fn whole_repairs(damage: u16) -> u16 { fraction_of(damage, 65_536 / repair_points + 1) }

// Returns this many 65,536ths of the amount, in one instruction.
inline fn fraction_of(amount: u16, parts: u16) -> u16 { u16((u32(amount) * u32(parts)) >> 16) }

const byte_weights: [i8; 2 * max_lanes] = high_byte_weights()

fn high_byte_weights() -> [i8; 2 * max_lanes] {
  var weights = [i8(0); 2 * max_lanes]
  for k in 0..max_lanes { weights[2 * k + 1] = 64 }
  weights
}

// This is one instruction, vpmaddubsw, where a shift and a mask would be two. The clamp never
// changes a value, but the compiler needs it to recognize that instruction.
inline fn high_bytes_times_64<n>(rolls: [u16; n]) -> [u16; n] {
  var bytes = [u8(0); 2 * n]
  for k in 0..n {
    bytes[2 * k] = u8.wrap(rolls[k])
    bytes[2 * k + 1] = u8(rolls[k] >> 8)
  }

  var products = [u16(0); n]
  for k in 0..n {
    low = i32(bytes[2 * k]) * i32(byte_weights[2 * k])
    high = i32(bytes[2 * k + 1]) * i32(byte_weights[2 * k + 1])
    products[k] = u16.wrap((low + high).clamp(-32_768, 32_767))
  }

  products
}
