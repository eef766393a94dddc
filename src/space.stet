// The settings inside the designer's ranges, in a shuffled order. A candidate is just a position in
// that order, so nothing has to store its setting, or remember which settings have been tried.
import ./shuffle
import ./skirmish { Setting }

// The candidate that a search tries first, and that `Space.led_by` chooses.
pub const first_candidate: u32 = 0

pub fn candidate_name(candidate: u32) -> Text { "#{Int(candidate) + 1}" }

// `low`, `low + step` and so on, never past `high`.
pub data Range { low: Int, high: Int, step: Int = 1 } where low <= high, step >= 1

pub Range is Shown {
  fn text(self) -> Text {
    if @step > 1 { return "{@low}..{@high}/{@step}" }
    if @low == @high { "{@low}" } else { "{@low}..{@high}" }
  }
}

pub Range is FromText {
  misfit = "has to be a whole number, or LOW..HIGH with the lower number first, or LOW..HIGH/STEP with a whole STEP from 1"

  fn read(text: Str) -> Range? {
    (first, rest) = text.cut_text("..")
    low = try first.to_int()
    (last, step_text) = (rest else return Range { low, high: low }).cut('/')
    high = try last.to_int()
    step = if step_text is some(digits) { try digits.to_int() } else { 1 }
    if low <= high and step >= 1 { Range { low, high, step } } else { none }
  }
}

pub fn Range.has(self, value: Int) -> Bool {
  @low <= value <= @high and (value - @low) % @step == 0
}

fn Range.count(self) -> Int { (@high - @low) / @step + 1 }

fn Range.nth(self, position: Int) -> Int { @low + position * @step }

fn Range.position_of(self, value: Int) -> Int { (value - @low) / @step }

pub type GoldRange = Range
  where 0 <= it.low and it.high <= skirmish.max_gold, "has to be within 0..10000"

pub type ReinforcementsRange = Range
  where 0 <= it.low and it.high <= skirmish.max_reinforcements, "has to be within 0..500"

pub type TimingRange = Range
  where 1 <= it.low and it.high <= skirmish.last_turn, "has to be within 1..60"

// Every job looks up a setting, so the ranges' values are counted just once.
pub type Space {
  pub readonly gold: GoldRange,
  pub readonly reinforcements: ReinforcementsRange,
  pub readonly timing: TimingRange,
  pub readonly seed: u64,
  golds: Count,
  armies: Count,
  turns: Count,
  lead: u32 = 0,  // The setting at this position in the shuffle goes first.
}
  claim @golds == @gold.count() and @armies == @reinforcements.count() and @turns == @timing.count()
  claim @lead < @golds * @armies * @turns

type Count = Int where 1 <= it <= skirmish.max_gold + 1

pub fn Space.new(
  gold: GoldRange,
  reinforcements: ReinforcementsRange,
  timing: TimingRange,
  seed: u64,
) -> Space {
  Space {
    gold,
    reinforcements,
    timing,
    seed,
    golds: gold.count(),
    armies: reinforcements.count(),
    turns: timing.count(),
  }
}

// The widest ranges have about 300 million settings.
pub fn Space.setting_count(self) -> u32 { u32(@golds * @armies * @turns) }

pub fn Space.setting(self, candidate: u32) -> Setting {
  require candidate < @setting_count()
  claim @gold.has(result.gold)
  claim @reinforcements.has(result.reinforcements)
  claim @timing.has(result.timing)

  @setting_at(Int(shuffle.nth(@position(candidate), @setting_count(), @seed)))
}

// Makes this setting the first candidate. The others follow in the shuffle's order.
pub fn Space.led_by(self, first: Setting) -> Space {
  require @gold.has(first.gold)
  require @reinforcements.has(first.reinforcements)
  require @timing.has(first.timing)
  claim result.setting(0) == first

  Space { ..self, lead: shuffle.position_of(u32(@index_of(first)), @setting_count(), @seed) }
}

// No setting is tried twice.
pub proof fn settings_differ(space: Space, a: u32, b: u32) {
  require a < space.setting_count() and b < space.setting_count() and a != b
  claim space.setting(a) != space.setting(b)

  shuffle.never_repeats(space.position(a), space.position(b), space.setting_count(), space.seed)
}

// Where a candidate is in the shuffle. Those that the lead overtook have each moved back by one.
inline fn Space.position(self, candidate: u32) -> u32 {
  if candidate > @lead { candidate } else if candidate == 0 { @lead } else { candidate - 1 }
}

// The settings before they're shuffled.
inline fn Space.setting_at(self, index: Size) -> Setting {
  proved require index < @setting_count()
  claim @index_of(result) == index

  rest = index / @golds
  Setting {
    gold: @gold.nth(index % @golds),
    reinforcements: @reinforcements.nth(rest % @armies),
    timing: @timing.nth(rest / @armies),
  }
}

fn Space.index_of(self, setting: Setting) -> Int {
  rest = @timing.position_of(setting.timing) * @armies
    + @reinforcements.position_of(setting.reinforcements)
  rest * @golds + @gold.position_of(setting.gold)
}
