// The settings inside the designer's ranges, in a shuffled order. A candidate is just a position in
// that order, so nothing has to store its setting, or remember which settings have been tried.
import ./shuffle
import ./skirmish { Setting }

// The whole numbers from `low` to `high`, including both.
pub data Range { low: Int, high: Int } where low <= high

pub Range is Shown {
  fn text(self) -> Text {
    if @low == @high { "{@low}" } else { "{@low}..{@high}" }
  }
}

pub Range is FromText {
  misfit = "has to be a whole number, or LOW..HIGH with the lower number first"

  fn read(text: Str) -> Range? {
    (first, rest) = text.cut_text("..")
    low = try first.to_int()
    high = if rest is some(last) { try last.to_int() } else { low }
    if low <= high { Range { low, high } } else { none }
  }
}

pub fn Range.has(self, value: Int) -> Bool { @low <= value <= @high }

fn Range.count(self) -> Int { @high - @low + 1 }

pub type GoldRange = Range
  where 0 <= it.low and it.high <= skirmish.max_gold, "has to be within 0..10000"

pub type ReinforcementsRange = Range
  where 0 <= it.low and it.high <= skirmish.max_reinforcements, "has to be within 0..500"

pub type TimingRange = Range
  where 1 <= it.low and it.high <= skirmish.last_turn, "has to be within 1..60"

pub data Space {
  gold: GoldRange,
  reinforcements: ReinforcementsRange,
  timing: TimingRange,
  seed: u64,
}

// The widest ranges have about 300 million settings.
pub fn Space.setting_count(self) -> u32 {
  u32(@gold.count() * @reinforcements.count() * @timing.count())
}

pub fn Space.setting(self, candidate: u32) -> Setting {
  require candidate < @setting_count()
  claim @gold.has(result.gold)
  claim @reinforcements.has(result.reinforcements)
  claim @timing.has(result.timing)

  @setting_at(Int(shuffle.nth(candidate, @setting_count(), @seed)))
}

// No setting is tried twice.
pub proof fn settings_differ(space: Space, a: u32, b: u32) {
  require a < space.setting_count() and b < space.setting_count() and a != b
  claim space.setting(a) != space.setting(b)

  shuffle.never_repeats(a, b, space.setting_count(), space.seed)
}

// The settings before they're shuffled.
inline fn Space.setting_at(self, index: Size) -> Setting {
  proved require index < @setting_count()
  claim @index_of(result) == index

  rest = index / @gold.count()
  prove rest < @reinforcements.count() * @timing.count()
  Setting {
    gold: @gold.low + index % @gold.count(),
    reinforcements: @reinforcements.low + rest % @reinforcements.count(),
    timing: @timing.low + rest / @reinforcements.count(),
  }
}

spec fn Space.index_of(self, setting: Setting) -> Int {
  rest = (setting.timing - @timing.low) * @reinforcements.count()
    + setting.reinforcements
    - @reinforcements.low
  rest * @gold.count() + setting.gold - @gold.low
}
