// The settings inside the designer's ranges, in a shuffled order. A candidate is just a position in
// that order, so nothing has to store its setting, or remember which settings have been tried.
import ./mix
import ./skirmish { Setting }

const shuffle_rounds = 4

// The whole numbers from `low` to `high`, including both.
pub data Range { low: Int, high: Int } where low <= high

pub Range is Shown {
  fn text(self) -> Text {
    if @low == @high { "{@low}" } else { "{@low}..{@high}" }
  }
}

pub Range is FromText {
  misfit = "has to be a whole number, or LOW..HIGH with the lower number first"

  fn read(text: Str) -> Range? {
    (first, rest) = text.cut_text("..")
    low = try first.to_int()
    high = if rest is some(last) { try last.to_int() } else { low }
    if low <= high { Range { low, high } } else { none }
  }
}

pub fn Range.has(self, value: Int) -> Bool { @low <= value <= @high }

fn Range.count(self) -> Int { @high - @low + 1 }

pub type GoldRange = Range
  where 0 <= it.low and it.high <= skirmish.max_gold, "has to be within 0..10000"

pub type ReinforcementsRange = Range
  where 0 <= it.low and it.high <= skirmish.max_reinforcements, "has to be within 0..500"

pub type TimingRange = Range
  where 1 <= it.low and it.high <= skirmish.last_turn, "has to be within 1..60"

pub data Space {
  gold: GoldRange,
  reinforcements: ReinforcementsRange,
  timing: TimingRange,
  seed: u64,
}

// The widest ranges have about 300 million settings.
pub fn Space.setting_count(self) -> u32 {
  u32(@gold.count() * @reinforcements.count() * @timing.count())
}

pub fn Space.setting(self, candidate: u32) -> Setting {
  require candidate < @setting_count()
  claim @gold.has(result.gold)
  claim @reinforcements.has(result.reinforcements)
  claim @timing.has(result.timing)

  index = Int(shuffled(candidate, @setting_count(), @seed))
  rest = index / @gold.count()
  prove rest < @reinforcements.count() * @timing.count()
  Setting {
    gold: @gold.low + index % @gold.count(),
    reinforcements: @reinforcements.low + rest % @reinforcements.count(),
    timing: @timing.low + rest / @reinforcements.count(),
  }
}

// Returns the number at this position in a shuffle of `0..count`.
//
// Each step of a round can be undone, so the rounds shuffle all numbers of `width` bits. Repeating
// them until the number is below `count` shuffles just those, in under two passes on average.
fn shuffled(position: u32, count: u32, seed: u64) -> u32 {
  require position < count
  claim result < count

  width = (count - 1).bit_width()
  mask = (u64(1) << width) - 1
  var number = u64(position)
  loop {
    for round in 1..=shuffle_rounds {
      key = mix.nth(seed, u64(round))
      number = (number *% (key | 1) +% (key >> 32)) & mask
      number ^= number >> (width / 2 + 1)
    }

    if number < count { return u32(number) }
  }
}
