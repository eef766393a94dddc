// A candidate's result, and how it ranks against one from any level.
part proofs/entry

import ./margin { margin_in_points, squared_margin }
import ./ranking { Goal, Trial, is_better }
import ./roots { compare_root_gap, order_of, root_gap_order, root_order }

// A candidate's result at the last level that it finished.
pub data Entry { trial: Trial, level: Size, goal: Goal }

pub fn Entry.percent_won(self) -> F64 { @goal.percent_won(@trial) }

pub fn Entry.margin(self) -> F64 { margin_in_points(@goal.games) }

// Whether the target is within the entry's margin.
pub fn Entry.is_on_target(self) -> Bool {
  distance = i128(@goal.miss(@trial))
  distance * distance <= squared_margin(@goal.games)
}

// The shortlist is ordered by how far from the target each entry might really be, which is its
// distance plus its margin. A tie goes to the lower number.
pub fn Entry.precedes(self, other: Entry) -> Bool {
  claim if @goal == other.goal { result == is_better(@trial, other.trial, @goal) }

  order = if @goal.games == other.goal.games {
    (@goal.miss(@trial) - other.goal.miss(other.trial)).sign()
  } else if @goal.games < other.goal.games {
    compare_short_with_long(self, other)
  } else {
    -compare_short_with_long(other, self)
  }

  order < 0 or (order == 0 and @trial.candidate < other.trial.candidate)
}

// Compares two entries' distance plus margin exactly, and returns -1, 0 or 1 for less, equal or
// greater.
fn compare_short_with_long(short: Entry, long: Entry) -> Int {
  require 0 < short.goal.games < long.goal.games

  // Distances and margins are in points, multiplied by both trials' games. The short trial has the
  // wider margin, and is nearer by `lead`.
  (few, many) = (i128(short.goal.games), i128(long.goal.games))
  lead = long.goal.miss(long.trial) * few - short.goal.miss(short.trial) * many
  wide_squared = squared_margin(short.goal.games) * many * many
  narrow_squared = squared_margin(long.goal.games) * few * few
  compare_root_gap(wide_squared, narrow_squared, lead)
}

// The order is exact. A claim has no square roots, so this takes any fraction that lies from a's
// distance plus margin up to b's. Then a comes first, unless both are right on that fraction.
pub proof fn order_is_exact(a: Entry, b: Entry, numerator: Int, denominator: Int) {
  require a.goal.games > 0 and b.goal.games > 0 and denominator > 0
  require a.side_of(numerator, denominator) <= 0 <= b.side_of(numerator, denominator)

  spec is_tie = a.side_of(numerator, denominator) == b.side_of(numerator, denominator)
  claim a.precedes(b) == (not is_tie or a.trial.candidate < b.trial.candidate)
  claim b.precedes(a) == (is_tie and b.trial.candidate < a.trial.candidate)

  if a.goal.games < b.goal.games { exact_across_levels(a, b, numerator, denominator) }
  if b.goal.games < a.goal.games { exact_across_levels(b, a, numerator, denominator) }
  if a.goal.games == b.goal.games { exact_within_a_level(a, b, numerator, denominator) }
}

// Compares the entry's distance plus margin with a fraction.
spec fn Entry.side_of(self, numerator: Int, denominator: Int) -> Int {
  root_order(98 * 98 * @goal.games * denominator * denominator, @room(numerator, denominator))
}

// The fraction minus the distance, multiplied by the games and the denominator.
spec fn Entry.room(self, numerator: Int, denominator: Int) -> Int {
  numerator * @goal.games - @distance() * denominator
}

spec fn Entry.distance(self) -> Int { (100 * @trial.wins - @goal.target * @goal.games).abs() }
