// Picks the candidates that are surest to be near the target, from all levels.
//
// The highest level alone wouldn't do. It may be empty, or hold a poor candidate that was promoted
// early, when it had few rivals.
part proofs/shortlist

import ./level { Level }
import ./margin { margin_in_points, squared_margin }
import ./ranking { Goal, Trial, is_better }
import ./scheduler { Scheduler, paused_went_no_higher }

// A candidate's result at the last level that it finished.
pub data Entry { trial: Trial, level: Size, goal: Goal }

pub fn Entry.percent_won(self) -> F64 { @goal.percent_won(@trial) }

pub fn Entry.margin(self) -> F64 { margin_in_points(@goal.games) }

// Whether the target is within the entry's margin.
pub fn Entry.is_on_target(self) -> Bool {
  distance = i128(@goal.miss(@trial))
  distance * distance <= squared_margin(@goal.games)
}

// The shortlist is ordered by how far from the target each entry might really be, which is its
// distance plus its margin. A tie goes to the lower number.
pub fn Entry.precedes(self, other: Entry) -> Bool {
  claim if @goal == other.goal { result == is_better(@trial, other.trial, @goal) }

  order = if @goal.games == other.goal.games {
    (@goal.miss(@trial) - other.goal.miss(other.trial)).sign()
  } else if @goal.games < other.goal.games {
    compare_levels(self, other)
  } else {
    -compare_levels(other, self)
  }

  order < 0 or (order == 0 and @trial.candidate < other.trial.candidate)
}

// Compares two entries' distance plus margin. Floats would round a tie either way, so this squares
// the roots away. Like the comparisons below, it returns -1, 0 or 1 for less, equal or greater.
fn compare_levels(short: Entry, long: Entry) -> Int {
  require 0 < short.goal.games < long.goal.games

  // Distances and margins are in points, multiplied by both trials' games. The short trial has the
  // wider margin, and is nearer by `lead`.
  (few, many) = (i128(short.goal.games), i128(long.goal.games))
  lead = long.goal.miss(long.trial) * few - short.goal.miss(short.trial) * many
  wide_squared = squared_margin(short.goal.games) * many * many
  narrow_squared = squared_margin(long.goal.games) * few * few
  compare_roots(wide_squared, narrow_squared, lead)
}

// Compares one square root with a smaller one plus `lead`.
fn compare_roots(wide_squared: i128, narrow_squared: i128, lead: i128) -> Int {
  require 0 < narrow_squared < wide_squared
  claim result == root_order(wide_squared, narrow_squared, lead)

  if lead <= 0 { return 1 }
  lead_squared = lead.checked_mul(lead) else return -1  // Then it's larger than any root.

  // Squaring both sides leaves this to compare with 2 * lead * narrow, and those are squared again.
  rest = wide_squared - narrow_squared - lead_squared
  if rest <= 0 { -1 } else { compare_square(rest, 4 * lead_squared, narrow_squared) }
}

// Compares n * n with a * b, though neither may fit in an i128.
fn compare_square(n: i128, a: i128, b: i128) -> Int {
  require n > 0 and a > 0 and b > 0
  claim result == compare(n * n, a * b)

  (small, large) = (min(a, b), max(a, b))
  if n > large { return 1 }
  prove a * b == small * large
  floor = n.mul_div(n, large, :floor) else never
  prove floor * large <= n * n < (floor + 1) * large
  if floor < small { return -1 }
  if floor > small { return 1 }
  ceiling = n.mul_div(n, large, :ceiling) else never
  if ceiling > small { 1 } else { 0 }
}

// Returns the first `size` entries, or all of them if there are fewer.
pub fn pick(levels: [Level], size: Int) -> List<Entry> {
  require size >= 1

  var entries = List<Entry>()
  for number, level in levels {
    for trial in level.best_paused(size) {
      entries.push(Entry { trial, level: number, goal: level.goal })
    }
  }

  entries.sort_with((a, b) => a.precedes(b))
  entries.truncate(size)
  entries
}

// Returns a candidate's entry, however it ranks, or none if it's playing or hasn't been tried.
pub fn entry_of(search: Scheduler, candidate: u32) -> Entry? {
  claim (result is not none) == any level in search.levels { level.has_paused(candidate) }
  claim if result is some(entry) {
    entry.trial.candidate == candidate
      and search.levels[entry.level].is_paused(entry.trial)
      and entry.goal == search.levels[entry.level].goal
  }

  // It's never a result that the candidate has since gone on from.
  claim if result is some(entry) {
    every higher in entry.level + 1..search.levels.size {
      search.levels[higher].times_entered(candidate) == 0
    }
  }

  for number, level in search.levels {
    if level.find_paused(candidate) is some(trial) {
      prove every higher in number + 1..search.levels.size {
        search.levels[higher].times_entered(candidate) == 0
      } by {
        paused_went_no_higher(search, trial, number, higher)
      }

      return Entry { trial, level: number, goal: level.goal }
    }
  }

  none
}

// The order is exact. A claim has no square roots, so this takes any fraction that lies from a's
// distance plus margin up to b's. Then a comes first, unless both are right on that fraction.
pub proof fn order_is_exact(a: Entry, b: Entry, numerator: Int, denominator: Int) {
  require a.goal.games > 0 and b.goal.games > 0 and denominator > 0
  require a.side_of(numerator, denominator) <= 0 <= b.side_of(numerator, denominator)

  spec is_tie = a.side_of(numerator, denominator) == b.side_of(numerator, denominator)
  claim a.precedes(b) == (not is_tie or a.trial.candidate < b.trial.candidate)
  claim b.precedes(a) == (is_tie and b.trial.candidate < a.trial.candidate)

  if a.goal.games < b.goal.games { levels_agree(a, b, numerator, denominator) }
  if b.goal.games < a.goal.games { levels_agree(b, a, numerator, denominator) }
  if a.goal.games == b.goal.games { level_agrees(a, b, numerator, denominator) }
}

// Compares the entry's distance plus margin with a fraction.
spec fn Entry.side_of(self, numerator: Int, denominator: Int) -> Int {
  compare_root(98 * 98 * @goal.games * denominator * denominator, @room(numerator, denominator))
}

// The fraction minus the distance, multiplied by the games and the denominator.
spec fn Entry.room(self, numerator: Int, denominator: Int) -> Int {
  numerator * @goal.games - @distance() * denominator
}

spec fn Entry.distance(self) -> Int { (100 * @trial.wins - @goal.target * @goal.games).abs() }

// Compares sqrt(square) with n.
spec fn compare_root(square: Int, n: Int) -> Int {
  if n < 0 { 1 } else { compare(square, n * n) }
}

spec fn compare(a: Int, b: Int) -> Int {
  if a < b { -1 } else if a == b { 0 } else { 1 }
}
