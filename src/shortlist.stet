// Picks the candidates that are surest to be near the target, from all levels.
//
// The highest level alone wouldn't do. It may be empty, or hold a poor candidate that was promoted
// early, when it had few rivals.
import ./level { Level }
import ./ranking { Goal, Trial }
import ./scheduler { Scheduler, paused_went_no_higher }

// A candidate's result at the last level that it finished.
pub data Entry { trial: Trial, level: Size, goal: Goal }

pub fn Entry.percent_won(self) -> F64 { @goal.percent_won(@trial) }

// The 95% margin of error, in percentage points. It's that of a bot that wins half of its games,
// which is the widest, so a short run of all wins or all losses doesn't look certain.
pub fn Entry.margin(self) -> F64 { 98.0 / F64(@goal.games).sqrt() }

pub fn Entry.is_on_target(self) -> Bool { @points_off() <= @margin() }

fn Entry.points_off(self) -> F64 { F64(@goal.miss(@trial)) / F64(@goal.games) }

// The shortlist is ordered by how far from the target each entry might really be, which is its
// distance plus its margin. A tie goes to the lower number.
pub fn Entry.precedes(self, other: Entry) -> Bool {
  order = if @goal.games == other.goal.games {
    (@goal.miss(@trial) - other.goal.miss(other.trial)).sign()
  } else if @goal.games < other.goal.games {
    compare_levels(self, other)
  } else {
    -compare_levels(other, self)
  }

  order < 0 or (order == 0 and @trial.candidate < other.trial.candidate)
}

// Returns -1, 0 or 1, as the shorter trial's distance plus margin is less than, equal to or greater
// than the longer one's. Floats would round a tie either way, so this squares the roots away.
fn compare_levels(short: Entry, long: Entry) -> Int {
  require 0 < short.goal.games < long.goal.games

  // Distances and margins are in points, multiplied by both trials' games.
  (few, many) = (i128(short.goal.games), i128(long.goal.games))
  lead = long.goal.miss(long.trial) * few - short.goal.miss(short.trial) * many
  wide_squared = 98 * 98 * few * many * many
  narrow_squared = 98 * 98 * few * few * many

  // The short trial is nearer by `lead`, so what's left is to compare wide with narrow + lead.
  if lead <= 0 { return 1 }
  lead_squared = lead.checked_mul(lead) else return -1  // That's beyond any margin.

  // Squaring both leaves this to compare with 2 * narrow * lead.
  rest = wide_squared - narrow_squared - lead_squared
  if rest <= 0 { return -1 }

  // Squaring again would overflow, so both sides are divided by 4 * lead_squared. It's only a tie
  // if nothing was rounded off.
  quotient = rest.mul_div(rest, 4 * lead_squared, :floor) else return 1
  if quotient != narrow_squared {
    return if quotient < narrow_squared { -1 } else { 1 }
  }

  if rest.mul_div(rest, 4 * lead_squared, :ceiling) == quotient { 0 } else { 1 }
}

// Returns the first `size` entries, or all of them if there are fewer.
pub fn pick(levels: [Level], size: Int) -> List<Entry> {
  require size >= 1

  var entries = List<Entry>()
  for number, level in levels {
    for trial in level.best_paused(size) {
      entries.push(Entry { trial, level: number, goal: level.goal })
    }
  }

  entries.sort_with((a, b) => a.precedes(b))
  entries.truncate(size)
  entries
}

// Returns a candidate's entry, however it ranks, or none if it's playing or hasn't been tried.
pub fn entry_of(search: Scheduler, candidate: u32) -> Entry? {
  claim (result is not none) == any level in search.levels { level.has_paused(candidate) }
  claim if result is some(entry) {
    entry.trial.candidate == candidate
      and search.levels[entry.level].is_paused(entry.trial)
      and entry.goal == search.levels[entry.level].goal
  }

  // It's never a result that the candidate has since gone on from.
  claim if result is some(entry) {
    every higher in entry.level + 1..search.levels.size {
      search.levels[higher].times_entered(candidate) == 0
    }
  }

  for number, level in search.levels {
    if level.find_paused(candidate) is some(trial) {
      prove every higher in number + 1..search.levels.size {
        search.levels[higher].times_entered(candidate) == 0
      } by {
        paused_went_no_higher(search, trial, number, higher)
      }

      return Entry { trial, level: number, goal: level.goal }
    }
  }

  none
}
