// Picks the candidates that are surest to be near the target, from all levels.
//
// The highest level alone wouldn't do. It may be empty, or hold a poor candidate that was promoted
// early, when it had few rivals.
import ./level { Level }
import ./ranking { Goal, Trial }
import ./scheduler { Scheduler, paused_went_no_higher }

// A candidate's result at the last level that it finished.
pub data Entry { trial: Trial, level: Size, goal: Goal }

pub fn Entry.percent_won(self) -> F64 { @goal.percent_won(@trial) }

// The 95% margin of error, in percentage points. It's that of a bot that wins half of its games,
// which is the widest, so a short run of all wins or all losses doesn't look certain.
pub fn Entry.margin(self) -> F64 { 98.0 / F64(@goal.games).sqrt() }

pub fn Entry.is_on_target(self) -> Bool { @points_off() <= @margin() }

fn Entry.points_off(self) -> F64 { F64(@goal.miss(@trial)) / F64(@goal.games) }

// The shortlist is ordered by how far from the target each entry might really be.
pub fn Entry.rank(self) -> (F64, u32) { (@points_off() + @margin(), @trial.candidate) }

// Returns the first `size` entries, or all of them if there are fewer.
pub fn pick(levels: [Level], size: Int) -> List<Entry> {
  require size >= 1

  var entries = List<Entry>()
  for number, level in levels {
    for trial in level.best_paused(size) {
      entries.push(Entry { trial, level: number, goal: level.goal })
    }
  }

  entries.sort_by(entry => entry.rank())
  entries.truncate(size)
  entries
}

// Returns a candidate's entry, however it ranks, or none if it's playing or hasn't been tried.
pub fn entry_of(search: Scheduler, candidate: u32) -> Entry? {
  claim (result is not none) == any level in search.levels { level.has_paused(candidate) }
  claim if result is some(entry) {
    entry.trial.candidate == candidate
      and search.levels[entry.level].is_paused(entry.trial)
      and entry.goal == search.levels[entry.level].goal
  }

  // It's never a result that the candidate has since gone on from.
  claim if result is some(entry) {
    every higher in entry.level + 1..search.levels.size {
      search.levels[higher].times_entered(candidate) == 0
    }
  }

  for number, level in search.levels {
    if level.find_paused(candidate) is some(trial) {
      prove every higher in number + 1..search.levels.size {
        search.levels[higher].times_entered(candidate) == 0
      } by {
        paused_went_no_higher(search, trial, number, higher)
      }

      return Entry { trial, level: number, goal: level.goal }
    }
  }

  none
}
