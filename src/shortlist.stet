// Picks the candidates that are surest to be near the target, from all levels.
//
// The highest level alone wouldn't do. It may be empty, or hold a poor candidate that was promoted
// early, when it had few rivals.
import ./entry { Entry }
import ./level { Level }
import ./scheduler { Scheduler, paused_went_no_higher }

// Returns the first `size` entries, or all of them if there are fewer.
pub fn pick(levels: [Level], size: Int) -> List<Entry> {
  require size >= 1

  var entries = List<Entry>()
  for number, level in levels {
    for trial in level.best_paused(size) {
      entries.push(Entry { trial, level: number, goal: level.goal })
    }
  }

  entries.sort_with((a, b) => a.precedes(b))
  entries.truncate(size)
  entries
}

// Returns a candidate's entry, however it ranks, or none if it's playing or hasn't been tried.
pub fn entry_of(search: Scheduler, candidate: u32) -> Entry? {
  claim (result is not none) == any level in search.levels { level.has_paused(candidate) }
  claim if result is some(entry) {
    entry.trial.candidate == candidate
      and search.levels[entry.level].is_paused(entry.trial)
      and entry.goal == search.levels[entry.level].goal
  }

  // It's never a result that the candidate has since gone on from.
  claim if result is some(entry) {
    every higher in entry.level + 1..search.levels.size {
      search.levels[higher].times_entered(candidate) == 0
    }
  }

  for number, level in search.levels {
    if level.find_paused(candidate) is some(trial) {
      prove every higher in number + 1..search.levels.size {
        search.levels[higher].times_entered(candidate) == 0
      } by {
        paused_went_no_higher(search, trial, number, higher)
      }

      return Entry { trial, level: number, goal: level.goal }
    }
  }

  none
}
