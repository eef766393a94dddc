// The settings that a finished search has tried, in the shortlist's order, without those that a
// tolerance rules out. There may be millions, so each level's are unpacked a page at a time.
import ./level { Level }
import ./ranking { Trial }
import ./scheduler { Scheduler }
import ./shortlist { Entry }
import ./tolerance { Tolerance }

// A page takes 8 bytes a trial, and may take a pass over the whole level to fill.
const most_pages = 32

pub type Lineup {
  pub readonly search: Scheduler,
  tolerance: Tolerance,
  // Each level's next trials, with the best last. It's empty if none is left.
  pages: List<List<Trial>>,
}

pub fn Lineup.new(take search: Scheduler, tolerance: Tolerance) -> Lineup {
  pages = search.levels.map(level => page_after(none, level))
  Lineup { search, tolerance, pages }
}

// Returns the entry that `pop` would.
pub fn Lineup.peek(self) -> Entry? {
  var first: Entry? = none
  for number, page in @pages {
    entry = Entry {
      trial: page.last() else continue,
      level: number,
      goal: @search.levels[number].goal,
    }

    // The rest of its level are no nearer, and have the same margin, so they're ruled out too.
    if @tolerance.rules_out(entry.trial, entry.goal) { continue }
    if first is some(other) and other.rank() < entry.rank() { continue }
    first = entry
  }

  first
}

pub fn Lineup.pop(edit self) -> Entry? {
  entry = try @peek()
  edit page = @pages[entry.level]
  page.pop()
  if page.is_empty() { page = page_after(entry.trial, @search.levels[entry.level]) }
  entry
}

fn page_after(last: Trial?, level: Level) -> List<Trial> {
  var page = level.best_paused(level.result_count / most_pages + 1, last)
  page.sort_with((a, b) => level.goal.prefers(b, a))
  page
}
