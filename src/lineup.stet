// The settings that a finished search has tried, in the shortlist's order, without those that a
// tolerance rules out. There may be millions, so each level's are unpacked a page at a time.
import ./entry { Entry }
import ./level { Level, paused_is_final, times_in }
import ./paused { follows }
import ./ranking { Trial, is_better }
import ./scheduler { Scheduler, levels_share_no_games, paused_went_no_higher }
import ./tolerance { Tolerance }

// A page takes 8 bytes a trial, and may take a pass over the whole level to fill.
const most_pages = 32

pub type Lineup {
  pub readonly search: Scheduler,
  tolerance: Tolerance,
  // Each level's next trials, with the best last. It's empty if none is left.
  pages: List<List<Trial>>,
  pub readonly taken: ProofOnly<List<Entry>> = proof_only([]),
}
  claim @pages.size == @search.levels.size
  claim every number, page in @pages { is_page_of(@search.levels[number], page) }

  // Those that were taken are better than all that are left on their level's page.
  claim every entry in @taken {
    entry.level < @pages.size
      and @search.levels[entry.level].is_paused(entry.trial)
      and every trial in @pages[entry.level] {
        is_better(entry.trial, trial, @search.levels[entry.level].goal)
      }
  }

spec fn is_page_of(level: Level, page: [Trial]) -> Bool {
  every i, trial in page {
    level.is_paused(trial) and every j in 0..i { is_better(trial, page[j], level.goal) }
  }
}

pub spec fn Lineup.has_given(self, candidate: u32) -> Bool {
  any entry in @taken { entry.trial.candidate == candidate }
}

pub fn Lineup.new(take search: Scheduler, tolerance: Tolerance) -> Lineup {
  claim identical(result.search, search) and result.taken == []

  pages = search.levels.map(level => page_after(none, level))
  Lineup { search, tolerance, pages }
}

pub fn Lineup.into_search(take self) -> Scheduler { @search }

spec fn Lineup.is_in_front(self, entry: Entry) -> Bool {
  entry.level < @pages.size
    and @pages[entry.level].last() == entry.trial
    and entry.goal == @search.levels[entry.level].goal
}

// Returns the entry that `pop` would.
pub fn Lineup.peek(self) -> Entry? {
  claim if result is some(entry) { @is_in_front(entry) }

  var first: Entry? = none
  for number, page in @pages {
    entry = Entry {
      trial: page.last() else continue,
      level: number,
      goal: @search.levels[number].goal,
    }

    // The rest of its level are no nearer, and have the same margin, so they're ruled out too.
    if @tolerance.rules_out(entry.trial, entry.goal) { continue }
    if first is some(other) and other.precedes(entry) { continue }
    first = entry
  }

  first
}

pub fn Lineup.pop(edit self) -> Entry? {
  claim result == (old self).peek() and identical(@search, old @search)
  claim @taken == if result is some(entry) { old @taken + [entry] } else { old @taken }

  // No candidate comes up twice, and an entry has all the games that the search gave its candidate.
  claim if result is some(entry) {
    not (old self).has_given(entry.trial.candidate)
      and @search.stopped_by(entry.trial.candidate, entry.goal.games)
  }

  entry = try @peek()
  proof front_is_new(self, entry)
  edit page = @pages[entry.level]
  page.pop()
  if page.is_empty() { page = page_after(entry.trial, @search.levels[entry.level]) }
  @taken = proof_only(@taken + [entry])
  entry
}

fn page_after(last: Trial?, level: Level) -> List<Trial> {
  claim is_page_of(level, result) and every trial in result { follows(trial, last, level.goal) }

  var page = level.best_paused(level.result_count / most_pages + 1, last)
  page.sort_with((a, b) => level.goal.prefers(b, a))
  prove every i, trial in page {
    every j in 0..i { trial.candidate != page[j].candidate }
  } by {
    prove times_in(page, trial.candidate) <= 1
  }

  page
}

proof fn front_is_new(lineup: Lineup, entry: Entry) {
  require lineup.is_in_front(entry)
  claim not lineup.has_given(entry.trial.candidate)
  claim lineup.search.stopped_by(entry.trial.candidate, entry.goal.games)

  search = lineup.search
  prove every earlier in lineup.taken { earlier.trial.candidate != entry.trial.candidate } by {
    paused_is_final(search.levels[entry.level], entry.trial)
    paused_is_final(search.levels[earlier.level], earlier.trial)
    if earlier.level < entry.level {
      paused_went_no_higher(search, earlier.trial, earlier.level, entry.level)
    }

    if entry.level < earlier.level {
      paused_went_no_higher(search, entry.trial, entry.level, earlier.level)
    }
  }

  prove every number, level in search.levels {
    if level.times_entered(entry.trial.candidate) > 0 { level.goal.games <= entry.goal.games }
  } by {
    if number < entry.level { levels_share_no_games(search, number, entry.level) }
    if entry.level < number {
      paused_went_no_higher(search, entry.trial, entry.level, number)
    }
  }
}
