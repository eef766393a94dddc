// Confirms a finished search's best settings on fresh games. Several checks may be out at once, but
// one is only given out if it would be due even were all of those confirmed. So the same checks are
// played, whatever order their results come in.
import ./entry { Entry }
import ./lineup { Lineup }
import ./ranking { Goal, Trial }
import ./scheduler { Job, Scheduler }
import ./tolerance { Tolerance }

// To confirm `places` settings. The budget is for the search and the checks together.
pub data Terms { tolerance: Tolerance, places: Int, budget: Int } where places >= 1

pub type Checks {
  pub readonly terms: Terms,
  pub readonly goal: Goal,  // That of one check, on its own games.
  pub readonly lineup: Lineup,
  games_left: Int,
  playing_count: Int = 0,
  pub readonly result_count: Int = 0,
  pub readonly confirmed: List<Entry> = [],
}
  claim @goal.games == @terms.tolerance.check_games()
    and @goal.target == @lineup.search.levels[0].goal.target

  // The search and the checks together keep to the budget.
  claim @games_left == @terms.budget - @games_spent() and @games_left >= 0

  // Even if all that are out were confirmed, none of them would have been played in vain.
  claim @playing_count >= 0 and @confirmed.size + @playing_count <= @terms.places

  claim every entry in @confirmed {
    entry.goal == @goal and @terms.tolerance.holds_whole_margin(entry.trial, @goal)
  }

// Games played plus games assigned, by the search and the checks.
spec fn Checks.games_spent(self) -> Int {
  @lineup.search.spent + (@result_count + @playing_count) * @goal.games
}

pub type Ending = shortlist_full | none_left | out_of_budget

pub fn Checks.new(take search: Scheduler, terms: Terms) -> Checks {
  require search.spent <= terms.budget
  claim result.terms == terms and result.games_spent() == search.spent and result.confirmed == []
  claim identical(result.lineup.search, search)

  Checks {
    terms,
    goal: Goal { games: terms.tolerance.check_games(), target: search.levels[0].goal.target },
    games_left: terms.budget - search.spent,
    lineup: Lineup.new(search, terms.tolerance),
  }
}

// Whether `next_job` would return one.
pub fn Checks.has_job(self) -> Bool {
  @confirmed.size + @playing_count < @terms.places
    and @goal.games <= @games_left
    and @lineup.peek() is not none
}

// A check is a job for the games that follow a candidate's last. Its level is the search's.
pub fn Checks.next_job(edit self) -> Job? {
  claim (result is not none) == (old self).has_job()
  claim @terms == old @terms and @confirmed == old @confirmed
  claim @games_spent()
    == (old self).games_spent() + if result is some(job) { job.to - job.from } else { 0 }
  claim if result is some(job) { job.to - job.from == @goal.games }

  // A candidate has one check at most, and on none of the games that the search gave it.
  claim if result is some(job) {
    not (old @lineup).has_given(job.candidate)
      and @lineup.has_given(job.candidate)
      and @lineup.search.stopped_by(job.candidate, job.from)
  }

  claim (old @lineup).taken.is_prefix_of(@lineup.taken)
    and identical(@lineup.search, old @lineup.search)

  if not @has_job() { return none }
  Entry { trial, level, goal } = try @lineup.pop()
  @games_left -= @goal.games
  @playing_count += 1
  Job { candidate: trial.candidate, level, from: goal.games, to: goal.games + @goal.games }
}

pub fn Checks.awaits_result(self) -> Bool { @playing_count > 0 }

pub fn Checks.record(edit self, job: Job, wins: u32) {
  require @awaits_result() and wins <= @goal.games
  claim @games_spent() == (old self).games_spent() and identical(@lineup, old @lineup)
  claim @terms == old @terms

  // It's judged on the check's wins alone.
  spec fresh = Trial { candidate: job.candidate, wins }
  claim @confirmed
    == if @terms.tolerance.holds_whole_margin(fresh, @goal) {
      old @confirmed + [Entry { trial: fresh, level: job.level, goal: @goal }]
    } else {
      old @confirmed
    }

  @playing_count -= 1
  @result_count += 1
  trial = Trial { candidate: job.candidate, wins }
  if @terms.tolerance.confirms(trial, @goal) {
    @confirmed.push(Entry { trial, level: job.level, goal: @goal })
  }
}

pub fn Checks.games_played(self) -> Int { @result_count * Int(@goal.games) }

// The confirmed settings, with their checks' wins. Their margins are equal, so the nearest is
// first.
pub fn Checks.shortlist(self) -> List<Entry> {
  claim is_permutation(result, @confirmed)

  var entries = copy @confirmed
  entries.sort_with((a, b) => a.precedes(b))
  entries
}

pub fn Checks.ending(self) -> Ending {
  require not @has_job() and not @awaits_result()

  if @confirmed.size == @terms.places { return :shortlist_full }
  if @lineup.peek() is none { :none_left } else { :out_of_budget }
}

// A search may be large, so it's handed back and not copied.
pub fn Checks.into_search(take self) -> Scheduler { @lineup.into_search() }

// How the checks went, once they've ended.
pub data Tally {
  tolerance: Tolerance,
  checked: Int,
  confirmed: Int,
  games_played: Int,
  ending: Ending,
}

pub fn Checks.tally(self) -> Tally {
  claim result.checked == @result_count and result.confirmed == @confirmed.size

  Tally {
    tolerance: @terms.tolerance,
    checked: @result_count,
    confirmed: @confirmed.size,
    games_played: @games_played(),
    ending: @ending(),
  }
}

// A margin is wrong about one time in this many.
const checks_per_fluke = 20

pub fn Tally.may_be_luck(self) -> Bool {
  claim result == (@confirmed > 0 and @checked / @confirmed >= 20)

  @confirmed > 0 and @checked >= checks_per_fluke * @confirmed
}
