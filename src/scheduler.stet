// Asynchronous successive halving. It decides what a free worker does next, from the results that
// are in so far, and never waits for the rest.
import ./level { Level, Seat, paused_is_final }
import ./ranking { Factor, Goal, Percent, Trial }

pub data Plan {
  target: Percent,
  budget: Int,
  factor: Factor,
  level_games: LevelGames,
  candidate_count: u32,
} where budget >= 0

pub spec fn Plan.allows_a_trial(self) -> Bool {
  @candidate_count > 0 and @level_games[0] <= @budget
}

// How many games a candidate has played in all by the end of each level.
pub type LevelGames = List<u32>
  where it.size > 0, it[0] > 0, every i in 1..it.size { it[i - 1] < it[i] }

// An order to play a candidate's games that are numbered `from..to`.
pub data Job { candidate: u32, level: Size, from: u32, to: u32, seat: Seat = 0 }

pub type Scheduler {
  pub readonly budget: Int,
  pub readonly spent: Int,  // Games played plus games assigned.
  pub readonly candidate_count: u32,
  pub readonly started: u32,  // The candidates below this number have been given their first job.
  pub readonly levels: List<Level>,
}
  claim @spent == @levels.sum(level => level.games_spent()) and 0 <= @spent <= @budget

  // Each level's games begin where those of the level below end.
  claim @levels.size > 0 and @levels[0].from == 0
  claim every i in 1..@levels.size { @levels[i].from == @levels[i - 1].goal.games }

  // The only way into a level above the first is by promotion from the one below.
  claim @started <= @candidate_count
  claim every candidate: u32 {
    @levels[0].times_entered(candidate) == Int(candidate < @started)
  }
  claim every i in 1..@levels.size {
    every candidate: u32 {
      @levels[i].times_entered(candidate) == @levels[i - 1].times_promoted(candidate)
    }
  }

  // Nobody is promoted from the last level.
  claim @levels[@levels.size - 1].promoted.made == []

  // A candidate begins with no wins, and enters each later level with just those that it left the
  // one below with.
  claim every trial in @levels[0].entrants { trial.wins == 0 }
  claim every i in 1..@levels.size { @levels[i].entrants == @levels[i - 1].promoted.trials() }

// Whether `job` is the games of one level, and they've now been counted against the budget.
spec fn Scheduler.has_assigned(self, job: Job, before: Scheduler) -> Bool {
  @levels.size == before.levels.size
    and job.level < @levels.size
    and job.from == @levels[job.level].from
    and job.to == @levels[job.level].goal.games
    and @spent == before.spent + job.to - job.from
}

spec fn Scheduler.is_first_entry(self, job: Job, before: Scheduler) -> Bool {
  job.level < min(@levels.size, before.levels.size)
    and before.levels[job.level].times_entered(job.candidate) == 0
    and @levels[job.level].times_entered(job.candidate) == 1
}

// Whether `job` begins with no wins, or else carries on from a trial that could be promoted.
spec fn Scheduler.carries_on(self, job: Job, before: Scheduler) -> Bool {
  if job.level >= min(@levels.size, before.levels.size) { return false }
  if job.level == 0 {
    return @levels[0].is_playing(Trial { candidate: job.candidate, wins: 0 })
  }

  any trial: Trial {
    trial.candidate == job.candidate
      and before.levels[job.level - 1].may_promote(trial)
      and @levels[job.level].is_playing(trial)
  }
}

// Whether the rules allow a job at this level now: its games fit in the budget, and there's a
// candidate to play them.
pub spec fn Scheduler.allows_job_at(self, level: Int) -> Bool {
  0 <= level < @levels.size
    and @spent + @levels[level].goal.games - @levels[level].from <= @budget
    and if level == 0 { @started < @candidate_count } else { @levels[level - 1].has_promotion() }
}

pub spec fn Scheduler.allows_job(self) -> Bool {
  any level in 0..@levels.size { @allows_job_at(level) }
}

// Whether some job has been given out, and its result isn't in.
pub spec fn Scheduler.has_job_out(self) -> Bool {
  any level in @levels { level.results.size < level.entrants.size }
}

spec fn Scheduler.has_same_trials(self, other: Scheduler) -> Bool {
  @budget == other.budget
    and @candidate_count == other.candidate_count
    and @spent == other.spent
    and @started == other.started
    and @levels.size == other.levels.size
    and every i, level in @levels { level.has_same_trials(other.levels[i]) }
}

spec fn Scheduler.has_same_results(self, other: Scheduler) -> Bool {
  @levels.size == other.levels.size
    and every i, level in @levels { level.results == other.levels[i].results }
}

spec fn Scheduler.follows(self, plan: Plan) -> Bool {
  @budget == plan.budget
    and @candidate_count == plan.candidate_count
    and @levels.size == plan.level_games.size
    and every i, level in @levels {
      level.goal == Goal { games: plan.level_games[i], target: plan.target }
        and level.factor == plan.factor
    }
}

// A candidate enters a level at most once, so with this, it's never given the same game twice.
pub proof fn levels_share_no_games(scheduler: Scheduler, lower: Size, higher: Size) {
  require lower < higher < scheduler.levels.size
  claim scheduler.levels[lower].goal.games <= scheduler.levels[higher].from

  if lower < higher - 1 { levels_share_no_games(scheduler, lower, higher - 1) }
}

// A paused candidate has gone no further, so the games after its level's are fresh.
pub proof fn paused_went_no_higher(scheduler: Scheduler, trial: Trial, level: Size, higher: Size) {
  require level < higher < scheduler.levels.size and scheduler.levels[level].is_paused(trial)
  claim scheduler.levels[higher].times_entered(trial.candidate) == 0

  paused_is_final(scheduler.levels[level], trial)
  if level < higher - 1 { paused_went_no_higher(scheduler, trial, level, higher - 1) }
}

// A search that could afford one trial doesn't end without a result for its first candidate.
pub proof fn first_candidate_is_tried(scheduler: Scheduler, plan: Plan) {
  require scheduler.follows(plan) and plan.allows_a_trial()
  require not scheduler.allows_job() and not scheduler.has_job_out()
  claim any level in scheduler.levels { level.has_paused(0) }

  prove if scheduler.started == 0 { scheduler.spent == 0 } by {
    nobody_entered(scheduler, scheduler.levels.size - 1)
    prove every level in scheduler.levels { level.games_spent() == 0 }
  }

  entrant_ends_paused(scheduler, 0, 0)
}

proof fn nobody_entered(scheduler: Scheduler, highest: Size) {
  require scheduler.started == 0 and highest < scheduler.levels.size
  claim every i in 0..highest + 1 { scheduler.levels[i].entrants.size == 0 }

  if highest > 0 { nobody_entered(scheduler, highest - 1) }
  level = scheduler.levels[highest]
  if level.entrants.size > 0 { prove level.times_entered(level.entrants[0].candidate) > 0 }
}

proof fn entrant_ends_paused(scheduler: Scheduler, candidate: u32, level: Size) {
  require level < scheduler.levels.size and scheduler.levels[level].times_entered(candidate) > 0
  require not scheduler.has_job_out()
  claim any last in scheduler.levels { last.has_paused(candidate) }
  decreases scheduler.levels.size - level

  if not scheduler.levels[level].has_paused(candidate) {
    entrant_ends_paused(scheduler, candidate, level + 1)
  }
}

// Whether the search gave the candidate no game that's numbered `from` or later.
pub spec fn Scheduler.stopped_by(self, candidate: u32, from: Int) -> Bool {
  every level in @levels {
    if level.times_entered(candidate) > 0 { level.goal.games <= from }
  }
}

pub fn Scheduler.new(plan: Plan) -> Scheduler {
  claim result.follows(plan) and result.spent == 0

  var levels = List<Level>(), from: u32 = 0
  for at, games in plan.level_games {
    invariant levels.size == at and from == if at == 0 { 0 } else { plan.level_games[at - 1] }
    invariant every i, level in levels {
      level.entrants == []
        and level.promoted.made == []
        and level.games_spent() == 0
        and level.from == (if i == 0 { 0 } else { plan.level_games[i - 1] })
        and level.goal == Goal { games: plan.level_games[i], target: plan.target }
        and level.factor == plan.factor
    }

    levels.push(Level.new(from, Goal { games, target: plan.target }, plan.factor))
    from = games
  }

  Scheduler {
    budget: plan.budget,
    spent: 0,
    candidate_count: plan.candidate_count,
    started: 0,
    levels,
  }
}

// Promotes a candidate to the highest level that it can, or else starts a new one. It passes over a
// level whose games don't all fit in the budget, so the trials in a level are always comparable.
pub fn Scheduler.next_job(edit self) -> Job? {
  claim (result is not none) == (old self).allows_job()
  claim if result is some(job) {
    every higher in job.level + 1..@levels.size { not (old self).allows_job_at(higher) }
  }

  claim if result is some(job) { @has_assigned(job, old self) } else { @spent == old @spent }
  claim if result is some(job) { @is_first_entry(job, old self) }
  claim if result is some(job) { @carries_on(job, old self) }
  claim if result is none { @has_same_trials(old self) }
  claim @has_same_results(old self)
  claim every plan: Plan {
    if (old self).follows(plan) { @follows(plan) }
  }

  for level in reverse 1..@levels.size {
    invariant @has_same_trials(old self)
    invariant every higher in level..@levels.size { not (old self).allows_job_at(higher) }

    if @promote_to(level) is some(job) { return job }
  }

  @start_candidate()
}

// Whether `next_job` would return one.
pub fn Scheduler.has_job(edit self) -> Bool {
  claim result == @allows_job() and @has_same_trials(old self)

  for level in 1..@levels.size {
    invariant @has_same_trials(old self)
    invariant every lower in 1..level { not @allows_job_at(lower) }

    if @can_afford(level) and @levels[level - 1].find_promotion() is not none {
      prove @allows_job_at(level)
      return true
    }
  }

  prove @allows_job_at(0) == (@started < @candidate_count and @can_afford(0))
  @started < @candidate_count and @can_afford(0)
}

pub fn Scheduler.awaits_result(self) -> Bool {
  claim result == @has_job_out()

  @levels.any(level => level.games_assigned() > 0)
}

pub fn Scheduler.games_played(self) -> Int { @levels.sum(level => level.games_played()) }

// The search will go on for at least about this many games, before the budget or the settings run
// out.
pub fn Scheduler.games_to_come(self) -> Int {
  unstarted = Int(@candidate_count - @started)
  min(@budget - @spent, unstarted.saturating_mul(@levels[0].cost()))
}

pub fn Scheduler.record(edit self, job: Job, wins: u32) {
  require wins <= job.to - job.from
  claim any entered: Trial {
    entered.candidate == job.candidate
      and (old self).levels[job.level].is_playing(entered)
      and @levels[job.level].is_paused_with(job.candidate, entered.wins + wins)
  }

  // That's the only new result, and nobody is promoted or enters a level.
  claim @levels.size == old @levels.size and every i, level in @levels {
    level.entrants == (old @levels)[i].entrants
      and level.promoted.made == (old @levels)[i].promoted.made
      and (old @levels)[i].results.is_prefix_of(level.results)
      and level.results.size == (old @levels)[i].results.size + Int(i == job.level)
  }

  claim @spent == old @spent
  claim every plan: Plan {
    if (old self).follows(plan) { @follows(plan) }
  }

  @levels[job.level].finish(job.seat, job.candidate, wins)
}

fn Scheduler.promote_to(edit self, level: Size) -> Job? {
  require 1 <= level < @levels.size
  claim if (old self).allows_job_at(level) { result?.level == level } else { result is none }
  claim if result is some(job) { @has_assigned(job, old self) } else { @spent == old @spent }
  claim if result is some(job) { @is_first_entry(job, old self) }
  claim if result is some(job) { @carries_on(job, old self) }
  claim if result is none { @has_same_trials(old self) }
  claim @has_same_results(old self)

  if not @can_afford(level) { return none }
  trial = try @levels[level - 1].promote(@spent)
  seat = @levels[level].enter(trial)
  @spent += @levels[level].cost()
  @job_for(trial.candidate, level, seat)
}

fn Scheduler.start_candidate(edit self) -> Job? {
  claim if (old self).allows_job_at(0) { result?.level == 0 } else { result is none }
  claim if result is some(job) { @has_assigned(job, old self) } else { @spent == old @spent }
  claim if result is some(job) { @is_first_entry(job, old self) }
  claim if result is some(job) { @carries_on(job, old self) }
  claim if result is none { @has_same_trials(old self) }
  claim @has_same_results(old self)

  if @started == @candidate_count or not @can_afford(0) { return none }
  candidate = @started
  @started += 1
  seat = @levels[0].enter(Trial { candidate, wins: 0 })
  @spent += @levels[0].cost()
  @job_for(candidate, 0, seat)
}

fn Scheduler.can_afford(self, level: Size) -> Bool { @levels[level].cost() <= @budget - @spent }

fn Scheduler.job_for(self, candidate: u32, level: Size, seat: Seat) -> Job {
  Job { candidate, level, from: @levels[level].from, to: @levels[level].goal.games, seat }
}
