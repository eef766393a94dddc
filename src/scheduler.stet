// Asynchronous successive halving. It decides what a free worker does next, from the results that
// are in so far, and never waits for the rest.
import ./level { Level }
import ./ranking { Factor, Goal, Percent, Trial }

pub data Plan {
  target: Percent,
  budget: Int,
  factor: Factor,
  level_games: LevelGames,
  candidate_count: u32,
} where budget >= 0

// How many games a candidate has played in all by the end of each level.
pub type LevelGames = List<u32>
  where it.size > 0, it[0] > 0, every i in 1..it.size { it[i - 1] < it[i] }

// An order to play a candidate's games that are numbered `from..to`.
pub data Job { candidate: u32, level: Size, from: u32, to: u32 }

pub type Scheduler {
  pub readonly budget: Int,
  pub readonly spent: Int,  // Games played plus games assigned.
  pub readonly candidate_count: u32,
  pub readonly started: u32,  // The candidates below this number have been given their first job.
  pub readonly levels: List<Level>,
}

pub fn Scheduler.new(plan: Plan) -> Scheduler {
  var levels = List<Level>(), from: u32 = 0
  for games in plan.level_games {
    levels.push(Level.new(from, Goal { games, target: plan.target }, plan.factor))
    from = games
  }

  Scheduler {
    budget: plan.budget,
    spent: 0,
    candidate_count: plan.candidate_count,
    started: 0,
    levels,
  }
}

// Promotes a candidate to the highest level that it can, or else starts a new one. It passes over a
// level whose games don't all fit in the budget, so the trials in a level are always comparable.
pub fn Scheduler.next_job(edit self) -> Job? {
  for level in reverse 1..@levels.size {
    if @promote_to(level) is some(job) { return job }
  }

  @start_candidate()
}

pub fn Scheduler.record(edit self, job: Job, wins: u32) {
  require wins <= job.to - job.from

  @levels[job.level].finish(job.candidate, wins)
}

fn Scheduler.promote_to(edit self, level: Size) -> Job? {
  require 1 <= level < @levels.size

  if not @can_afford(level) { return none }
  trial = try @levels[level - 1].promote(@spent)
  @levels[level].enter(trial)
  @spent += @levels[level].cost()
  @job_for(trial.candidate, level)
}

fn Scheduler.start_candidate(edit self) -> Job? {
  if @started == @candidate_count or not @can_afford(0) { return none }
  candidate = @started
  @started += 1
  @levels[0].enter(Trial { candidate, wins: 0 })
  @spent += @levels[0].cost()
  @job_for(candidate, 0)
}

fn Scheduler.can_afford(self, level: Size) -> Bool { @levels[level].cost() <= @budget - @spent }

fn Scheduler.job_for(self, candidate: u32, level: Size) -> Job {
  Job { candidate, level, from: @levels[level].from, to: @levels[level].goal().games }
}
