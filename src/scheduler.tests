import random

// Candidates have played 5, 10 and 20 games after each level, and the best half go on.
fn small_plan(budget: Int, candidate_count: u32) -> Plan {
  Plan { target: 60, budget, factor: 2, level_games: [5, 10, 20], candidate_count }
}

// Which seat a job gets is up to its level.
fn Job.without_seat(self) -> Job { Job { ..self, seat: 0 } }

fn Scheduler.take_job(edit self) -> Job { @next_job() else panic("there's no job") }

test "a promotion doesn't wait for a straggler, and asks only for the games that are missing" {
  var scheduler = Scheduler.new(small_plan(1000, 100))
  _straggler = scheduler.take_job()
  scheduler.record(scheduler.take_job(), 0)
  scheduler.record(scheduler.take_job(), 3)
  expect scheduler.take_job().without_seat() == Job { candidate: 2, level: 1, from: 5, to: 10 }
  expect scheduler.take_job().without_seat() == Job { candidate: 3, level: 0, from: 0, to: 5 }
}

test "games that are assigned count against the budget before they're played" {
  var scheduler = Scheduler.new(small_plan(each(10, 14), 100))
  expect scheduler.next_job() is not none and scheduler.next_job() is not none
  expect scheduler.next_job() is none
}

test "the largest budget doesn't overflow" {
  var scheduler = Scheduler.new(small_plan(Int.max_value(), 1))
  expect scheduler.next_job() is not none and scheduler.next_job() is none
}

// The spec, in the slow and obvious way. It keeps every job, and sorts a level to rank it.
data Model { plan: Plan, given: List<Job> = [], results: List<(Job, Int)> = [] }

fn Model.spent(self) -> Int { @given.sum(job => Int(job.to - job.from)) }

fn Model.total_wins(self, candidate: u32, level: Int) -> Int {
  @results.sum(((job, wins)) => if job.candidate == candidate and job.level <= level {
    wins
  } else {
    0
  })
}

fn Model.best_fraction(self, level: Int) -> List<u32> {
  games = Int(@plan.level_games[level])
  var finished = @results.filter(((job, _)) => job.level == level).map(((job, _)) => job.candidate)
  finished.sort_by(each => ((100 * @total_wins(each, level) - @plan.target * games).abs(), each))
  finished.truncate(finished.size / @plan.factor)
  finished
}

// Every job that the rules allow, in the order that they're preferred.
fn Model.allowed_jobs(self) -> List<Job> {
  games = @plan.level_games
  var jobs = List<Job>()
  for level in reverse 1..games.size {
    for candidate in @best_fraction(level - 1) {
      jobs.push(Job { candidate, level, from: games[level - 1], to: games[level] })
    }
  }

  for candidate in 0..@plan.candidate_count {
    jobs.push(Job { candidate, level: 0, from: 0, to: games[0] })
  }

  jobs.filter(job => not @given.has(job) and @spent() + (job.to - job.from) <= @plan.budget)
}

type Few = Int where 1 <= it <= 6

// Workers finish in a random order, so any of them may straggle. One that isn't given a job stops
// for good, as the real ones do.
test "it agrees with the model, whatever order the results come in" (seed: u64, workers: Few) {
  var rng = random.new(seed)
  plan = Plan {
    ..small_plan(rng.below(300), u32(rng.below(30))),
    target: rng.below(101),
    factor: rng.between(2, 3),
  }

  var scheduler = Scheduler.new(plan), model = Model { plan }
  var running = List<Job>(), free = Int(workers), has_one_stopped = false
  while free > 0 or running.size > 0 {
    if free > 0 {
      free -= 1
      next = scheduler.next_job()
      expect next?.without_seat() == model.allowed_jobs().first()
      if next is some(job) {
        running.push(job)
        model.given.push(job.without_seat())
      } else {
        has_one_stopped = true
      }

      // There's never a job that a stopped worker could have taken.
      if has_one_stopped { expect model.allowed_jobs().is_empty() }
    } else {
      job = running.remove(rng.below(running.size))
      wins = rng.between(0, job.to - job.from)
      scheduler.record(job, u32(wins))
      model.results.push((job, wins))
      free += 1
    }

    assigned = scheduler.levels.sum(level => level.games_assigned())
    expect assigned == running.sum(job => Int(job.to - job.from))
    expect scheduler.levels.sum(level => level.games_played()) + assigned == model.spent()
    expect scheduler.spent == model.spent() and model.spent() <= plan.budget
  }

  for number, level in scheduler.levels {
    for trial in level.paused_trials() {
      expect trial.wins == model.total_wins(trial.candidate, number)
    }
  }
}
