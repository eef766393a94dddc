import sim
import tasks
import ./check_model { play_checks }
import ./checks { Terms }
import ./search_model { Model, without_seat }
import ./scheduler { Plan }
import ./tolerance { Tolerance }
import ./shortlist

fn new_plan(budget: Int, candidate_count: u32) -> Plan {
  Plan { target: 60, budget, factor: 2, level_games: [4, 8, 16], candidate_count }
}

fn new_scheduler(budget: Int, candidate_count: u32) -> Scheduler {
  Scheduler.new(new_plan(budget, candidate_count))
}

// A stand-in for the skirmish, in which the games that are won can be told from their numbers.
fn wins_in(candidate: u32, from: u32, to: u32) -> u32 {
  var wins: u32 = 0
  for game in from..to {
    wins += u32(Int((game * game + candidate) % 7 < candidate % 8))
  }

  wins
}

fn play(jobs: [Job]) -> List<u32> { jobs.map(job => wins_in(job.candidate, job.from, job.to)) }

test "racing workers lose no result, count no game twice and keep to the budget" {
  set_time_limit(120s)
  budget = each(150, 3000)  // Only the larger one gets hands of several jobs.
  simulate(only: [], () => {
    done = run(new_scheduler(budget, 1000), 3, play)
    expect budget - 4 < done.spent <= budget
    expect done.levels.sum(level => level.games_played()) == done.spent

    var paused = List<u32>()
    for level in done.levels {
      for trial in level.paused_trials() {
        expect trial.wins == wins_in(trial.candidate, 0, level.goal.games)
        paused.push(trial.candidate)
      }
    }

    expect paused.sorted() == List.filled_by(done.started, i => u32(i))
  })
}

// Compares each trade with the model's, while it still holds the lock.
locked type Referee { dispatcher: Dispatcher<Scheduler>, model: Model, largest_hand: Int = 0 }

Referee is Jobs {
  fn trade(edit self, edit hand: List<Job>, wins: [u32]) -> Bool {
    for job in hand { @model.record(job, wins_in(job.candidate, job.from, job.to)) }
    may_go_on = @dispatcher.trade(edit hand, wins)
    for job in hand { expect @model.next_job() == without_seat(job) }
    if hand.is_empty() { expect @model.allowed_job() is none }
    @largest_hand = max(@largest_hand, hand.size)
    may_go_on
  }
}

test "racing workers are each given the jobs that the model gives at that moment" {
  set_time_limit(120s)
  plan = each(new_plan(1500, 1000), new_plan(1_000_000, 200))
  simulate(only: [], () => {
    wake = tasks.Notify.new()
    dispatcher = Dispatcher { source: Scheduler.new(plan), workers: 3, wake }
    var referee = Referee { dispatcher, model: Model.new(plan) }
    with Jobs = edit referee { cores.each(3, _ => work(wake, play)) }

    expect referee.largest_hand > 1 and referee.model.allowed_job() is none
    expect not referee.dispatcher.source.awaits_result()
  })
}

test "the others finish the search while one worker straggles" {
  sim.set_max_delay(0ms)
  start = Clock.monotonic()
  done = run(new_scheduler(150, 100), 2, jobs => {
    _ = tasks.sleep(if jobs[0].candidate == 0 and jobs[0].level == 0 { 1h } else { 1s })
    play(jobs)
  })

  expect Clock.monotonic() - start < 1h + 1s
  expect done.levels[2].result_count > 0
}

// When a worker began a hand, and when it had played it.
data Shift { hand: List<Job>, from: Duration, to: Duration }

port Rota {
  begin(hand: [Job], now: Duration) -> Duration
}

// A hand takes about a minute, but the first of four or more jobs takes a day.
locked type Shifts { all: List<Shift> = [] }

Shifts is Rota {
  fn begin(edit self, hand: [Job], now: Duration) -> Duration {
    straggles = hand.size >= 4 and @all.all(shift => shift.hand.size < 4)
    minutes = now.seconds() / 60 + if straggles { 24 * 60 } else { 1 }
    to = 1m * minutes + 1ms * @all.size  // No two end at the same time.
    @all.push(Shift { hand, from: now, to })
    to - now
  }
}

// If the settings run out first, the straggler's results allow several promotions at once, after
// the others have run out of jobs.
test "no worker is idle while there's a job for it, even if a straggler holds a hand" {
  sim.set_max_delay(0ms)
  workers = 3
  plan = each(new_plan(4000, 1000), new_plan(1_000_000, 450))
  start = Clock.monotonic()
  var shifts = Shifts {}
  with Rota = edit shifts {
    _ = run(Scheduler.new(plan), workers, jobs => {
      _ = tasks.sleep(Rota.begin(jobs, Clock.monotonic() - start))
      play(jobs)
    })
  }

  expect shifts.all.any(shift => shift.hand.size >= 4 and shift.to - shift.from > 23h)

  var model = Model.new(plan)
  for now in Set.of(shifts.all.flat_map(shift => [shift.from, shift.to])).keys().sorted() {
    for job in shifts.all.filter(shift => shift.to == now).flat_map(shift => shift.hand) {
      model.record(job, wins_in(job.candidate, job.from, job.to))
    }

    begun = shifts.all.filter(shift => shift.from == now).flat_map(shift => shift.hand)
    expect Set.of(begun.map(job => without_seat(job)))
      == Set.of(begun.filter_map(_ => model.next_job()))
    busy = shifts.all.count(shift => shift.from <= now < shift.to)
    expect busy == workers or model.allowed_job() is none
  }
}

test "it ends when there are more workers than settings" {
  simulate(only: [], () => {
    done = run(new_scheduler(1000, 2), 4, play)
    expect done.levels.map(level => level.result_count) == [2, 1, 0]
  })
}

// The size of each hand that a worker gets, if the others never come for one.
fn hand_sizes(take scheduler: Scheduler, workers: WorkerCount) -> List<Int> {
  var dispatcher = Dispatcher { source: scheduler, workers, wake: tasks.Notify.new() }
  var hand = List<Job>(), sizes = List<Int>()
  loop {
    wins = play(hand)
    _ = dispatcher.trade(edit hand, wins)
    if hand.is_empty() { return sizes }
    sizes.push(hand.size)
  }
}

test "a lone worker hands in each result before it takes another job" {
  expect hand_sizes(new_scheduler(3000, 1000), 1).all(size => size == 1)
}

test "hands are single jobs at the start, and as the budget or the settings run out" {
  sizes = hand_sizes(new_scheduler(3000, u32(each(300, 1000))), 2)
  expect sizes.any(size => size >= 4)
  expect sizes.first_items(20).all(size => size == 1) and sizes.last_items(5).all(size => size == 1)
}

// A check has 385 games, and confirms some of the stand-in's settings but not others.
fn check_terms(places: Int, budget: Int) -> Terms {
  Terms { tolerance: Tolerance { points: 20 }, places, budget }
}

test "racing workers play just the checks that one worker would" {
  set_time_limit(120s)
  terms = each(check_terms(3, 100_000), check_terms(100, 100_000), check_terms(100, 2500))
  search = run(new_scheduler(150, 16), 1, play)
  expected = play_checks(search, terms, job => wins_in(job.candidate, job.from, job.to))
  expect expected.confirmed.size > 0
  simulate(only: [], () => {
    done = run(Checks.new(search, terms), 4, play)
    expect done.shortlist() == expected.confirmed and done.ending() == expected.ending
    expect done.result_count == expected.jobs.size
  })
}

test "checks are played at once, and the others go on while one straggles" {
  sim.set_max_delay(0ms)
  search = run(new_scheduler(150, 16), 1, play)
  first = shortlist.pick(search.levels, 1)[0].trial.candidate
  start = Clock.monotonic()
  done = run(Checks.new(search, check_terms(3, 100_000)), 4, jobs => {
    _ = tasks.sleep(if jobs[0].candidate == first { 1h } else { 1m })
    [0]
  })

  expect done.result_count > 4 and done.ending() == :none_left
  expect Clock.monotonic() - start < 1h + 1s
}
