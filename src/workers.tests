import sim
import tasks
import ./scheduler { Plan }

fn new_scheduler(budget: Int, candidate_count: u32) -> Scheduler {
  Scheduler.new(Plan { target: 60, budget, factor: 2, level_games: [4, 8, 16], candidate_count })
}

// A stand-in for the skirmish, in which the games that are won can be told from their numbers.
fn wins_in(candidate: u32, from: u32, to: u32) -> u32 {
  var wins: u32 = 0
  for game in from..to {
    wins += u32(Int((game * game + candidate) % 7 < candidate % 8))
  }

  wins
}

fn play(jobs: [Job]) -> List<u32> { jobs.map(job => wins_in(job.candidate, job.from, job.to)) }

test "racing workers lose no result, count no game twice and keep to the budget" {
  set_time_limit(120s)
  budget = each(150, 3000)  // Only the larger one gets hands of several jobs.
  simulate(only: [], () => {
    done = run(new_scheduler(budget, 1000), 3, play)
    expect budget - 4 < done.spent <= budget
    expect done.levels.sum(level => level.games_played()) == done.spent

    var paused = List<u32>()
    for level in done.levels {
      for trial in level.paused_trials() {
        expect trial.wins == wins_in(trial.candidate, 0, level.goal.games)
        paused.push(trial.candidate)
      }
    }

    expect paused.sorted() == List.filled_by(done.started, i => u32(i))
  })
}

test "the others finish the search while one worker straggles" {
  sim.set_max_delay(0ms)
  start = Clock.monotonic()
  done = run(new_scheduler(150, 100), 2, jobs => {
    _ = tasks.sleep(if jobs[0].candidate == 0 and jobs[0].level == 0 { 1h } else { 1s })
    play(jobs)
  })

  expect Clock.monotonic() - start < 1h + 1s
  expect done.levels[2].result_count > 0
}

test "it ends when there are more workers than settings" {
  simulate(only: [], () => {
    done = run(new_scheduler(1000, 2), 4, play)
    expect done.levels.map(level => level.result_count) == [2, 1, 0]
  })
}

// The size of each hand that a worker gets, if the others never come for one.
fn hand_sizes(take scheduler: Scheduler, workers: WorkerCount) -> List<Int> {
  var dispatcher = Dispatcher { scheduler, workers }, hand = List<Job>(), sizes = List<Int>()
  loop {
    wins = play(hand)
    dispatcher.trade(edit hand, wins)
    if hand.is_empty() { return sizes }
    sizes.push(hand.size)
  }
}

test "a lone worker hands in each result before it takes another job" {
  expect hand_sizes(new_scheduler(3000, 1000), 1).all(size => size == 1)
}

test "hands are single jobs at the start, and as the budget or the settings run out" {
  sizes = hand_sizes(new_scheduler(3000, u32(each(300, 1000))), 2)
  expect sizes.any(size => size >= 4)
  expect sizes.first_items(20).all(size => size == 1) and sizes.last_items(5).all(size => size == 1)
}
