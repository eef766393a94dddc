import sim
import tasks
import ./scheduler { Plan }

fn new_scheduler(budget: Int, candidate_count: u32) -> Scheduler {
  Scheduler.new(Plan { target: 60, budget, factor: 2, level_games: [4, 8, 16], candidate_count })
}

// A stand-in for the skirmish, in which the games that are won can be told from their numbers.
fn wins_in(candidate: u32, from: u32, to: u32) -> u32 {
  var wins: u32 = 0
  for game in from..to {
    wins += u32(Int((game * game + candidate) % 7 < candidate % 8))
  }

  wins
}

fn play(job: Job) -> u32 { wins_in(job.candidate, job.from, job.to) }

test "racing workers lose no result, count no game twice and keep to the budget" {
  simulate(only: [], () => {
    done = run(new_scheduler(150, 100), 3, play)
    expect 150 - 4 < done.spent <= 150
    expect done.levels.sum(level => level.games_played()) == done.spent

    var paused = List<u32>()
    for level in done.levels {
      for trial in level.paused_trials() {
        expect trial.wins == wins_in(trial.candidate, 0, level.goal().games)
        paused.push(trial.candidate)
      }
    }

    expect paused.sorted() == List.filled_by(done.started, i => u32(i))
  })
}

test "the others finish the search while one worker straggles" {
  sim.set_max_delay(0ms)
  start = Clock.monotonic()
  done = run(new_scheduler(150, 100), 2, job => {
    _ = tasks.sleep(if job.candidate == 0 and job.level == 0 { 1h } else { 1s })
    play(job)
  })

  expect Clock.monotonic() - start < 1h + 1s
  expect done.levels[2].result_count() > 0
}

test "it ends when there are more workers than settings" {
  simulate(only: [], () => {
    done = run(new_scheduler(1000, 2), 4, play)
    expect done.levels.map(level => level.result_count()) == [2, 1, 0]
  })
}
