import random
import ./search_model { Model, without_seat }

// Candidates have played 5, 10 and 20 games after each level, and the best half go on.
fn small_plan(budget: Int, candidate_count: u32) -> Plan {
  Plan { target: 60, budget, factor: 2, level_games: [5, 10, 20], candidate_count }
}

fn Scheduler.take_job(edit self) -> Job { @next_job() else panic("there's no job") }

test "a promotion doesn't wait for a straggler, and asks only for the games that are missing" {
  var scheduler = Scheduler.new(small_plan(1000, 100))
  _straggler = scheduler.take_job()
  scheduler.record(scheduler.take_job(), 0)
  scheduler.record(scheduler.take_job(), 3)
  expect without_seat(scheduler.take_job()) == Job { candidate: 2, level: 1, from: 5, to: 10 }
  expect without_seat(scheduler.take_job()) == Job { candidate: 3, level: 0, from: 0, to: 5 }
}

test "games that are assigned count against the budget before they're played" {
  var scheduler = Scheduler.new(small_plan(each(10, 14), 100))
  expect scheduler.next_job() is not none and scheduler.next_job() is not none
  expect scheduler.next_job() is none
}

test "the largest budget doesn't overflow" {
  var scheduler = Scheduler.new(small_plan(Int.max_value(), 1))
  expect scheduler.next_job() is not none and scheduler.next_job() is none
}

test "results that come in together can allow several promotions at once" {
  var scheduler = Scheduler.new(small_plan(1000, 4))
  hand = List.filled_by(4, _ => scheduler.take_job())
  expect scheduler.next_job() is none
  for job in hand { scheduler.record(job, 3) }
  expect scheduler.take_job().level == 1 and scheduler.take_job().level == 1
}

type Few = Int where 1 <= it <= 6

// Each worker takes up to `hand_size` jobs, and hands in their results together. They finish in a
// random order, so any of them may straggle.
test "it agrees with the model, whatever order the results come in" (
  seed: u64,
  workers: Few,
  hand_size: Few,
) {
  var rng = random.new(seed)
  plan = Plan {
    ..small_plan(rng.below(300), u32(rng.below(30))),
    target: rng.below(101),
    factor: rng.between(2, 3),
  }

  var scheduler = Scheduler.new(plan), model = Model.new(plan), hands = List<List<Job>>()
  var has_one_gone_without = false
  loop {
    if hands.size < workers and model.allowed_job() is not none {
      var hand = List<Job>()
      for _ in 0..rng.between(1, hand_size) {
        next = scheduler.next_job()
        expect next.map(job => without_seat(job)) == model.next_job()
        hand.push(next else break)
      }

      hands.push(hand)

      // A result that comes in alone allows at most one more job.
      if hand_size == 1 and has_one_gone_without { expect model.allowed_job() is none }
    } else {
      if hands.size < workers {
        expect scheduler.next_job() is none
        has_one_gone_without = true
      }

      if hands.is_empty() { break }
      for job in hands.remove(rng.below(hands.size)) {
        wins = u32(rng.between(0, job.to - job.from))
        scheduler.record(job, wins)
        model.record(job, wins)
      }
    }

    assigned = scheduler.levels.sum(level => level.games_assigned())
    expect assigned == hands.flatten().sum(job => Int(job.to - job.from))
    expect scheduler.levels.sum(level => level.games_played()) + assigned == model.spent
    expect scheduler.spent == model.spent and model.spent <= plan.budget
  }

  for number, level in scheduler.levels {
    for trial in level.paused_trials() {
      expect trial.wins == model.total_wins(trial.candidate, number)
    }
  }
}
