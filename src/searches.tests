// Finished searches, for the tests of what comes after one.
import random
import ./scheduler { Job, Plan, Scheduler }

// Plays a search to its end, one job at a time.
pub fn finished_search(plan: Plan, wins_of: fn(Job) -> u32) -> Scheduler {
  var search = Scheduler.new(plan)
  while search.next_job() is some(job) { search.record(job, wins_of(job)) }
  search
}

// A finished search whose results, at every level, are as near as they can be to one of three sums
// of distance and margin, or a win either side. Its trials may have one game, or billions.
pub fn close_search(seed: u64) -> Scheduler {
  var rng = random.new(seed)
  factor = [2, 3, 4, 4, 9][rng.below(5)]

  // Levels can only tie if their games are squares, and often do if the roots are multiples of 25.
  root = rng.between(1, [3, 30, 290][rng.below(3)])
  first = [root, root * root, 625 * root * root, rng.between(1, 50_000_000)][rng.below(4)]
  target = rng.below(101)
  sums = List.filled_by(3, _ => distance_plus_margin(rng.between(0, first), first, target))

  var wins = List.filled(60, 0)
  plan = Plan {
    target,
    budget: Int.max_value(),
    factor,
    level_games: [u32(first), u32(first * factor), u32(first * factor * factor)],
    candidate_count: u32(wins.size),
  }

  finished_search(plan, job => {
    distance = sums[rng.below(3)] - 98.0 / F64(job.to).sqrt()
    percent = F64(target) + if rng.chance(0.5) { distance } else { -distance }
    aim = (percent / 100.0 * F64(job.to)).round() + [0.0, 0.0, -1.0, 1.0][rng.below(4)]
    new_wins = (aim - F64(wins[job.candidate])).to_int_clamped(0, job.to - job.from)
    wins[job.candidate] += new_wins
    u32(new_wins)
  })
}

fn distance_plus_margin(wins: Int, games: Int, target: Int) -> F64 {
  (100.0 * F64(wins) / F64(games) - F64(target)).abs() + 98.0 / F64(games).sqrt()
}
