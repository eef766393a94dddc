import random
import ./order_model { in_order }
import ./scheduler { Plan }
import ./searches { close_search, finished_search }
import ./tolerance { Points }

fn drain(take lineup: Lineup) -> List<Entry> {
  var entries = List<Entry>()
  while lineup.peek() is some(entry) {
    expect lineup.pop() == entry
    entries.push(entry)
  }

  expect lineup.pop() is none
  entries
}

// Short trials tie often, so that a page ends between equal results.
test "it's the whole shortlist, without those that are ruled out" (seed: u64, points: Points) {
  var rng = random.new(seed)
  first = u32([1, 9, 100][rng.below(3)])
  plan = Plan {
    target: rng.below(101),
    budget: 1_000_000,
    factor: 2,
    level_games: [first, 4 * first, 16 * first],
    candidate_count: u32(rng.below(300)),
  }

  search = finished_search(plan, job => u32(rng.between(0, job.to - job.from)))
  tolerance = Tolerance { points }
  all = in_order(search.levels)
  expect all.size == search.started
  expect drain(Lineup.new(search, tolerance))
    == all.filter(entry => not tolerance.rules_out(entry.trial, entry.goal))
}

test "it keeps the exact order when levels tie, or nearly do" (seed: u64) {
  search = close_search(seed)
  tolerance = Tolerance { points: 50 }
  expect drain(Lineup.new(search, tolerance))
    == in_order(search.levels).filter(entry => not tolerance.rules_out(entry.trial, entry.goal))
}
