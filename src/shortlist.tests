import ./order_model { in_order }
import ./ranking { Goal, Trial }
import ./searches { close_search }

// A level whose candidates are numbered from `first`, and have these wins.
fn level_with(games: u32, first: u32, results: [u32]) -> Level {
  var level = Level.new(0, Goal { games, target: 60 }, 2)
  for i, wins in results {
    seat = level.enter(Trial { candidate: first + u32(i), wins: 0 })
    level.finish(seat, first + u32(i), wins)
  }

  level
}

fn candidates(entries: [Entry]) -> List<u32> { entries.map(entry => entry.trial.candidate) }

test "a long trial that's nearly right beats a short one that's exact, but a poor one doesn't" {
  levels = [level_with(100, 0, [60, 0]), level_with(10_000, 2, [4000, 6100])]
  expect candidates(pick(levels, 9)) == [3, 0, 2, 1]
  expect candidates(pick(levels, 2)) == [3, 0]
}

test "a result is on target if the target is within its margin" {
  entries = pick([level_with(10_000, 0, [6098, 5901])], 2)
  expect entries[0].percent_won() == 60.98 and entries[0].margin() == 0.98
  expect entries[0].is_on_target() and not entries[1].is_on_target()
}

type Wins = u32 where it <= 10
type Few = Int where 1 <= it <= 5

test "within a level, it's the front of a sorted list" (results: List<Wins>, size: Few) {
  var expected = List.filled_by(results.size, i => u32(i))
  expected.sort_by(candidate => (Int(results[candidate]) - 6).abs())
  expect candidates(pick([level_with(10, 0, results)], size)) == expected.first_items(size)
}

type Places = Int where 1 <= it <= 60

test "across levels, it's the front of the exact order" (seed: u64, size: Places) {
  levels = close_search(seed).levels
  expected = in_order(levels)
  expect pick(levels, Int.max_value()) == expected
  expect pick(levels, size) == expected.first_items(size)
}

// In each pair, the two sums of distance and margin are less than a float's last digit apart.
test "a difference decides, however small it is" {
  (better, worse) = each(
    ((1_257_568_628, 880_298_039), (3_772_705_884, 2_640_938_182)),
    ((2_906_203_659, 2_034_381_236), (968_734_553, 678_114_187)),
  )

  levels = [
    level_with(u32(worse.0), 0, [u32(worse.1)]),
    level_with(u32(better.0), 1, [u32(better.1)]),
  ]
  expect candidates(in_order(levels)) == [1, 0]
  expect candidates(pick(levels, 2)) == [1, 0]
}
