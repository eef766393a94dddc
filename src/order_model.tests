// The shortlist's order, in the slow and obvious way, and searches that make it hard to get right.
import big { Nat }
import random
import ./level { Level }
import ./scheduler { Plan, Scheduler }
import ./shortlist { Entry }

// With 32 bits of games, two sums of distance and margin that differ at all do so within this many
// binary places. Two that are equal round down to the same number.
const places = 320

// Every tried setting, by its distance plus margin and then by its number.
pub fn in_order(levels: [Level]) -> List<Entry> {
  var ranked = List<(List<u8>, Entry)>()
  for number, level in levels {
    // The margin and the distance are in points, multiplied by the games.
    games = Int(level.goal.games)
    margin = natural(98 * 98 * games).shl(2 * places).sqrt()
    for trial in level.paused_trials() {
      distance = natural((100 * Int(trial.wins) - level.goal.target * games).abs()).shl(places)
      sum = distance.add(margin).div_rem(natural(games)) else panic("a level has games")
      digits = sum.quotient.padded_bytes(places / 8 + 1) else panic("it's at most 198 points")
      ranked.push(
        (digits + trial.candidate.be_bytes(), Entry { trial, level: number, goal: level.goal })
      )
    }
  }

  ranked.sorted_by(((key, _)) => key).map(((_, entry)) => entry)
}

fn natural(n: Int) -> Nat { Nat.from_u64(u64(n)) }

// A finished search whose results, at every level, are as near as they can be to one of three sums
// of distance and margin, or a win either side. Its trials may have one game, or billions.
pub fn close_search(seed: u64) -> Scheduler {
  var rng = random.new(seed)
  factor = [2, 3, 4, 4, 9][rng.below(5)]

  // Levels can only tie if their games are squares, and often do if the roots are multiples of 25.
  root = rng.between(1, [3, 30, 290][rng.below(3)])
  first = [root, root * root, 625 * root * root, rng.between(1, 50_000_000)][rng.below(4)]
  target = rng.below(101)
  sums = List.filled_by(3, _ => distance_plus_margin(rng.between(0, first), first, target))

  var wins = List.filled(60, 0)
  var search = Scheduler.new(Plan {
    target,
    budget: Int.max_value(),
    factor,
    level_games: [u32(first), u32(first * factor), u32(first * factor * factor)],
    candidate_count: u32(wins.size),
  })

  while search.next_job() is some(job) {
    distance = sums[rng.below(3)] - 98.0 / F64(job.to).sqrt()
    percent = F64(target) + if rng.chance(0.5) { distance } else { -distance }
    aim = (percent / 100.0 * F64(job.to)).round() + [0.0, 0.0, -1.0, 1.0][rng.below(4)]
    new_wins = (aim - F64(wins[job.candidate])).to_int_clamped(0, job.to - job.from)
    wins[job.candidate] += new_wins
    search.record(job, u32(new_wins))
  }

  search
}

fn distance_plus_margin(wins: Int, games: Int, target: Int) -> F64 {
  (100.0 * F64(wins) / F64(games) - F64(target)).abs() + 98.0 / F64(games).sqrt()
}
