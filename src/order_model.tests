// The shortlist's order, in the slow and obvious way.
import big { Nat }
import ./entry { Entry }
import ./level { Level }

// With 32 bits of games, two sums of distance and margin that differ at all do so within this many
// binary places. Two that are equal round down to the same number.
const places = 320

// Every tried setting, by its distance plus margin and then by its number.
pub fn in_order(levels: [Level]) -> List<Entry> {
  var ranked = List<(List<u8>, Entry)>()
  for number, level in levels {
    // The margin and the distance are in points, multiplied by the games.
    games = Int(level.goal.games)
    margin = natural(98 * 98 * games).shl(2 * places).sqrt()
    for trial in level.paused_trials() {
      distance = natural((100 * Int(trial.wins) - level.goal.target * games).abs()).shl(places)
      sum = distance.add(margin).div_rem(natural(games)) else panic("a level has games")
      digits = sum.quotient.padded_bytes(places / 8 + 1) else panic("it's at most 198 points")
      ranked.push(
        (digits + trial.candidate.be_bytes(), Entry { trial, level: number, goal: level.goal })
      )
    }
  }

  ranked.sorted_by(((key, _)) => key).map(((_, entry)) => entry)
}

fn natural(n: Int) -> Nat { Nat.from_u64(u64(n)) }
