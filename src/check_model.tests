// The checks, in the slow and obvious way: one worker goes down a sorted list of every setting.
import ./checks { Ending, Terms }
import ./entry { Entry }
import ./order_model
import ./ranking { Goal, Trial }
import ./scheduler { Job, Scheduler }

pub data Outcome { jobs: List<Job>, confirmed: List<Entry>, ending: Ending }

pub fn play_checks(search: Scheduler, terms: Terms, wins_of: fn(Job) -> u32) -> Outcome {
  points = terms.tolerance.points.units
  games = fewest_games(points)
  var jobs = List<Job>(), confirmed = List<Entry>(), ending = Ending.none_left
  for tried in order_model.in_order(search.levels) {
    if squared_margin(tried) < signed_square(distance(tried) - points * tried.goal.games) {
      continue
    }

    if search.spent + (jobs.size + 1) * games > terms.budget {
      ending = :out_of_budget
      break
    }

    (candidate, from) = (tried.trial.candidate, tried.goal.games)
    job = Job { candidate, level: tried.level, from, to: from + games }
    jobs.push(job)
    check = Entry {
      trial: Trial { candidate, wins: wins_of(job) },
      level: tried.level,
      goal: Goal { games, target: tried.goal.target },
    }

    if squared_margin(check) <= signed_square(points * games - distance(check)) {
      confirmed.push(check)
    }

    if confirmed.size == terms.places {
      ending = :shortlist_full
      break
    }
  }

  confirmed.sort_by(check => (distance(check), check.trial.candidate))
  Outcome { jobs, confirmed, ending }
}

// Points, distances and margins are in tenths. The last two are multiplied by the games.
fn fewest_games(points: Int) -> u32 {
  var games: u32 = 1
  while points * points * games < (4 * 980).pow(2) { games += 1 }
  games
}

fn distance(entry: Entry) -> Int {
  (1000 * Int(entry.trial.wins) - 10 * entry.goal.target * entry.goal.games).abs()
}

fn squared_margin(entry: Entry) -> Int { 980 * 980 * Int(entry.goal.games) }

fn signed_square(n: Int) -> Int { n * n.abs() }
