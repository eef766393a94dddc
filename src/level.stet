// One level of effort. A candidate that enters it is playing, then paused, and perhaps promoted.
import ./ranking { Factor, Goal, Ranking, Trial }

// `trial` was among the best of `results` results, when the search had spent `spent` games.
pub data Promotion { trial: Trial, results: u32, spent: Int }

// A candidate enters with `from` games behind it, and plays on until it has `goal().games`.
pub type Level {
  pub readonly from: u32,
  ranking: Ranking,
  playing: List<Trial>,  // Each has the wins that it entered with. There's at most one per worker.
  paused: Heap<Trial>,
  pub readonly promotions: List<Promotion>,
}

pub fn Level.new(from: u32, goal: Goal, factor: Factor) -> Level {
  require from < goal.games

  Level { from, ranking: Ranking.new(goal, factor), playing: [], paused: Heap(), promotions: [] }
}

pub fn Level.goal(self) -> Goal { @ranking.goal }

pub fn Level.factor(self) -> Factor { @ranking.factor }

// The number of games that it takes to bring one candidate through this level.
pub fn Level.cost(self) -> Int { Int(@goal().games) - Int(@from) }

pub fn Level.result_count(self) -> Int { @ranking.count() }

pub fn Level.games_played(self) -> Int { @result_count() * @cost() }

pub fn Level.games_assigned(self) -> Int { @playing.size * @cost() }

pub fn Level.enter(edit self, trial: Trial) { @playing.push(trial) }

// Adds the wins from this level's games to those that the candidate entered with, and pauses it.
pub fn Level.finish(edit self, candidate: u32, new_wins: u32) {
  at = @playing.find_where(trial => trial.candidate == candidate)
    else panic("a result came for a candidate that isn't playing")

  entered = @playing.swap_remove(at)
  trial = Trial { candidate, wins: entered.wins + new_wins }
  goal = @goal()
  @ranking.add(trial)
  @paused.push(trial, (a, b) => goal.prefers(a, b))
}

// Promotes the best paused trial, if that's in the best fraction now. If it isn't, no other is.
pub fn Level.promote(edit self, spent: Int) -> Trial? {
  if not @ranking.is_in_best_fraction(try @paused.peek()) { return none }
  goal = @goal()
  trial = try @paused.pop((a, b) => goal.prefers(a, b))
  @promotions.push(Promotion { trial, results: u32(@result_count()), spent })
  trial
}

// The trials that have gone no further than this level, in no particular order.
pub fn Level.paused_trials(self) -> [Trial] { @paused.unordered() }
