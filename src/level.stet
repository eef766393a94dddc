// One level of effort. A candidate that enters it is playing, then paused, and perhaps promoted.
import ./ranking { Factor, Goal, Ranking, Trial, ranks_in_best_fraction }

// `trial` was among the best of `results` results, when the search had spent `spent` games.
pub data Promotion { trial: Trial, results: u32, spent: Int }

// A candidate enters with `from` games behind it, and plays on until it has `goal().games`.
pub type Level {
  pub readonly from: u32,
  ranking: Ranking,
  playing: List<Trial>,  // Each has the wins that it entered with. There's at most one per worker.
  paused: Heap<Trial>,
  pub readonly promotions: List<Promotion>,
}
  claim @from < @ranking.goal.games

  // The ranking has the results of the paused and promoted trials, and no others.
  claim is_permutation(@ranking.results(), @paused.items() + @promotions.map(each => each.trial))

  // A candidate is playing, paused or promoted, but never two of them, and never one of them twice.
  claim every candidate: u32 { @times_entered(candidate) <= 1 }

pub spec fn Level.times_entered(self, candidate: u32) -> Int {
  @playing.count(trial => trial.candidate == candidate)
    + @paused.items().count(trial => trial.candidate == candidate)
    + @times_promoted(candidate)
}

pub spec fn Level.times_promoted(self, candidate: u32) -> Int {
  @promotions.count(promotion => promotion.trial.candidate == candidate)
}

pub spec fn Level.is_playing(self, trial: Trial) -> Bool { @playing.has(trial) }

pub spec fn Level.is_paused(self, trial: Trial) -> Bool { @paused.items().has(trial) }

pub spec fn Level.is_paused_with(self, candidate: u32, wins: Int) -> Bool {
  any trial in @paused.items() { trial.candidate == candidate and trial.wins == wins }
}

pub spec fn Level.results(self) -> [Trial] { @ranking.results() }

// Games played plus games assigned.
pub spec fn Level.games_spent(self) -> Int { (@results().size + @playing.size) * @cost() }

pub spec fn Level.may_promote(self, trial: Trial) -> Bool {
  @is_paused(trial)
    and @times_promoted(trial.candidate) == 0
    and ranks_in_best_fraction(trial, @results(), @goal(), @factor())
}

pub fn Level.new(from: u32, goal: Goal, factor: Factor) -> Level {
  require from < goal.games
  claim result.from == from and result.goal() == goal and result.factor() == factor
  claim result.games_spent() == 0
  claim every candidate: u32 { result.times_entered(candidate) == 0 }

  Level { from, ranking: Ranking.new(goal, factor), playing: [], paused: Heap(), promotions: [] }
}

pub fn Level.goal(self) -> Goal { @ranking.goal }

pub fn Level.factor(self) -> Factor { @ranking.factor }

// The number of games that it takes to bring one candidate through this level.
pub fn Level.cost(self) -> Int { Int(@goal().games) - Int(@from) }

pub fn Level.result_count(self) -> Int { @ranking.count() }

pub fn Level.games_played(self) -> Int { @result_count() * @cost() }

pub fn Level.games_assigned(self) -> Int { @playing.size * @cost() }

pub fn Level.enter(edit self, trial: Trial) {
  proved require @times_entered(trial.candidate) == 0
  claim @results() == (old self).results()
  claim @is_playing(trial) and @games_spent() == (old self).games_spent() + @cost()
  claim every candidate: u32 {
    @times_entered(candidate)
      == (old self).times_entered(candidate) + Int(candidate == trial.candidate)
  }

  @playing.push(trial)
}

// Adds the wins from this level's games to those that the candidate entered with, and pauses it.
pub fn Level.finish(edit self, candidate: u32, new_wins: u32) {
  claim any entered in old @playing {
    entered.candidate == candidate and any trial in @paused.items() {
      trial.candidate == candidate
        and trial.wins == entered.wins + new_wins
        and is_permutation(@results(), (old self).results() + [trial])
    }
  }

  claim @games_spent() == (old self).games_spent()
  claim every other: u32 { @times_entered(other) == (old self).times_entered(other) }

  at = @playing.find_where(trial => trial.candidate == candidate)
    else panic("a result came for a candidate that isn't playing")

  entered = @playing.swap_remove(at)
  trial = Trial { candidate, wins: entered.wins + new_wins }
  goal = @goal()
  @ranking.add(trial)
  @paused.push(trial, (a, b) => goal.prefers(a, b))
}

// Promotes the best paused trial, if that's in the best fraction now. If it isn't, no other is.
pub fn Level.promote(edit self, spent: Int) -> Trial? {
  claim if result is some(trial) { (old self).may_promote(trial) }
  claim every candidate: u32 {
    @times_promoted(candidate)
      == (old self).times_promoted(candidate) + Int(result?.candidate == candidate)
  }

  claim if result is none { identical(self, old self) }
  claim @results() == (old self).results()
  claim @games_spent() == (old self).games_spent()
  claim every candidate: u32 {
    @times_entered(candidate) == (old self).times_entered(candidate)
  }

  if not @ranking.is_in_best_fraction(try @paused.peek()) { return none }
  goal = @goal()
  trial = try @paused.pop((a, b) => goal.prefers(a, b))
  @promotions.push(Promotion { trial, results: u32(@ranking.count()), spent })
  trial
}

// The trials that have gone no further than this level, in no particular order.
pub fn Level.paused_trials(self) -> [Trial] { @paused.unordered() }
