// One level of effort. A candidate that enters it is playing, then paused, and perhaps promoted.
import ./paused { Paused, follows }
import ./promoted { Promoted, Promotion }
import ./ranking { Factor, Goal, Trial, count_better, is_better, ranks_in_best_fraction }

// Where a level keeps a trial while it's playing, so that its result needs no search.
pub type Seat = u32

// A candidate enters with `from` games behind it, and plays on until it has `goal.games`.
pub type Level {
  pub readonly from: u32,
  pub readonly goal: Goal,
  pub readonly factor: Factor,
  pub readonly result_count: Int,
  seats: List<Trial?>,  // The trials that are playing, each with the wins that it entered with.
  next_seat: Size,
  playing_count: Int,
  paused: Paused,
  pub readonly promoted: Promoted,
  is_settled: Bool,  // It had nobody to promote, and no result has come in since.
  pub readonly entrants: ProofOnly<List<Trial>>,  // Each has the wins that it entered with.
  pub readonly results: ProofOnly<List<Trial>>,  // These are in the order that they came in.
}
  claim @from < @goal.games and @paused.goal == @goal and @promoted.goal == @goal

  // The counts that decide the best fraction and the games spent are those of the trials
  // themselves.
  claim @result_count == @results.size
  claim is_permutation(@results, @paused.trials + @promoted.trials())
  claim @playing_count == @seats.count(seat => seat is not none)
  claim @entrants.size == @playing_count + @result_count

  // A candidate is playing, paused or promoted, but never two of them, and never one of them twice.
  claim every candidate: u32 { @times_entered(candidate) <= 1 }
  claim every candidate: u32 { @times_entered(candidate) == times_in(@entrants, candidate) }
  claim every seat in @seats {
    if seat is some(trial) { @entrants.has(trial) }
  }

  // Nobody has more wins than games, as could happen if a game were counted twice.
  claim every trial in @entrants { trial.wins <= @from }
  claim every trial in @results { trial.wins <= @goal.games }

  // Each promotion in the history was in the best fraction of the results that it says were in.
  claim every promotion in @promoted.made { was_earned(promotion, @results, @goal, @factor) }

  claim if @is_settled {
    every trial in @paused.trials { not ranks_in_best_fraction(trial, @results, @goal, @factor) }
  }

pub spec fn times_in(trials: [Trial], candidate: u32) -> Int {
  trials.count(trial => trial.candidate == candidate)
}

pub spec fn Level.times_entered(self, candidate: u32) -> Int {
  @seats.count(seat => seat?.candidate == candidate)
    + times_in(@paused.trials, candidate)
    + @times_promoted(candidate)
}

pub spec fn Level.times_promoted(self, candidate: u32) -> Int {
  times_in(@promoted.trials(), candidate)
}

pub spec fn Level.is_playing(self, trial: Trial) -> Bool { @seats.has(trial) }

pub spec fn Level.is_paused(self, trial: Trial) -> Bool { @paused.trials.has(trial) }

pub spec fn Level.has_paused(self, candidate: u32) -> Bool {
  times_in(@paused.trials, candidate) > 0
}

pub spec fn Level.is_paused_with(self, candidate: u32, wins: Int) -> Bool {
  any trial in @paused.trials { trial.candidate == candidate and trial.wins == wins }
}

// Games played plus games assigned.
pub spec fn Level.games_spent(self) -> Int { (@result_count + @playing_count) * @cost() }

pub spec fn Level.may_promote(self, trial: Trial) -> Bool {
  @results.has(trial)
    and @times_promoted(trial.candidate) == 0
    and ranks_in_best_fraction(trial, @results, @goal, @factor)
}

pub spec fn Level.has_promotion(self) -> Bool {
  any trial in @results { @may_promote(trial) }
}

spec fn was_earned(promotion: Promotion, results: [Trial], goal: Goal, factor: Int) -> Bool {
  promotion.results <= results.size
    and results[..promotion.results].has(promotion.trial)
    and ranks_in_best_fraction(promotion.trial, results[..promotion.results], goal, factor)
}

// Looking for a promotion may unpack or reorder trials, so this is what stays the same if there's
// none.
pub spec fn Level.has_same_trials(self, other: Level) -> Bool {
  @goal == other.goal
    and @factor == other.factor
    and @from == other.from
    and @seats == other.seats
    and @entrants == other.entrants
    and @results == other.results
    and @paused.trials == other.paused.trials
    and @promoted.made == other.promoted.made
}

pub fn Level.new(from: u32, goal: Goal, factor: Factor) -> Level {
  require from < goal.games
  claim result.from == from and result.goal == goal and result.factor == factor
  claim result.games_spent() == 0 and result.entrants == [] and result.promoted.made == []
  claim every candidate: u32 { result.times_entered(candidate) == 0 }

  Level {
    from,
    goal,
    factor,
    result_count: 0,
    seats: [],
    next_seat: 0,
    playing_count: 0,
    paused: Paused.new(goal),
    promoted: Promoted.new(goal),
    is_settled: true,
    entrants: proof_only([]),
    results: proof_only([]),
  }
}

// The number of games that it takes to bring one candidate through this level.
pub fn Level.cost(self) -> Int { Int(@goal.games) - Int(@from) }

pub fn Level.games_played(self) -> Int { @result_count * @cost() }

pub fn Level.games_assigned(self) -> Int { @playing_count * @cost() }

pub fn Level.enter(edit self, trial: Trial) -> Seat {
  proved require @times_entered(trial.candidate) == 0 and trial.wins <= @from
  claim @entrants == old @entrants + [trial] and @results == old @results
  claim @is_playing(trial) and @games_spent() == (old self).games_spent() + @cost()
  claim every candidate: u32 {
    @times_entered(candidate)
      == (old self).times_entered(candidate) + Int(candidate == trial.candidate)
  }

  seat = @find_empty_seat()
  @seats[seat] = trial
  @playing_count += 1
  @entrants = proof_only(@entrants + [trial])
  u32(seat)
}

// Seats are given out in turn, so that a hand's are together and cores share few cache lines. At
// least half of them are empty, which keeps the search short.
fn Level.find_empty_seat(edit self) -> Size {
  claim result < @seats.size and @seats[result] is none
  claim every candidate: u32 {
    @times_entered(candidate) == (old self).times_entered(candidate)
  }

  while @seats.size < 2 * (@playing_count + 1) { @seats.push(none) }
  loop {
    seat = @next_seat
    @next_seat = if seat + 1 < @seats.size { seat + 1 } else { 0 }
    if @seats[seat] is none { return seat }
  }
}

// Adds the wins from this level's games to those that the candidate entered with, and pauses it.
pub fn Level.finish(edit self, seat: Seat, candidate: u32, new_wins: u32) {
  require new_wins <= @cost()
  claim (old @seats)[seat] is some(entered)
    and entered.candidate == candidate
    and @results.last() is some(trial)
    and trial.candidate == candidate
    and trial.wins == entered.wins + new_wins
    and @results == old @results + [trial]
    and @paused.trials == old @paused.trials + [trial]

  claim @games_spent() == (old self).games_spent()
  claim every other: u32 { @times_entered(other) == (old self).times_entered(other) }

  entered = @seats[seat].take() else panic("a result came from an empty seat")
  if entered.candidate != candidate { panic("a result came for a candidate that isn't playing") }
  @playing_count -= 1

  trial = Trial { candidate, wins: entered.wins + new_wins }
  @result_count += 1
  @is_settled = false
  @paused.push(trial)
  @results = proof_only(@results + [trial])
}

// Promotes the best paused trial, if that's in the best fraction now. If it isn't, no other is.
pub fn Level.promote(edit self, spent: Int) -> Trial? {
  claim if result is some(trial) { (old self).may_promote(trial) }
  claim if result is some(trial) {
    @promoted.made == old @promoted.made + [Promotion { trial, results: u32(@result_count), spent }]
  }

  claim every candidate: u32 {
    @times_promoted(candidate)
      == (old self).times_promoted(candidate) + Int(result?.candidate == candidate)
  }

  claim (result is not none) == (old self).has_promotion()
  claim if result is some(trial) {
    every other in @results {
      if other != trial and (old self).may_promote(other) { is_better(trial, other, @goal) }
    }
  }

  claim if result is none { @has_same_trials(old self) }
  claim @results == old @results
  claim @games_spent() == (old self).games_spent()
  claim every candidate: u32 {
    @times_entered(candidate) == (old self).times_entered(candidate)
  }

  if @is_settled { none } else { @promote_best(spent) }
}

// Most calls of `promote` find the level settled. With `find_promotion`, `peek` and `unpack`
// inlined here, this stays one call and doesn't crowd the loop that deals a hand.
fn Level.promote_best(edit self, spent: Int) -> Trial? {
  trial = try @find_promotion()
  proof unpromoted_results_are_paused(self)
  @paused.remove(trial)
  @promoted.push(Promotion { trial, results: u32(@result_count), spent })
  prove @promoted.trials() == (old self).promoted.trials() + [trial]
  trial
}

// Returns the trial that `promote` would, without promoting it.
pub inline fn Level.find_promotion(edit self) -> Trial? {
  claim @has_same_trials(old self)
  claim (result is not none) == @has_promotion()
  claim if result is some(trial) {
    @may_promote(trial) and @paused.is_only_best(trial) and @paused.is_in_front(trial)
  }

  proof unpromoted_results_are_paused(self)
  if @is_settled { return none }
  if @paused.peek() is some(best) {
    proof best_decides(self, best)
    if @promoted.has_place_for(best, @result_count / @factor) { return best }
  }

  @is_settled = true
  none
}

// The best `count` trials that have gone no further than this level, in no particular order.
// With `after`, they're the best of those that are worse than it.
pub fn Level.best_paused(self, count: Int, after: Trial? = none) -> List<Trial> {
  claim every trial in result { @is_paused(trial) and follows(trial, after, @goal) }
  claim every candidate: u32 { times_in(result, candidate) <= 1 }

  @paused.best(count, after)
}

// Only tests call this, since it unpacks every paused trial at once.
pub fn Level.paused_trials(self) -> List<Trial> { @best_paused(Int.max_value()) }

// Returns the candidate's result, if it has gone no further than this level.
pub fn Level.find_paused(self, candidate: u32) -> Trial? {
  claim (result is not none) == @has_paused(candidate)
  claim if result is some(trial) { @is_paused(trial) and trial.candidate == candidate }

  @paused.find(candidate)
}

// A candidate that's paused has just that one result here, and hasn't been promoted.
pub proof fn paused_is_final(level: Level, trial: Trial) {
  require level.is_paused(trial)
  claim level.times_entered(trial.candidate) == 1 and level.times_promoted(trial.candidate) == 0
  claim every other: Trial {
    if level.is_paused(other) and other.candidate == trial.candidate { other == trial }
  }
}

proof fn unpromoted_results_are_paused(level: Level) {
  claim every trial in level.results {
    if level.times_promoted(trial.candidate) == 0 { level.paused.trials.has(trial) }
  }
}

// Any result that's better than the best paused trial has been promoted, and no other paused trial
// ranks as high.
proof fn best_decides(level: Level, best: Trial) {
  require level.paused.is_best(best)
  claim level.paused.is_only_best(best)
  claim if count_better(level.promoted.trials(), best, level.goal)
      < level.result_count / level.factor {
    level.may_promote(best)
  } else {
    every trial in level.paused.trials {
      not ranks_in_best_fraction(trial, level.results, level.goal, level.factor)
    }
  }

  (paused, results, goal) = (level.paused.trials, level.results, level.goal)
  prove count_better(paused, best, goal) == 0
  prove count_better(results, best, goal) == count_better(level.promoted.trials(), best, goal)
  prove level.times_entered(best.candidate) <= 1 and times_in(paused, best.candidate) == 1
  prove every other in paused {
    if other != best { other.candidate != best.candidate }
  }

  prove every other in paused {
    count_better(results, best, goal) <= count_better(results, other, goal)
  }
}
