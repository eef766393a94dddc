// One level of effort. A candidate that enters it is playing, then paused, and perhaps promoted.
import ./paused { Paused }
import ./promoted { Promoted, Promotion }
import ./ranking { Factor, Goal, Trial, ranks_in_best_fraction }

// Where a level keeps a trial while it's playing, so that its result needs no search.
pub type Seat = u32

// A candidate enters with `from` games behind it, and plays on until it has `goal.games`.
pub type Level {
  pub readonly from: u32,
  pub readonly goal: Goal,
  pub readonly factor: Factor,
  pub readonly result_count: Int,
  seats: List<Trial?>,  // The trials that are playing, each with the wins that it entered with.
  next_seat: Size,
  playing_count: Int,
  paused: Paused,
  pub readonly promoted: Promoted,
  is_settled: Bool,  // It had nobody to promote, and no result has come in since.
}
  claim @from < @goal.games

  // The counts that decide the best fraction and the games spent are those of the trials
  // themselves.
  tested claim @result_count == @results().size
  claim @playing_count == @seats.count(seat => seat is not none)

  // A candidate is playing, paused or promoted, but never two of them, and never one of them twice.
  tested claim every candidate: u32 { @times_entered(candidate) <= 1 }

pub spec fn Level.times_entered(self, candidate: u32) -> Int {
  @seats.count(seat => seat?.candidate == candidate)
    + @paused_trials().count(trial => trial.candidate == candidate)
    + @times_promoted(candidate)
}

pub spec fn Level.times_promoted(self, candidate: u32) -> Int {
  @promoted.list().count(promotion => promotion.trial.candidate == candidate)
}

pub spec fn Level.is_playing(self, trial: Trial) -> Bool { @seats.has(trial) }

pub spec fn Level.is_paused(self, trial: Trial) -> Bool { @paused_trials().has(trial) }

pub spec fn Level.is_paused_with(self, candidate: u32, wins: Int) -> Bool {
  any trial in @paused_trials() { trial.candidate == candidate and trial.wins == wins }
}

pub spec fn Level.results(self) -> [Trial] {
  @paused_trials() + @promoted.list().map(each => each.trial)
}

// Games played plus games assigned.
pub spec fn Level.games_spent(self) -> Int { (@result_count + @playing_count) * @cost() }

pub spec fn Level.may_promote(self, trial: Trial) -> Bool {
  @is_paused(trial)
    and @times_promoted(trial.candidate) == 0
    and ranks_in_best_fraction(trial, @results(), @goal, @factor)
}

// Looking for a promotion may unpack or reorder trials, so this is what stays the same if there's
// none.
pub spec fn Level.has_same_trials(self, other: Level) -> Bool {
  @seats == other.seats
    and is_permutation(@paused_trials(), other.paused_trials())
    and @promoted.list() == other.promoted.list()
}

pub fn Level.new(from: u32, goal: Goal, factor: Factor) -> Level {
  require from < goal.games
  claim result.from == from and result.goal == goal and result.factor == factor
  claim result.games_spent() == 0
  claim every candidate: u32 { result.times_entered(candidate) == 0 }

  Level {
    from,
    goal,
    factor,
    result_count: 0,
    seats: [],
    next_seat: 0,
    playing_count: 0,
    paused: Paused.new(goal),
    promoted: Promoted.new(goal),
    is_settled: true,
  }
}

// The number of games that it takes to bring one candidate through this level.
pub fn Level.cost(self) -> Int { Int(@goal.games) - Int(@from) }

pub fn Level.games_played(self) -> Int { @result_count * @cost() }

pub fn Level.games_assigned(self) -> Int { @playing_count * @cost() }

pub fn Level.enter(edit self, trial: Trial) -> Seat {
  tested claim (old self).times_entered(trial.candidate) == 0
  claim @results() == (old self).results()
  claim @is_playing(trial) and @games_spent() == (old self).games_spent() + @cost()
  claim every candidate: u32 {
    @times_entered(candidate)
      == (old self).times_entered(candidate) + Int(candidate == trial.candidate)
  }

  // Seats are given out in turn, so that a hand's are together and cores share few cache lines. At
  // least half of them are empty, which keeps the search short.
  @playing_count += 1
  while @seats.size < 2 * @playing_count { @seats.push(none) }
  loop {
    seat = @next_seat
    @next_seat = if seat + 1 < @seats.size { seat + 1 } else { 0 }
    if @seats[seat] is none {
      @seats[seat] = trial
      return u32(seat)
    }
  }
}

// Adds the wins from this level's games to those that the candidate entered with, and pauses it.
pub fn Level.finish(edit self, seat: Seat, candidate: u32, new_wins: u32) {
  tested claim (old @seats)[seat] is some(entered)
    and entered.candidate == candidate
    and any trial in @paused_trials() {
      trial.candidate == candidate
        and trial.wins == entered.wins + new_wins
        and is_permutation(@results(), (old self).results() + [trial])
    }

  claim @games_spent() == (old self).games_spent()
  tested claim every other: u32 { @times_entered(other) == (old self).times_entered(other) }

  entered = @seats[seat].take() else panic("a result came from an empty seat")
  if entered.candidate != candidate { panic("a result came for a candidate that isn't playing") }
  @playing_count -= 1

  trial = Trial { candidate, wins: entered.wins + new_wins }
  @result_count += 1
  @is_settled = false
  @paused.push(trial)
}

// Promotes the best paused trial, if that's in the best fraction now. If it isn't, no other is.
pub fn Level.promote(edit self, spent: Int) -> Trial? {
  tested claim if result is some(trial) { (old self).may_promote(trial) }
  tested claim every candidate: u32 {
    @times_promoted(candidate)
      == (old self).times_promoted(candidate) + Int(result?.candidate == candidate)
  }

  tested claim if result is none { @has_same_trials(old self) }
  tested claim is_permutation(@results(), (old self).results())
  claim @games_spent() == (old self).games_spent()
  tested claim every candidate: u32 {
    @times_entered(candidate) == (old self).times_entered(candidate)
  }

  if @is_settled { none } else { @promote_best(spent) }
}

fn Level.promote_best(edit self, spent: Int) -> Trial? {
  // Any result that's better than the best paused trial has been promoted.
  places = @result_count / @factor
  if not (@paused.peek() is some(best) and @promoted.has_place_for(best, places)) {
    @is_settled = true
    return none
  }

  trial = @paused.pop() else panic("it was just seen")
  @promoted.push(Promotion { trial, results: u32(@result_count), spent })
  trial
}

// The best `count` trials that have gone no further than this level, in no particular order.
pub fn Level.best_paused(self, count: Int) -> List<Trial> { @paused.best(count) }

pub fn Level.paused_trials(self) -> List<Trial> { @best_paused(Int.max_value()) }
