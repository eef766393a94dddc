// Says which of a level's results are better, and which are its best fraction.

// All that's kept of a paused trial. Its level says how many games it has played.
pub data Trial { candidate: u32, wins: u32 }

pub type Percent = Int where 0 <= it <= 100, "has to be from 0 to 100"

// The best fraction is one result in this many.
pub type Factor = Int where it >= 2, "has to be at least 2"

// To win `target` percent of this many games.
pub data Goal { games: u32, target: Percent }

pub fn Goal.percent_won(self, trial: Trial) -> F64 { 100.0 * F64(trial.wins) / F64(@games) }

// The wins that would be right on target, in hundredths.
pub fn Goal.hundredths(self) -> Int { @target * Int(@games) }

// How far a trial is from the goal, in hundredths of a win.
pub fn Goal.miss(self, trial: Trial) -> Int { (100 * Int(trial.wins) - @hundredths()).abs() }

// Too easy is as bad as too hard. A tie goes to the candidate that was drawn first.
pub fn Goal.prefers(self, a: Trial, b: Trial) -> Bool {
  claim result == is_better(a, b, self)

  @miss(a) < @miss(b) or (@miss(a) == @miss(b) and a.candidate < b.candidate)
}

// What "better" means in every claim. It shares nothing with the code above: of two win rates, the
// nearer to the target is the one on the target's side of the point halfway between them.
pub spec fn is_better(a: Trial, b: Trial, goal: Goal) -> Bool {
  // These are percentages, multiplied by the number of games.
  halfway = 50 * (a.wins + b.wins)
  target = goal.target * goal.games
  if a.wins == b.wins or halfway == target { return a.candidate < b.candidate }
  (a.wins < b.wins) == (target < halfway)
}

// A trial never loses to one that's further out on the same side of the target, and one that's
// right on target never loses to one that isn't.
pub proof fn further_out_is_worse(near: Trial, far: Trial, goal: Goal) {
  require goal.target * goal.games <= 100 * near.wins < 100 * far.wins
    or 100 * far.wins < 100 * near.wins <= goal.target * goal.games
  claim is_better(near, far, goal) and not is_better(far, near, goal)
}

// No two results share a place, so ties can't overfill the best fraction.
pub proof fn results_have_one_order(a: Trial, b: Trial, c: Trial, goal: Goal) {
  claim if a.candidate != b.candidate { is_better(a, b, goal) != is_better(b, a, goal) }
  claim if is_better(a, b, goal) and is_better(b, c, goal) { is_better(a, c, goal) }
  claim not is_better(a, a, goal)
}

// The rule for promotion, in terms of a plain list of results: a trial's place is one more than the
// number that beat it, and that place has to be in the first 1 / factor of them.
pub spec fn ranks_in_best_fraction(
  trial: Trial,
  results: [Trial],
  goal: Goal,
  factor: Int,
) -> Bool {
  (count_better(results, trial, goal) + 1) * factor <= results.size
}

pub spec fn count_better(results: [Trial], trial: Trial, goal: Goal) -> Int {
  results.count(other => is_better(other, trial, goal))
}
