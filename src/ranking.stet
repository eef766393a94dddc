// Says which of a level's results are better, and which are its best fraction.

// All that's kept of a paused trial. Its level says how many games it has played.
pub data Trial { candidate: u32, wins: u32 }

pub type Percent = Int where 0 <= it <= 100, "has to be from 0 to 100"

// The best fraction is one result in this many.
pub type Factor = Int where it >= 2, "has to be at least 2"

// To win `target` percent of this many games.
pub data Goal { games: u32, target: Percent }

pub fn Goal.percent_won(self, trial: Trial) -> F64 { 100.0 * F64(trial.wins) / F64(@games) }

// The wins that would be right on target, in hundredths.
pub fn Goal.hundredths(self) -> Int { @target * Int(@games) }

// How far a trial is from the goal, in hundredths of a win.
pub fn Goal.miss(self, trial: Trial) -> Int { (100 * Int(trial.wins) - @hundredths()).abs() }

// Too easy is as bad as too hard. A tie goes to the candidate that was drawn first.
pub fn Goal.prefers(self, a: Trial, b: Trial) -> Bool {
  @miss(a) < @miss(b) or (@miss(a) == @miss(b) and a.candidate < b.candidate)
}

// The rule for promotion, in terms of a plain list of results: a trial's place is one more than the
// number that beat it, and that place has to be in the first 1 / factor of them.
pub spec fn ranks_in_best_fraction(
  trial: Trial,
  results: [Trial],
  goal: Goal,
  factor: Int,
) -> Bool {
  (results.count(other => goal.prefers(other, trial)) + 1) * factor <= results.size
}
