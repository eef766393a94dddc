// Ranks the results of one level, and keeps track of which are its best fraction.

// All that's kept of a paused trial. Its level says how many games it has played.
pub data Trial { candidate: u32, wins: u32 }

pub type Percent = Int where 0 <= it <= 100, "has to be from 0 to 100"

// The best fraction is one result in this many.
pub type Factor = Int where it >= 2, "has to be at least 2"

// To win `target` percent of this many games.
pub data Goal { games: u32, target: Percent }

pub fn Goal.percent_won(self, trial: Trial) -> F64 { 100.0 * F64(trial.wins) / F64(@games) }

// The wins that would be right on target, in hundredths.
pub fn Goal.hundredths(self) -> Int { @target * Int(@games) }

// How far a trial is from the goal, in hundredths of a win.
pub fn Goal.miss(self, trial: Trial) -> Int { (100 * Int(trial.wins) - @hundredths()).abs() }

// Too easy is as bad as too hard. A tie goes to the candidate that was drawn first.
pub fn Goal.prefers(self, a: Trial, b: Trial) -> Bool {
  @miss(a) < @miss(b) or (@miss(a) == @miss(b) and a.candidate < b.candidate)
}

// The two heaps meet at the cut: `best` has its worst trial on top, and `rest` has its best. So a
// new result takes O(log n) steps, and only moves one other trial across.
pub type Ranking {
  pub readonly goal: Goal,
  pub readonly factor: Factor,
  best: Heap<Trial>,
  rest: Heap<Trial>,
}
  claim @best.size == (@best.size + @rest.size) / @factor
  claim is_heap(@best.items(), (a, b) => @goal.prefers(b, a))
  claim is_heap(@rest.items(), (a, b) => @goal.prefers(a, b))
  claim every inside in @best.items() {
    every outside in @rest.items() { not @goal.prefers(outside, inside) }
  }

// Every result that has been added, in no particular order.
pub spec fn Ranking.results(self) -> [Trial] { @best.items() + @rest.items() }

// The rule for promotion, in terms of a plain list of results: a trial's place is one more than the
// number that beat it, and that place has to be in the first 1 / factor of them.
pub spec fn ranks_in_best_fraction(
  trial: Trial,
  results: [Trial],
  goal: Goal,
  factor: Int,
) -> Bool {
  (results.count(other => goal.prefers(other, trial)) + 1) * factor <= results.size
}

pub fn Ranking.new(goal: Goal, factor: Factor) -> Ranking {
  claim result.results() == [] and result.goal == goal and result.factor == factor

  Ranking { goal, factor, best: Heap(), rest: Heap() }
}

pub fn Ranking.count(self) -> Int { @best.size + @rest.size }

pub fn Ranking.add(edit self, trial: Trial) {
  claim is_permutation(@results(), (old self).results() + [trial])

  goal = @goal
  var left_out = trial
  if @best.peek() is some(last) and goal.prefers(trial, last) {
    left_out = @best.replace_first(trial, (a, b) => goal.prefers(b, a))
  }

  @rest.push(left_out, (a, b) => goal.prefers(a, b))

  if @best.size < (@best.size + @rest.size) / @factor {
    next = @rest.pop((a, b) => goal.prefers(a, b)) else panic("a trial was just added")
    @best.push(next, (a, b) => goal.prefers(b, a))
  }
}

// The fraction is rounded down, so nothing is in it until there are `factor` results.
pub fn Ranking.is_in_best_fraction(self, trial: Trial) -> Bool {
  claim if result { ranks_in_best_fraction(trial, @results(), @goal, @factor) }

  @best.peek() is some(last) and not @goal.prefers(last, trial)
}
