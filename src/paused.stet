// The trials that are waiting at one level, as a queue with the best first. Most never come near
// the front, and those stay packed.
import ./bands { Cursor, Packed, band_of, earlier_bands_are_better }
import ./ranking { Goal, Trial, is_better }

pub type Paused {
  pub readonly goal: Goal,
  bands: List<Band> = [],
  first: Size = 0,    // The bands before this one are empty.
  reached: Size = 0,  // The band where the best trial was last found. Later ones pack new trials.
  pub readonly trials: ProofOnly<List<Trial>> = proof_only([]),
}
  claim @first <= @bands.size
  claim every number, band in @bands {
    band.is_valid(number, @goal) and (number >= @first or band.trials().size == 0)
  }

  // The bands hold just these trials.
  claim every trial: Trial { @trials.count_of(trial) == @copies(trial) }

type Band { ordered: Heap<Trial>, packed: Packed }

pub spec fn Paused.is_best(self, trial: Trial) -> Bool {
  @trials.has(trial) and every other in @trials { not is_better(other, trial, @goal) }
}

pub spec fn Paused.is_only_best(self, trial: Trial) -> Bool {
  @trials.has(trial) and every other in @trials { other == trial or is_better(trial, other, @goal) }
}

pub spec fn Paused.is_in_front(self, trial: Trial) -> Bool {
  @first < @bands.size and @bands[@first].ordered.items().first() == trial
}

spec fn Paused.copies(self, trial: Trial) -> Int {
  number = band_of(trial, @goal)
  if number < @bands.size { @bands[number].trials().count_of(trial) } else { 0 }
}

spec fn Band.trials(self) -> [Trial] { @ordered.items() + @packed.added }

spec fn Band.is_valid(self, number: Int, goal: Goal) -> Bool {
  is_heap(@ordered.items(), (a, b) => goal.prefers(a, b))
    and every trial in @trials() { band_of(trial, goal) == number }
}

pub fn Paused.new(goal: Goal) -> Paused {
  claim result.goal == goal and result.trials == []

  Paused { goal }
}

pub fn Paused.push(edit self, trial: Trial) {
  claim @trials == old @trials + [trial]

  goal = @goal
  number = band_of(trial, goal)
  while @bands.size <= number {
    @bands.push(Band { ordered: Heap(), packed: Packed.new(@bands.size, goal) })
  }

  @first = min(@first, number)
  if number <= @reached {
    @bands[number].ordered.push(trial, (a, b) => goal.prefers(a, b))
  } else {
    @bands[number].packed.push(trial)
  }

  @trials = proof_only(@trials + [trial])
}

// Returns the best trial. It may have to unpack a band to find it.
pub inline fn Paused.peek(edit self) -> Trial? {
  claim @trials == old @trials
  claim if result is some(best) { @is_best(best) } else { @trials == [] }
  claim if result is some(best) { @is_in_front(best) }

  while @first < @bands.size and @bands[@first].is_empty() { @first += 1 }
  if @first == @bands.size { return none }
  @reached = @first

  if @bands[@first].packed.count > 0 { @bands[@first].unpack(@first, @goal) }
  proof front_is_best(self)
  @bands[@first].ordered.peek()
}

// Removes the trial that `peek` has just returned.
pub fn Paused.remove(edit self, best: Trial) {
  proved require @is_in_front(best)
  claim is_permutation(@trials + [best], old @trials)

  goal = @goal
  @bands[@first].ordered.pop((a, b) => goal.prefers(a, b))
  @trials = proof_only(@trials.without(@trials.find(best) else 0))
}

inline fn Band.unpack(edit self, number: Size, goal: Goal) {
  proved require @is_valid(number, goal)
  claim @is_valid(number, goal) and @packed.count == 0
  claim is_permutation(@trials(), (old self).trials())

  packed = replace(edit @packed, Packed.new(number, goal))
  var cursor = Cursor {}
  spec var passed = 0
  while packed.next(edit cursor) is some(trial) {
    invariant packed.is_at(cursor, passed) and 0 <= passed <= packed.count
    invariant is_permutation(@ordered.items(), (old @ordered).items() + packed.added[..passed])
    invariant is_heap(@ordered.items(), (a, b) => goal.prefers(a, b))

    @ordered.push(trial, (a, b) => goal.prefers(a, b))
    spec passed += 1
  }
}

// Returns the best `count` trials, or all of them if there are fewer, in no particular order. With
// `after`, only those that are worse than it are considered.
pub fn Paused.best(self, count: Int, after: Trial? = none) -> List<Trial> {
  claim every trial in result { @trials.has(trial) and follows(trial, after, @goal) }
  claim every trial: Trial { result.count_of(trial) <= @trials.count_of(trial) }

  var best = Heap<Trial>()
  for number, band in @bands {
    invariant every trial: Trial {
      best.items().count_of(trial)
        <= if band_of(trial, @goal) < number { @copies(trial) } else { 0 }
    }

    if best.size == count { break }
    band.offer(edit best, count, after, @goal)
  }

  best.into_list()
}

// Returns the candidate's trial, if it's here. Nothing is unpacked to find it.
pub fn Paused.find(self, candidate: u32) -> Trial? {
  claim is_search_result(result, @trials, candidate)

  for number, band in @bands {
    invariant every trial in @trials {
      if band_of(trial, @goal) < number { trial.candidate != candidate }
    }

    if band.find(candidate) is some(trial) { return trial }
  }

  none
}

spec fn is_search_result(found: Trial?, trials: [Trial], candidate: u32) -> Bool {
  if found is some(trial) { return trials.has(trial) and trial.candidate == candidate }
  every trial in trials { trial.candidate != candidate }
}

fn Band.find(self, candidate: u32) -> Trial? {
  claim is_search_result(result, @trials(), candidate)

  for trial in @ordered.unordered() {
    if trial.candidate == candidate { return trial }
  }

  var cursor = Cursor {}
  spec var passed = 0
  while @packed.next(edit cursor) is some(trial) {
    invariant @packed.is_at(cursor, passed) and 0 <= passed <= @packed.count
    invariant every i in 0..passed { @packed.added[i].candidate != candidate }

    if trial.candidate == candidate { return trial }
    spec passed += 1
  }

  none
}

pub spec fn follows(trial: Trial, after: Trial?, goal: Goal) -> Bool {
  if after is some(passed) { is_better(passed, trial, goal) } else { true }
}

fn Band.offer(self, edit best: Heap<Trial>, count: Int, after: Trial?, goal: Goal) {
  claim every kept in best.items() { follows(kept, after, goal) or (old best).items().has(kept) }
  claim every trial: Trial {
    best.items().count_of(trial) <= (old best).items().count_of(trial) + @trials().count_of(trial)
  }

  for at, trial in @ordered.unordered() {
    invariant every other: Trial {
      best.items().count_of(other)
        <= (old best).items().count_of(other) + @ordered.items()[..at].count_of(other)
    }

    keep_best(edit best, count, after, trial, goal)
  }

  var cursor = Cursor {}
  spec var passed = 0
  while @packed.next(edit cursor) is some(trial) {
    invariant @packed.is_at(cursor, passed) and 0 <= passed <= @packed.count

    invariant every other: Trial {
      best.items().count_of(other)
        <= (old best).items().count_of(other)
          + @ordered.items().count_of(other)
          + @packed.added[..passed].count_of(other)
    }

    keep_best(edit best, count, after, trial, goal)
    spec passed += 1
  }
}

fn Band.is_empty(self) -> Bool { @ordered.size + @packed.count == 0 }

// Even one band may hold millions of trials, so they aren't all copied or sorted.
fn keep_best(edit best: Heap<Trial>, count: Int, after: Trial?, trial: Trial, goal: Goal) {
  claim every kept in best.items() { follows(kept, after, goal) or (old best).items().has(kept) }
  claim every other: Trial {
    best.items().count_of(other) <= (old best).items().count_of(other) + Int(other == trial)
  }

  if after is some(passed) and not goal.prefers(passed, trial) { return }
  if best.size < count {
    best.push(trial, (a, b) => goal.prefers(b, a))
  } else if best.peek() is some(last) and goal.prefers(trial, last) {
    best.replace_first(trial, (a, b) => goal.prefers(b, a))
  }
}

proof fn front_is_best(paused: Paused) {
  require paused.first < paused.bands.size
  require paused.bands[paused.first].packed.count == 0
    and paused.bands[paused.first].ordered.size > 0
  claim paused.is_best(paused.bands[paused.first].ordered.items()[0])

  goal = paused.goal
  front = paused.bands[paused.first].ordered.items()
  heap_root_is_minimum(front, (a, b) => goal.prefers(a, b))
  prove every other in paused.trials { not is_better(other, front[0], goal) } by {
    if band_of(other, goal) > paused.first { earlier_bands_are_better(front[0], other, goal) }
  }
}
