// Why counting and replaying band by band gives the same answers as one list would.
part of promoted

proof fn count_before_next(trials: [Trial], number: Int, goal: Goal) {
  claim count_before(trials, number + 1, goal)
    == count_before(trials, number, goal) + in_band(trials, number, goal).size
}

// The better trials are all those of earlier bands, and some in the trial's own.
proof fn count_by_bands(trials: [Trial], trial: Trial, number: Int, goal: Goal) {
  require number == band_of(trial, goal)
    or (number < band_of(trial, goal) and every other in trials { band_of(other, goal) < number })
  claim count_better(trials, trial, goal)
    == count_before(trials, number, goal) + count_better(in_band(trials, number, goal), trial, goal)

  if trials.last() is some(last) {
    count_by_bands(trials[..trials.size - 1], trial, number, goal)
    if band_of(last, goal) < band_of(trial, goal) { earlier_bands_are_better(last, trial, goal) }
    if band_of(last, goal) > band_of(trial, goal) { earlier_bands_are_better(trial, last, goal) }
  }
}

// The top of each heap speaks for the rest of it.
proof fn tops_bound_the_count(band: Band, trial: Trial, goal: Goal) {
  require band.is_ranked(goal) and band.front.size + band.back.size == band.packed.count
  claim if band.front.size > 0 and is_better(band.front.items()[0], trial, goal) {
    count_better(band.packed.added, trial, goal) >= band.front.size
  }

  claim if band.back.size == 0 or not is_better(band.back.items()[0], trial, goal) {
    count_better(band.packed.added, trial, goal) <= band.front.size
  }

  heap_root_is_minimum(band.front.items(), (a, b) => goal.prefers(b, a))
  heap_root_is_minimum(band.back.items(), (a, b) => goal.prefers(a, b))
  prove count_better(band.packed.added, trial, goal)
    == count_better(band.front.items(), trial, goal) + count_better(band.back.items(), trial, goal)
}

// The trial at `at` comes next in its own band, and the other bands stay where they are.
spec fn is_next_in_band(trials: [Trial], at: Int, goal: Goal) -> Bool {
  require 0 <= at < trials.size

  own = band_of(trials[at], goal)
  in_band(trials, own, goal).get(in_band(trials[..at], own, goal).size) == trials[at]
    and every number: Int {
      in_band(trials[..at + 1], number, goal).size
        == in_band(trials[..at], number, goal).size + Int(number == own)
    }
}

proof fn bands_keep_order(trials: [Trial], at: Int, goal: Goal) {
  require 0 <= at < trials.size
  claim is_next_in_band(trials, at, goal)

  prove trials == trials[..at] + [trials[at]] + trials[at + 1..]
}
