// The trials that one level has promoted. It can say how many of them are better than another
// trial, and replay the promotions in order.
import ./bands { Cursor, Packed, band_of, earlier_bands_are_better }
import ./ranking { Goal, Trial, count_better, is_better }
import ./tape { Place, Tape }

// `trial` was among the best of `results` results, when the search had spent `spent` games.
pub data Promotion { trial: Trial, results: u32, spent: Int }

// The trials are packed in their bands, so the log only needs each promotion's band and its Gap. A
// bit beside the band says whether the gap follows, or is the same as the last, as it is in a hand.
pub type Promoted {
  pub readonly goal: Goal,
  pub readonly count: Size = 0,
  bands: List<Band> = [],
  edge: Size = 0,         // The band that was last asked about,
  before_edge: Size = 0,  // and the number of trials in the bands before it.
  log: Tape = Tape.new(),
  end: Stamp = Stamp {},
  pub readonly made: ProofOnly<List<Promotion>> = proof_only([]),
}
  // The bands hold just the trials of the promotions that were made.
  claim @count == @made.size
  claim every trial in @trials() { band_of(trial, @goal) < @bands.size }
  claim every number, band in @bands {
    band.packed.added == in_band(@trials(), number, @goal) and band.is_ranked(@goal)
  }

  claim @edge <= @bands.size and @before_edge == count_before(@trials(), @edge, @goal)

// The trials before `unranked` are also in one of the heaps, which meet somewhere in the band:
// `front` has its worst trial on top, and `back` has its best. Most bands never need them.
type Band {
  packed: Packed,
  unranked: Cursor = Cursor {},
  front: Heap<Trial> = Heap(),
  back: Heap<Trial> = Heap(),
}

// How many results came in and how many games were spent, between one promotion and the next.
data Gap { results: u32 = 0, spent: Int = 0 }

// When a promotion was made, and the gap that led up to it.
data Stamp { results: u32 = 0, spent: Int = 0, gap: Gap = Gap {} }

pub spec fn Promoted.trials(self) -> [Trial] { @made.map(promotion => promotion.trial) }

spec fn in_band(trials: [Trial], number: Int, goal: Goal) -> [Trial] {
  trials.filter(trial => band_of(trial, goal) == number)
}

spec fn count_before(trials: [Trial], number: Int, goal: Goal) -> Int {
  trials.count(trial => band_of(trial, goal) < number)
}

spec fn Band.is_ranked(self, goal: Goal) -> Bool {
  ranked = @front.size + @back.size
  ranked <= @packed.count
    and @packed.is_at(@unranked, ranked)
    and is_permutation(@front.items() + @back.items(), @packed.added[..ranked])
    and is_heap(@front.items(), (a, b) => goal.prefers(b, a))
    and is_heap(@back.items(), (a, b) => goal.prefers(a, b))
    and every early in @front.items() {
      every late in @back.items() { not is_better(late, early, goal) }
    }
}

pub fn Promoted.new(goal: Goal) -> Promoted {
  claim result.goal == goal and result.made == []

  Promoted { goal }
}

pub fn Promoted.push(edit self, promotion: Promotion) {
  claim @made == old @made + [promotion]

  Promotion { trial, results, spent } = promotion
  number = band_of(trial, @goal)
  while @bands.size <= number { @bands.push(Band { packed: Packed.new(@bands.size, @goal) }) }
  @bands[number].packed.push(trial)
  @before_edge += Int(number < @edge)
  @count += 1

  gap = Gap { results: results - @end.results, spent: spent - @end.spent }
  @log.push(u64(2 * number + Int(gap != @end.gap)))
  if gap != @end.gap {
    @log.push(gap.results)
    @log.push(u64(gap.spent))
  }

  @end = Stamp { results, spent, gap }
  @made = proof_only(@made + [promotion])
}

// Whether fewer than `places` of the trials are better than this one. Any question can be asked,
// but it's only quick if `places` changes little from one call to the next.
pub fn Promoted.has_place_for(edit self, trial: Trial, places: Int) -> Bool {
  claim result == (count_better(@trials(), trial, @goal) < places)
  claim @made == old @made

  number = min(band_of(trial, @goal), @bands.size)
  @move_edge(number)
  proof count_by_bands(@trials(), trial, number, @goal)

  places_left = places - @before_edge
  if places_left <= 0 { return false }
  if number == @bands.size or @bands[number].packed.count < places_left { return true }
  @bands[number].has_place_for(trial, places_left, @goal)
}

fn Promoted.move_edge(edit self, number: Size) {
  require number <= @bands.size
  claim @edge == number and @made == old @made

  while @edge < number {
    proof count_before_next(@trials(), @edge, @goal)
    @before_edge += @bands[@edge].packed.count
    @edge += 1
  }

  while @edge > number {
    @edge -= 1
    proof count_before_next(@trials(), @edge, @goal)
    @before_edge -= @bands[@edge].packed.count
  }
}

// Moves the place where the heaps meet toward `places`, but only until the answer is plain.
fn Band.has_place_for(edit self, trial: Trial, places: Int, goal: Goal) -> Bool {
  require 1 <= places <= @packed.count
  proved require @is_ranked(goal)
  claim @is_ranked(goal)
  claim result == (count_better(@packed.added, trial, goal) < places)

  @rank_new_trials(goal)
  loop {
    invariant @is_ranked(goal) and @front.size + @back.size == @packed.count

    proof tops_bound_the_count(self, trial, goal)
    if @front.size < places {
      if not (@back.peek() is some(next) and goal.prefers(next, trial)) { return true }
      @grow_front(goal)
    } else {
      if @front.peek() is some(last) and goal.prefers(last, trial) { return false }
      @shrink_front(goal)
    }
  }
}

fn Band.grow_front(edit self, goal: Goal) {
  proved require @is_ranked(goal)
  claim @is_ranked(goal) and @front.size + @back.size == old @front.size + old @back.size

  moved = @back.pop((a, b) => goal.prefers(a, b)) else panic("it was just seen")
  @front.push(moved, (a, b) => goal.prefers(b, a))
  prove is_permutation(@front.items() + @back.items(), (old @front).items() + (old @back).items())
}

fn Band.shrink_front(edit self, goal: Goal) {
  proved require @is_ranked(goal)
  claim @is_ranked(goal) and @front.size + @back.size == old @front.size + old @back.size

  moved = @front.pop((a, b) => goal.prefers(b, a)) else panic("there's at least one place")
  @back.push(moved, (a, b) => goal.prefers(a, b))
  prove is_permutation(@front.items() + @back.items(), (old @front).items() + (old @back).items())
}

fn Band.rank_new_trials(edit self, goal: Goal) {
  proved require @is_ranked(goal)
  claim @is_ranked(goal) and @front.size + @back.size == @packed.count

  while @packed.next(edit @unranked) is some(trial) {
    invariant @is_ranked(goal)

    proof heap_root_is_minimum(@back.items(), (a, b) => goal.prefers(a, b))
    if @back.peek() is some(next) and goal.prefers(next, trial) {
      @back.push(trial, (a, b) => goal.prefers(a, b))
    } else {
      @front.push(trial, (a, b) => goal.prefers(b, a))
    }
  }
}

// A place between two promotions.
pub type Replay { place: Place, stamp: Stamp, cursors: List<Cursor> }

pub fn Promoted.replay(self) -> Replay {
  Replay { place: Place {}, stamp: Stamp {}, cursors: List.filled(@bands.size, Cursor {}) }
}

// Returns the next promotion, and moves the replay past it.
pub fn Promoted.next(self, edit replay: Replay) -> Promotion? {
  code = Int(try @log.next(edit replay.place))
  edit stamp = replay.stamp
  if code % 2 == 1 {
    results = @log.next(edit replay.place) else panic("a gap was logged")
    spent = @log.next(edit replay.place) else panic("a gap was logged")
    stamp.gap = Gap { results: u32(results), spent: Int(spent) }
  }

  stamp.results += stamp.gap.results
  stamp.spent += stamp.gap.spent
  trial = @bands[code / 2].packed.next(edit replay.cursors[code / 2])
    else panic("each promotion in the log has a trial in its band")

  Promotion { trial, results: stamp.results, spent: stamp.spent }
}

pub fn Promoted.list(self) -> List<Promotion> {
  var promotions = List<Promotion>(), replay = @replay()
  while @next(edit replay) is some(promotion) { promotions.push(promotion) }
  promotions
}

proof fn count_before_next(trials: [Trial], number: Int, goal: Goal) {
  claim count_before(trials, number + 1, goal)
    == count_before(trials, number, goal) + in_band(trials, number, goal).size
}

// The better trials are all those of earlier bands, and some in the trial's own.
proof fn count_by_bands(trials: [Trial], trial: Trial, number: Int, goal: Goal) {
  require number == band_of(trial, goal)
    or (number < band_of(trial, goal) and every other in trials { band_of(other, goal) < number })
  claim count_better(trials, trial, goal)
    == count_before(trials, number, goal) + count_better(in_band(trials, number, goal), trial, goal)

  if trials.last() is some(last) {
    count_by_bands(trials[..trials.size - 1], trial, number, goal)
    if band_of(last, goal) < band_of(trial, goal) { earlier_bands_are_better(last, trial, goal) }
    if band_of(last, goal) > band_of(trial, goal) { earlier_bands_are_better(trial, last, goal) }
  }
}

// The top of each heap speaks for the rest of it.
proof fn tops_bound_the_count(band: Band, trial: Trial, goal: Goal) {
  require band.is_ranked(goal) and band.front.size + band.back.size == band.packed.count
  claim if band.front.size > 0 and is_better(band.front.items()[0], trial, goal) {
    count_better(band.packed.added, trial, goal) >= band.front.size
  }

  claim if band.back.size == 0 or not is_better(band.back.items()[0], trial, goal) {
    count_better(band.packed.added, trial, goal) <= band.front.size
  }

  heap_root_is_minimum(band.front.items(), (a, b) => goal.prefers(b, a))
  heap_root_is_minimum(band.back.items(), (a, b) => goal.prefers(a, b))
  prove count_better(band.packed.added, trial, goal)
    == count_better(band.front.items(), trial, goal) + count_better(band.back.items(), trial, goal)
}
