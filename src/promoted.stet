// The trials that one level has promoted. It can say how many of them are better than another
// trial, and replay the promotions in order.
part proofs/promoted

import ./bands { Cursor, Packed, band_of, earlier_bands_are_better }
import ./journal { Bookmark, Note, Journal }
import ./ranking { Goal, Trial, count_better, is_better }

// `trial` was among the best of `results` results, when the search had spent `spent` games.
pub data Promotion { trial: Trial, results: u32, spent: Int }

// The trials are packed in their bands, and the journal says in which order they came.
pub type Promoted {
  pub readonly goal: Goal,
  pub readonly count: Size = 0,
  bands: List<Band> = [],
  edge: Size = 0,         // The band that was last asked about,
  before_edge: Size = 0,  // and the number of trials in the bands before it.
  journal: Journal = Journal.new(),
  pub readonly made: ProofOnly<List<Promotion>> = proof_only([]),
}
  // The bands hold just the trials of the promotions that were made.
  claim @count == @made.size
  claim every trial in @trials() { band_of(trial, @goal) < @bands.size }
  claim every number, band in @bands {
    band.packed.added == in_band(@trials(), number, @goal) and band.is_ranked(@goal)
  }

  claim @edge <= @bands.size and @before_edge == count_before(@trials(), @edge, @goal)
  claim @journal.notes == @made.map(promotion => note_for(promotion, @goal))

// The trials before `unranked` are also in one of the heaps, which meet somewhere in the band:
// `front` has its worst trial on top, and `back` has its best. Most bands never need them.
type Band {
  packed: Packed,
  unranked: Cursor = Cursor {},
  front: Heap<Trial> = Heap(),
  back: Heap<Trial> = Heap(),
}

pub spec fn Promoted.trials(self) -> [Trial] { @made.map(promotion => promotion.trial) }

spec fn note_for(promotion: Promotion, goal: Goal) -> Note {
  Note { band: band_of(promotion.trial, goal), results: promotion.results, spent: promotion.spent }
}

spec fn in_band(trials: [Trial], number: Int, goal: Goal) -> [Trial] {
  trials.filter(trial => band_of(trial, goal) == number)
}

spec fn count_before(trials: [Trial], number: Int, goal: Goal) -> Int {
  trials.count(trial => band_of(trial, goal) < number)
}

spec fn Band.is_ranked(self, goal: Goal) -> Bool {
  opaque

  ranked = @front.size + @back.size
  ranked <= @packed.count
    and @packed.is_at(@unranked, ranked)
    and is_permutation(@front.items() + @back.items(), @packed.added[..ranked])
    and is_heap(@front.items(), (a, b) => goal.prefers(b, a))
    and is_heap(@back.items(), (a, b) => goal.prefers(a, b))
    and every early in @front.items() {
      every late in @back.items() { not is_better(late, early, goal) }
    }
}

pub fn Promoted.new(goal: Goal) -> Promoted {
  claim result.goal == goal and result.made == []

  Promoted { goal }
}

pub fn Promoted.push(edit self, promotion: Promotion) {
  claim @made == old @made + [promotion]

  Promotion { trial, results, spent } = promotion
  number = band_of(trial, @goal)
  @add_bands(number + 1)
  spec before = @bands
  spec trials = @trials()
  @bands[number].push(trial)
  @before_edge += Int(number < @edge)
  @count += 1
  @journal.push(Note { band: number, results, spent })
  @made = proof_only(@made + [promotion])
  prove @trials() == trials + [trial]
  prove every other, band in @bands { band.packed.added == in_band(@trials(), other, @goal) } by {
    prove before[other].packed.added == in_band(trials, other, @goal)
  }
}

fn Promoted.add_bands(edit self, count: Size) {
  claim @bands.size >= count

  while @bands.size < count { @bands.push(Band { packed: Packed.new(@bands.size, @goal) }) }
}

fn Band.push(edit self, trial: Trial) {
  claim @packed.added == old @packed.added + [trial]
  claim every goal: Goal {
    if (old self).is_ranked(goal) { @is_ranked(goal) }
  }

  @packed.push(trial)
}

// Whether fewer than `places` of the trials are better than this one. Any question can be asked,
// but it's only quick if `places` changes little from one call to the next.
pub fn Promoted.has_place_for(edit self, trial: Trial, places: Int) -> Bool {
  claim result == (count_better(@trials(), trial, @goal) < places)
  claim @made == old @made

  number = min(band_of(trial, @goal), @bands.size)
  @move_edge(number)
  proof count_by_bands(@trials(), trial, number, @goal)

  places_left = places - @before_edge
  if places_left <= 0 { return false }
  if number == @bands.size or @bands[number].packed.count < places_left { return true }
  @bands[number].has_place_for(trial, places_left, @goal)
}

fn Promoted.move_edge(edit self, number: Size) {
  require number <= @bands.size
  claim @edge == number and @made == old @made

  while @edge < number {
    proof count_before_next(@trials(), @edge, @goal)
    @before_edge += @bands[@edge].packed.count
    @edge += 1
  }

  while @edge > number {
    @edge -= 1
    @before_edge -= @bands[@edge].packed.count
  }
}

// Moves the place where the heaps meet toward `places`, but only until the answer is plain.
fn Band.has_place_for(edit self, trial: Trial, places: Int, goal: Goal) -> Bool {
  require 1 <= places <= @packed.count
  proved require @is_ranked(goal)
  claim @is_ranked(goal)
  claim result == (count_better(@packed.added, trial, goal) < places)

  @rank_new_trials(goal)
  loop {
    proof tops_bound_the_count(self, trial, goal)
    if @front.size < places {
      if not (@back.peek() is some(next) and goal.prefers(next, trial)) { return true }
      @grow_front(goal)
    } else {
      if @front.peek() is some(last) and goal.prefers(last, trial) { return false }
      @shrink_front(goal)
    }
  }
}

fn Band.grow_front(edit self, goal: Goal) {
  proved require @is_ranked(goal)
  claim @is_ranked(goal) and @front.size + @back.size == old @front.size + old @back.size

  moved = @back.pop((a, b) => goal.prefers(a, b)) else panic("it was just seen")
  @front.push(moved, (a, b) => goal.prefers(b, a))
}

fn Band.shrink_front(edit self, goal: Goal) {
  proved require @is_ranked(goal)
  claim @is_ranked(goal) and @front.size + @back.size == old @front.size + old @back.size

  moved = @front.pop((a, b) => goal.prefers(b, a)) else panic("there's at least one place")
  @back.push(moved, (a, b) => goal.prefers(a, b))
}

fn Band.rank_new_trials(edit self, goal: Goal) {
  proved require @is_ranked(goal)
  claim @is_ranked(goal) and @front.size + @back.size == @packed.count

  while @packed.next(edit @unranked) is some(trial) {
    invariant @is_ranked(goal)

    proof heap_root_is_minimum(@back.items(), (a, b) => goal.prefers(a, b))
    if @back.peek() is some(next) and goal.prefers(next, trial) {
      @back.push(trial, (a, b) => goal.prefers(a, b))
    } else {
      @front.push(trial, (a, b) => goal.prefers(b, a))
    }
  }
}

// A place between two promotions.
pub type Replay { bookmark: Bookmark, cursors: List<Cursor> }

// Whether exactly `passed` promotions come before the replay.
spec fn Promoted.is_at(self, replay: Replay, passed: Int) -> Bool {
  0 <= passed <= @count
    and @journal.is_at(replay.bookmark, passed)
    and replay.cursors.size == @bands.size
    and every number, band in @bands {
      band.packed.is_at(replay.cursors[number], in_band(@trials()[..passed], number, @goal).size)
    }
}

pub fn Promoted.replay(self) -> Replay {
  claim @is_at(result, 0)

  Replay { bookmark: Bookmark {}, cursors: List.filled(@bands.size, Cursor {}) }
}

// Returns the next promotion, and moves the replay past it.
pub fn Promoted.next(self, edit replay: Replay) -> Promotion? {
  claim every passed in 0..@count {
    if @is_at(old replay, passed) { result == @made[passed] and @is_at(replay, passed + 1) }
  }

  claim if @is_at(old replay, @count) { result is none }

  prove every passed in 0..@count { is_next_in_band(@trials(), passed, @goal) } by {
    bands_keep_order(@trials(), passed, @goal)
  }

  Note { band, results, spent } = try @journal.next(edit replay.bookmark)
  trial = @bands[band].packed.next(edit replay.cursors[band])
    else panic("each note in the journal has a trial in its band")

  Promotion { trial, results, spent }
}

// Only tests call this. Its claim proves that a whole replay gives every promotion, in order.
pub fn Promoted.list(self) -> List<Promotion> {
  claim result == @made

  var promotions = List<Promotion>(), replay = @replay()
  while @next(edit replay) is some(promotion) {
    invariant @is_at(replay, promotions.size) and promotions == @made[..promotions.size]

    promotions.push(promotion)
  }

  promotions
}
