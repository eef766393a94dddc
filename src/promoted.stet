// The trials that one level has promoted. It can say how many of them are better than another
// trial, and replay the promotions in order.
import ./bands { Cursor, Packed, band_of }
import ./ranking { Goal, Trial }
import ./tape { Place, Tape }

// `trial` was among the best of `results` results, when the search had spent `spent` games.
pub data Promotion { trial: Trial, results: u32, spent: Int }

// The trials are packed in their bands, so the log only needs each promotion's band and its Gap. A
// bit beside the band says whether the gap follows, or is the same as the last, as it is in a hand.
pub type Promoted {
  goal: Goal,
  pub readonly count: Size = 0,
  bands: List<Band> = [],
  edge: Size = 0,         // The band that was last asked about,
  before_edge: Size = 0,  // and the number of trials in the bands before it.
  log: Tape = Tape.new(),
  end: Stamp = Stamp {},
}

// The trials before `unranked` are also in one of the heaps, which meet somewhere in the band:
// `front` has its worst trial on top, and `back` has its best. Most bands never need them.
type Band {
  packed: Packed,
  unranked: Cursor = Cursor {},
  front: Heap<Trial> = Heap(),
  back: Heap<Trial> = Heap(),
}

// How many results came in and how many games were spent, between one promotion and the next.
data Gap { results: u32 = 0, spent: Int = 0 }

// When a promotion was made, and the gap that led up to it.
data Stamp { results: u32 = 0, spent: Int = 0, gap: Gap = Gap {} }

pub fn Promoted.new(goal: Goal) -> Promoted { Promoted { goal } }

pub fn Promoted.push(edit self, promotion: Promotion) {
  Promotion { trial, results, spent } = promotion
  number = band_of(trial, @goal)
  while @bands.size <= number { @bands.push(Band { packed: Packed.new(@bands.size, @goal) }) }
  @bands[number].packed.push(trial)
  @before_edge += Int(number < @edge)
  @count += 1

  gap = Gap { results: results - @end.results, spent: spent - @end.spent }
  @log.push(u64(2 * number + Int(gap != @end.gap)))
  if gap != @end.gap {
    @log.push(gap.results)
    @log.push(u64(gap.spent))
  }

  @end = Stamp { results, spent, gap }
}

// Whether fewer than `places` of the trials are better than this one. Any question can be asked,
// but it's only quick if `places` changes little from one call to the next.
pub fn Promoted.has_place_for(edit self, trial: Trial, places: Int) -> Bool {
  number = min(band_of(trial, @goal), @bands.size)
  for band in @edge..number { @before_edge += @bands[band].packed.count }
  for band in number..@edge { @before_edge -= @bands[band].packed.count }
  @edge = number

  places_left = places - @before_edge
  if places_left <= 0 { return false }
  if number == @bands.size or @bands[number].packed.count < places_left { return true }
  @bands[number].has_place_for(trial, places_left, @goal)
}

// Moves the place where the heaps meet toward `places`, but only until the answer is plain.
fn Band.has_place_for(edit self, trial: Trial, places: Int, goal: Goal) -> Bool {
  require 1 <= places <= @packed.count

  @rank_new_trials(goal)
  loop {
    if @front.size < places {
      if not (@back.peek() is some(next) and goal.prefers(next, trial)) { return true }
      moved = @back.pop((a, b) => goal.prefers(a, b)) else panic("it was just seen")
      @front.push(moved, (a, b) => goal.prefers(b, a))
    } else {
      if @front.peek() is some(last) and goal.prefers(last, trial) { return false }
      moved = @front.pop((a, b) => goal.prefers(b, a)) else panic("there's at least one place")
      @back.push(moved, (a, b) => goal.prefers(a, b))
    }
  }
}

fn Band.rank_new_trials(edit self, goal: Goal) {
  while @packed.next(edit @unranked) is some(trial) {
    if @back.peek() is some(next) and goal.prefers(next, trial) {
      @back.push(trial, (a, b) => goal.prefers(a, b))
    } else {
      @front.push(trial, (a, b) => goal.prefers(b, a))
    }
  }
}

// A place between two promotions.
pub type Replay { place: Place, stamp: Stamp, cursors: List<Cursor> }

pub fn Promoted.replay(self) -> Replay {
  Replay { place: Place {}, stamp: Stamp {}, cursors: List.filled(@bands.size, Cursor {}) }
}

// Returns the next promotion, and moves the replay past it.
pub fn Promoted.next(self, edit replay: Replay) -> Promotion? {
  code = Int(try @log.next(edit replay.place))
  edit stamp = replay.stamp
  if code % 2 == 1 {
    results = @log.next(edit replay.place) else panic("a gap was logged")
    spent = @log.next(edit replay.place) else panic("a gap was logged")
    stamp.gap = Gap { results: u32(results), spent: Int(spent) }
  }

  stamp.results += stamp.gap.results
  stamp.spent += stamp.gap.spent
  trial = @bands[code / 2].packed.next(edit replay.cursors[code / 2])
    else panic("each promotion in the log has a trial in its band")

  Promotion { trial, results: stamp.results, spent: stamp.spent }
}

pub fn Promoted.list(self) -> List<Promotion> {
  var promotions = List<Promotion>(), replay = @replay()
  while @next(edit replay) is some(promotion) { promotions.push(promotion) }
  promotions
}
