// The trials that are waiting at one level, as a queue with the best first. Most never come near
// the front, and those stay packed.
import ./bands { Cursor, Packed, band_of }
import ./ranking { Goal, Trial }

pub type Paused {
  goal: Goal,
  bands: List<Band> = [],
  first: Size = 0,    // The bands before this one are empty.
  reached: Size = 0,  // The band where the best trial was last found. Later ones pack new trials.
}

type Band { ordered: Heap<Trial>, packed: Packed }

pub fn Paused.new(goal: Goal) -> Paused { Paused { goal } }

pub fn Paused.push(edit self, trial: Trial) {
  goal = @goal
  number = band_of(trial, goal)
  while @bands.size <= number {
    @bands.push(Band { ordered: Heap(), packed: Packed.new(@bands.size, goal) })
  }

  @first = min(@first, number)
  if number <= @reached {
    @bands[number].ordered.push(trial, (a, b) => goal.prefers(a, b))
  } else {
    @bands[number].packed.push(trial)
  }
}

// Removes and returns the best trial, if `accepts` does.
pub fn Paused.pop_if(edit self, accepts: fn(Trial) -> Bool) -> Trial? {
  while @first < @bands.size and @bands[@first].is_empty() { @first += 1 }
  if @first == @bands.size { return none }
  @reached = @first

  goal = @goal
  edit band = @bands[@reached]
  if band.packed.count > 0 {
    packed = replace(edit band.packed, Packed.new(@reached, goal))
    var cursor = Cursor {}
    while packed.next(edit cursor) is some(trial) {
      band.ordered.push(trial, (a, b) => goal.prefers(a, b))
    }
  }

  if not accepts(try band.ordered.peek()) { return none }
  band.ordered.pop((a, b) => goal.prefers(a, b))
}

// Returns the best `count` trials, or all of them if there are fewer, in no particular order.
pub fn Paused.best(self, count: Int) -> List<Trial> {
  var best = Heap<Trial>()
  for band in @bands {
    if best.size == count { break }
    for trial in band.ordered.unordered() { keep_best(edit best, count, trial, @goal) }
    var cursor = Cursor {}
    while band.packed.next(edit cursor) is some(trial) { keep_best(edit best, count, trial, @goal) }
  }

  best.into_list()
}

fn Band.is_empty(self) -> Bool { @ordered.size + @packed.count == 0 }

// Even one band may hold millions of trials, so they aren't all copied or sorted.
fn keep_best(edit best: Heap<Trial>, count: Int, trial: Trial, goal: Goal) {
  if best.size < count {
    best.push(trial, (a, b) => goal.prefers(b, a))
  } else if best.peek() is some(last) and goal.prefers(trial, last) {
    best.replace_first(trial, (a, b) => goal.prefers(b, a))
  }
}
