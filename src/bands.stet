// Sorts trials roughly, into bands by their distance from the goal. Every trial in a band is better
// than all those in later bands, so only the band at the edge of the best fraction has to be put in
// exact order. The rest stay packed, at about two bytes a trial.
import leb128
import ./ranking { Goal, Trial }
import ./tape { Place, Tape }

// Bands 0 to 15 are one win wide. After that, each eight are twice as wide as the eight before.
pub fn band_of(trial: Trial, goal: Goal) -> Size {
  distance = whole_wins_off(trial, goal)
  width_bits = (distance >> 4).bit_width()
  8 * width_bits + (distance >> width_bits)
}

fn whole_wins_off(trial: Trial, goal: Goal) -> Size { goal.miss(trial) / 100 }

// Trials of one band, in the order that they were added. Each is one varint, which has its step
// from the candidate before, its distance within the band, and whether it won too many or too few.
pub type Packed {
  nearest: u32,           // The band is the distances from this on,
  width_bits: WidthBits,  // and has two to this power of them.
  codes: Tape = Tape.new(),
  last_candidate: u32 = 0,
  pub readonly count: Size = 0,
}

type WidthBits = u8 where it <= 28

// A place between two packed trials, which is the start by default.
pub data Cursor { place: Place = Place {}, last_candidate: u32 = 0 }

pub fn Packed.new(band: Size) -> Packed {
  width_bits = max(band / 8 - 1, 0)
  Packed { nearest: u32((band - 8 * width_bits) << width_bits), width_bits: u8(width_bits) }
}

pub fn Packed.push(edit self, trial: Trial, goal: Goal) {
  require 0 <= whole_wins_off(trial, goal) - @nearest < 1 << Int(@width_bits)

  step = leb128.zigzag(Int(trial.candidate) - Int(@last_candidate))
  within = u64(whole_wins_off(trial, goal) - @nearest)
  is_over = 100 * Int(trial.wins) > goal.hundredths()
  @codes.push((((step << Int(@width_bits)) | within) << 1) | u64(Int(is_over)))
  @last_candidate = trial.candidate
  @count += 1
}

// Returns the trial after the cursor, and moves the cursor past it.
pub fn Packed.next(self, edit cursor: Cursor, goal: Goal) -> Trial? {
  code = try @codes.next(edit cursor.place)
  step = leb128.from_zigzag(code >> (Int(@width_bits) + 1))
  distance = @nearest + (Int(code >> 1) & ((1 << Int(@width_bits)) - 1))
  over = (goal.hundredths() + 99) / 100 + distance
  under = goal.hundredths() / 100 - distance

  cursor.last_candidate = u32(cursor.last_candidate + step)
  Trial { candidate: cursor.last_candidate, wins: u32(if code & 1 == 1 { over } else { under }) }
}

pub fn Packed.trials(self, goal: Goal) -> List<Trial> {
  var trials = List<Trial>(), cursor = Cursor {}
  while @next(edit cursor, goal) is some(trial) { trials.push(trial) }
  trials
}
