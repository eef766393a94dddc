// Sorts trials roughly, into bands by their distance from the goal. Every trial in a band is better
// than all those in later bands, so only the band at the edge of the best fraction has to be put in
// exact order. The rest stay packed, at about two bytes a trial.
import leb128
import ./ranking { Goal, Trial, is_better }
import ./tape { Place, Tape }

// Bands 0 to 15 are one win wide. After that, each eight are twice as wide as the eight before.
pub fn band_of(trial: Trial, goal: Goal) -> Size {
  distance = whole_wins_off(trial, goal)
  width_bits = (distance >> 4).bit_width()
  8 * width_bits + (distance >> width_bits)
}

fn whole_wins_off(trial: Trial, goal: Goal) -> Size { goal.miss(trial) / 100 }

pub proof fn earlier_bands_are_better(a: Trial, b: Trial, goal: Goal) {
  require band_of(a, goal) < band_of(b, goal)
  claim is_better(a, b, goal) and not is_better(b, a, goal)

  prove whole_wins_off(a, goal) < whole_wins_off(b, goal) by bits
}

// Trials of one band, in the order that they were added. Each is one varint, which has its step
// from the candidate before, its distance within the band, and whether it won too many or too few.
pub type Packed {
  format: Format,
  codes: Tape = Tape.new(),
  last_candidate: u32 = 0,
  pub readonly count: Size = 0,
  pub readonly added: ProofOnly<List<Trial>> = proof_only([]),
}
  claim @count == @added.size == @codes.numbers.size and @is_at(Cursor {}, 0)
  claim @last_candidate == candidate_before(@added, @count)
  claim every i, trial in @added {
    @format.means(@codes.numbers[i], trial, candidate_before(@added, i))
  }

data Format {
  goal: Goal,
  nearest: u32,           // The band is the distances from this on,
  width_bits: WidthBits,  // and has two to this power of them.
}

type WidthBits = u8 where it <= 28

// A place between two packed trials, which is the start by default.
pub data Cursor { place: Place = Place {}, last_candidate: u32 = 0 }

// Whether exactly `passed` trials come before the cursor.
pub spec fn Packed.is_at(self, cursor: Cursor, passed: Int) -> Bool {
  @codes.is_at(cursor.place, passed) and cursor.last_candidate == candidate_before(@added, passed)
}

spec fn candidate_before(trials: [Trial], at: Int) -> u32 {
  if 0 < at <= trials.size { trials[at - 1].candidate } else { 0 }
}

spec fn Format.means(self, code: u64, trial: Trial, last_candidate: u32) -> Bool {
  leb128.from_zigzag(code >> (Int(@width_bits) + 1)) == trial.candidate - last_candidate
    and @nearest + (Int(code >> 1) & ((1 << Int(@width_bits)) - 1)) == whole_wins_off(trial, @goal)
    and (code & 1 == 1) == (100 * trial.wins > @goal.hundredths())
}

pub fn Packed.new(band: Size, goal: Goal) -> Packed {
  claim result.added == []

  width_bits = max(band / 8 - 1, 0)
  nearest = u32((band - 8 * width_bits) << width_bits)
  Packed { format: Format { goal, nearest, width_bits: u8(width_bits) } }
}

pub fn Packed.push(edit self, trial: Trial) {
  claim @added == old @added + [trial]
  claim every cursor: Cursor {
    every passed: Int {
      if (old self).is_at(cursor, passed) { @is_at(cursor, passed) }
    }
  }

  @codes.push(@format.encode(trial, @last_candidate))
  @last_candidate = trial.candidate
  @count += 1
  @added = proof_only(@added + [trial])
}

// Returns the trial after the cursor, and moves the cursor past it.
pub fn Packed.next(self, edit cursor: Cursor) -> Trial? {
  claim every passed in 0..@count {
    if @is_at(old cursor, passed) { result == @added[passed] and @is_at(cursor, passed + 1) }
  }

  claim if @is_at(old cursor, @count) { result is none and cursor == old cursor }

  trial = @format.decode(try @codes.next(edit cursor.place), cursor.last_candidate)
  cursor.last_candidate = trial.candidate
  trial
}

// Only tests call this. It's here so that its claim is proved with the rest.
pub fn Packed.trials(self) -> List<Trial> {
  claim result == @added

  var trials = List<Trial>(), cursor = Cursor {}
  while @next(edit cursor) is some(trial) {
    invariant @is_at(cursor, trials.size) and trials == @added[..trials.size]

    trials.push(trial)
  }

  trials
}

inline fn Format.encode(self, trial: Trial, last_candidate: u32) -> u64 {
  require 0 <= whole_wins_off(trial, @goal) - @nearest < 1 << Int(@width_bits)
  claim @means(result, trial, last_candidate)

  step = leb128.zigzag(Int(trial.candidate) - Int(last_candidate))
  within = u64(whole_wins_off(trial, @goal) - @nearest)
  is_over = 100 * Int(trial.wins) > @goal.hundredths()
  (((step << Int(@width_bits)) | within) << 1) | u64(Int(is_over))
}

inline fn Format.decode(self, code: u64, last_candidate: u32) -> Trial {
  claim every trial: Trial {
    if @means(code, trial, last_candidate) { result == trial }
  }

  step = leb128.from_zigzag(code >> (Int(@width_bits) + 1))
  distance = @nearest + (Int(code >> 1) & ((1 << Int(@width_bits)) - 1))
  over = (@goal.hundredths() + 99) / 100 + distance
  under = @goal.hundredths() / 100 - distance
  Trial {
    candidate: u32(last_candidate + step),
    wins: u32(if code & 1 == 1 { over } else { under }),
  }
}
