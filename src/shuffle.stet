// A shuffle of `0..count` that's never stored, and can be read at any position.
part proofs/shuffle

import ./mix

const rounds = 4

// Returns the number at this position.
//
// Each step of a round can be undone, so the rounds shuffle all numbers of `width` bits. Repeating
// them until the number is below `count` shuffles just those, in under two passes on average.
pub fn nth(position: u32, count: u32, seed: u64) -> u32 {
  require position < count
  claim result < count
  claim any passes: Passes { lands_on(result, position, passes.count, count, seed) }

  width = (count - 1).bit_width()
  var number = u64(position)
  spec var passes = 0
  loop {
    invariant passes >= 0 and number == after_passes(position, passes, width, seed)

    // The walk has met no other position, so it can't be part of another's walk.
    invariant every earlier in 1..passes + 1 {
      after_passes(position, earlier, width, seed) >= count
    }

    number = pass(number, width, seed)
    spec passes += 1
    if number < count {
      proof has_landed(u32(number), position, Passes { count: passes }, count, seed)
      return u32(number)
    }
  }
}

// Returns the position that has this number, by walking `nth`'s passes backward.
pub fn position_of(number: u32, count: u32, seed: u64) -> u32 {
  require number < count
  claim result < count and nth(result, count, seed) == number

  width = (count - 1).bit_width()
  var position = undo_pass(number, width, seed)
  while position >= count { position = undo_pass(position, width, seed) }
  if nth(u32(position), count, seed) != number { panic("a shuffle wasn't undone") }
  u32(position)
}

// No number comes up twice.
pub proof fn never_repeats(a: u32, b: u32, count: u32, seed: u64) {
  require a < count and b < count and a != b
  claim nth(a, count, seed) != nth(b, count, seed)

  prove every m: Passes {
    every n: Passes {
      if lands_on(nth(a, count, seed), a, m.count, count, seed) {
        not lands_on(nth(a, count, seed), b, n.count, count, seed)
      }
    }
  } by {
    if m.count <= n.count {
      walks_merge(a, b, m.count, n.count, (count - 1).bit_width(), seed)
    } else {
      walks_merge(b, a, n.count, m.count, (count - 1).bit_width(), seed)
    }
  }
}

type Width = Int where 0 <= it <= 32

inline fn pass(number: u64, width: Width, seed: u64) -> u64 {
  claim result == after_rounds(number, rounds, width, seed)

  var mixed = number
  for done in 0..rounds {
    mixed = fold(scatter(mixed, mix.nth(seed, u64(done + 1)), width), width)
  }

  mixed
}

inline fn scatter(number: u64, key: u64, width: Width) -> u64 {
  claim result < 1 << width

  (number *% (key | 1) +% (key >> 32)) & ((u64(1) << width) - 1)
}

inline fn fold(number: u64, width: Width) -> u64 {
  claim if number < 1 << width { result < 1 << width }

  number ^ (number >> (width / 2 + 1))
}

// A fold undoes itself.
fn undo_pass(number: u64, width: Width, seed: u64) -> u64 {
  var mixed = number
  for done in reverse 0..rounds {
    mixed = undo_scatter(fold(mixed, width), mix.nth(seed, u64(done + 1)), width)
  }

  mixed
}

fn undo_scatter(number: u64, key: u64, width: Width) -> u64 {
  ((number -% (key >> 32)) *% reciprocal(key | 1)) & ((u64(1) << width) - 1)
}

// Returns what an odd number has to be multiplied by to wrap around to 1. The number itself has the
// low 3 bits right, and each step of Newton's method doubles that.
fn reciprocal(odd: u64) -> u64 {
  var guess = odd
  for _ in 0..5 { guess = guess *% (2 -% odd *% guess) }
  guess
}
