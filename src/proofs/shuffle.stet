// Why a shuffle never repeats a number.
part of shuffle

spec data Passes { count: Int }

spec fn after_rounds(number: u64, done: Int, width: Width, seed: u64) -> u64 {
  claim if number < 1 << width { result < 1 << width }

  if done <= 0 or done > rounds { return number }
  fold(scatter(after_rounds(number, done - 1, width, seed), mix.nth(seed, u64(done)), width), width)
}

spec fn after_passes(number: u64, passes: Int, width: Width, seed: u64) -> u64 {
  claim if number < 1 << width { result < 1 << width }

  if passes <= 0 { return number }
  after_rounds(after_passes(number, passes - 1, width, seed), rounds, width, seed)
}

// Whether it takes this many passes to get from the position to a number below `count`, and that
// number is `end`.
spec fn lands_on(end: u32, position: u32, passes: Int, count: u32, seed: u64) -> Bool {
  require count > 0

  width = (count - 1).bit_width()
  passes >= 1
    and after_passes(position, passes, width, seed) == end
    and every earlier in 1..passes { after_passes(position, earlier, width, seed) >= count }
}

proof fn has_landed(end: u32, position: u32, passes: Passes, count: u32, seed: u64) {
  require count > 0 and lands_on(end, position, passes.count, count, seed)
  claim any some_passes: Passes { lands_on(end, position, some_passes.count, count, seed) }
}

// Two walks can only meet if one began on the other.
proof fn walks_merge(a: u64, b: u64, m: Int, n: Int, width: Width, seed: u64) {
  require a < 1 << width and b < 1 << width and m <= n
  claim if m >= 0 and after_passes(a, m, width, seed) == after_passes(b, n, width, seed) {
    a == after_passes(b, n - m, width, seed)
  }

  if m > 0 {
    rounds_keep_apart(
      after_passes(a, m - 1, width, seed),
      after_passes(b, n - 1, width, seed),
      rounds,
      width,
      seed,
    )
    walks_merge(a, b, m - 1, n - 1, width, seed)
  }
}

proof fn rounds_keep_apart(a: u64, b: u64, done: Int, width: Width, seed: u64) {
  require a < 1 << width and b < 1 << width and 0 <= done <= rounds
  claim if a != b {
    after_rounds(a, done, width, seed) != after_rounds(b, done, width, seed)
  }

  if done > 0 {
    rounds_keep_apart(a, b, done - 1, width, seed)
    (x, y) = (after_rounds(a, done - 1, width, seed), after_rounds(b, done - 1, width, seed))
    key = mix.nth(seed, u64(done))
    scatter_keeps_apart(x, y, key, width)
    fold_undoes_itself(scatter(x, key, width), width)
  }
}

proof fn fold_undoes_itself(number: u64, width: Width) {
  require number < 1 << width
  claim fold(fold(number, width), width) == number
}

proof fn scatter_keeps_apart(a: u64, b: u64, key: u64, width: Width) {
  require a < 1 << width and b < 1 << width
  claim if a != b { scatter(a, key, width) != scatter(b, key, width) }

  scatter_is_remainder(a, key, width)
  scatter_is_remainder(b, key, width)
  if a != b and scatter(a, key, width) == scatter(b, key, width) {
    size = 1 << width
    times = (a * (key | 1) + (key >> 32)) / size - (b * (key | 1) + (key >> 32)) / size
    odd_factor_cancels(Int(a) - Int(b), key | 1, times, width)
  }
}

proof fn scatter_is_remainder(number: u64, key: u64, width: Width) {
  claim scatter(number, key, width) == (number * (key | 1) + (key >> 32)) % (1 << width)
}

// If a power of two divides the product of a number and an odd one, it divides that number.
proof fn odd_factor_cancels(number: Int, odd: Int, times: Int, width: Int) {
  require width >= 0 and odd % 2 == 1 and -(1 << width) < number < 1 << width
  require number * odd == times * (1 << width)
  claim number == 0

  if width > 0 {
    prove number % 2 == 0  // Otherwise the product would be odd.
    odd_factor_cancels(number / 2, odd, times, width - 1)
  }
}
