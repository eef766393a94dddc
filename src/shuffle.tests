test "an odd number times its reciprocal is 1" (bits: u64) {
  expect (bits | 1) *% reciprocal(bits | 1) == 1
}

test "every number of a short shuffle is found at its position" (seed: u64) {
  for count in u32(1)..=17 {
    for position in 0..count {
      expect position_of(nth(position, count, seed), count, seed) == position
    }
  }
}

// A count just over a power of two has the longest walks.
test "a number is found in a shuffle of any width" (bits: u32, seed: u64) {
  for width in 0..32 {
    lowest = u32(1) << width
    for count in [lowest, lowest + 1, lowest + (lowest - 1)] {
      expect position_of(nth(bits % count, count, seed), count, seed) == bits % count
    }
  }
}
