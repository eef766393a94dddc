// SplitMix64, a generator whose numbers can be read in any order.

const golden_ratio: u64 = 0x9e37_79b9_7f4a_7c15

// Returns the number at this position in a seed's sequence.
pub inline fn nth(seed: u64, position: u64) -> u64 {
  scramble(seed +% (position +% 1) *% golden_ratio)
}

// Returns the n numbers from position `first` on. Call it from ordinary code. In a simd function
// it would be inlined, and a number's low bits may then be worked out a second time.
pub simd fn several<n>(seed: u64, first: u64) -> [u64; n] {
  state = seed +% first *% golden_ratio
  var numbers = [u64(0); n]
  for k in 0..n { numbers[k] = scramble(state +% steps[k]) }
  numbers
}

const steps: [u64; 96] = all_steps()

fn all_steps() -> [u64; 96] {
  var all = [u64(0); 96]
  for k in 0..96 { all[k] = u64(k + 1) *% golden_ratio }
  all
}

// Makes every bit of the result depend on every bit of `bits`.
pub inline fn scramble(bits: u64) -> u64 {
  first = (bits ^ (bits >> 30)) *% 0xbf58_476d_1ce4_e5b9
  second = (first ^ (first >> 27)) *% 0x94d0_49bb_1331_11eb
  second ^ (second >> 31)
}

// These are the first numbers that the reference implementation gives.
test nth {
  0, 0         => 0xe220_a839_7b1d_cdaf
  0, 1         => 0x6e78_9e6a_a1b9_65f4
  1_234_567, 0 => 6_457_827_717_110_365_317
}

test "several numbers at once are the same as one at a time" (seed: u64, first: u64) {
  for k, number in several<96>(seed, first) { expect number == nth(seed, first +% u64(k)) }
}
