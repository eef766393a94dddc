// Chris Doty-Humphrey's SFC16 generator, for each of n vector lanes. It needs only 16-bit additions
// and shifts.

const max_rolls = 66

// The generator's counter for each roll, as a whole vector. Loading it takes no arithmetic.
const counters: [[u16; 32]; max_rolls] = all_counters()

fn all_counters() -> [[u16; 32]; max_rolls] {
  var all = [[u16(0); 32]; max_rolls]
  for number in 0..max_rolls { all[number] = [u16(number); 32] }
  all
}

pub type Dice<n> { a: [u16; n], b: [u16; n], c: [u16; n] }

pub inline fn Dice.new<n>(seeds: [u64; n]) -> Dice<n> {
  var a = [u16(0); n], b = [u16(0); n], c = [u16(0); n]
  for k in 0..n {
    a[k] = u16.wrap(seeds[k])
    b[k] = u16.wrap(seeds[k] >> 16)
    c[k] = u16.wrap(seeds[k] >> 32)
  }

  Dice { a, b, c }
}

// The caller numbers its rolls, from 0 up.
pub inline fn Dice.roll<n>(edit self, number: Int) -> [u16; n] {
  counter = counters[number]
  var rolls = [u16(0); n]
  for k in 0..n {
    rolls[k] = @a[k] +% (@b[k] +% counter[k % 32])
    @a[k] = @b[k] ^ (@b[k] >> 5)
    @b[k] = @c[k] *% 9
    @c[k] = @c[k].rotate_left(6) +% rolls[k]
  }

  rolls
}
