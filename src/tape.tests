import random

test "numbers come back in order across pages, even while more are added" (seed: u64) {
  var rng = random.new(seed), tape = Tape.new(), follower = Place {}
  numbers = List.filled_by(300, _ => u64.max_value() >> rng.below(64))
  for number in numbers {
    tape.push(number)
    expect tape.next(edit follower) == number
    expect tape.next(edit follower) is none
  }

  var place = Place {}
  for number in numbers { expect tape.next(edit place) == number }
  expect tape.next(edit place) is none
}
