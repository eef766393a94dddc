fn range(low: Int, high: Int) -> Range { Range { low, high } }

fn widest(seed: u64) -> Space {
  Space { gold: range(0, 10_000), reinforcements: range(0, 500), timing: range(1, 60), seed }
}

test "a range is one number or two" {
  expect Range.read("5") == range(5, 5)
  expect Range.read("0..40") == range(0, 40)
  expect Range.read(each("", "..", "1..", "..2", "3..2", "1..2..3", "1.5", "a..b", "1-2")) is none
}

test "a range reads back as it was written" (original: Range) {
  expect Range.read("{original}") == original
}

type Width = Int where 1 <= it <= 12

test "every setting comes up exactly once" (a: Width, b: Width, c: Width, seed: u64) {
  space = Space {
    gold: range(101, 100 + a),
    reinforcements: range(0, b - 1),
    timing: range(61 - c, 60),
    seed,
  }

  settings = List.filled_by(a * b * c, i => space.setting(u32(i)))
  expect space.setting_count() == settings.size
  expect Set.of(settings).size == settings.size
}

test "the widest ranges don't repeat a setting either" {
  space = widest(1)
  last = space.setting_count() - 1
  expect Set.of(List.filled_by(20_000, i => space.setting(last - u32(i)))).size == 20_000
}

test "the first candidates are spread over all three ranges" {
  space = widest(u64(each(0..8)))
  var octants = [0; 8]
  for candidate in 0..800 {
    Setting { gold, reinforcements, timing } = space.setting(u32(candidate))
    octants[Int(gold > 5000) + 2 * Int(reinforcements > 250) + 4 * Int(timing > 30)] += 1
  }

  expect octants.all(count => 65 <= count <= 135)
}

test "another seed gives another order" { expect widest(1).setting(0) != widest(2).setting(0) }
