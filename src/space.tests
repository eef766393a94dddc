fn range(low: Int, high: Int) -> Range { Range { low, high } }

fn widest(seed: u64) -> Space {
  Space.new(range(0, 10_000), range(0, 500), range(1, 60), seed)
}

test "a range is one number or two" {
  expect Range.read("5") == range(5, 5)
  expect Range.read("0..40") == range(0, 40)
  expect Range.read(each("", "..", "1..", "..2", "3..2", "1..2..3", "1.5", "a..b", "1-2")) is none
}

test "a step is a whole number from 1, and follows two numbers" {
  expect Range.read("0..40/5") == Range { low: 0, high: 40, step: 5 }
  expect Range.read("0..40/1") == range(0, 40)
  expect Range.read("5..5/2") == Range { low: 5, high: 5, step: 2 }
  expect Range.read(
    each("5/2", "5/1", "5/2..9", "0..9/0", "0..9/-1", "0..9/", "0..9/1.5", "0..9/2/2", "0../2")
  ) is none
}

test "a range reads back as it was written" (original: Range) {
  expect Range.read("{original}") == original
}

type Width = Int where 1 <= it <= 12

test "every setting comes up exactly once" (a: Width, b: Width, c: Width, seed: u64) {
  space = Space.new(range(101, 100 + a), range(0, b - 1), range(61 - c, 60), seed)

  settings = List.filled_by(a * b * c, i => space.setting(u32(i)))
  expect space.setting_count() == settings.size
  expect Set.of(settings).size == settings.size
}

type Step = Int where 1 <= it <= 14

// The values of a range, by walking it.
fn values(range: Range) -> List<Int> {
  var all: List<Int> = [range.low]
  while all[all.size - 1] + range.step <= range.high { all.push(all[all.size - 1] + range.step) }
  all
}

test "settings on steps are drawn as from plain ranges with as many values" (
  widths: [Width; 3],
  steps: [Step; 3],
  seed: u64,
) {
  space = Space.new(
    Range { low: 101, high: 100 + widths[0], step: steps[0] },
    Range { low: 0, high: widths[1] - 1, step: steps[1] },
    Range { low: 61 - widths[2], high: 60, step: steps[2] },
    seed,
  )

  (golds, armies, turns) = (values(space.gold), values(space.reinforcements), values(space.timing))
  plain = Space.new(range(1, golds.size), range(1, armies.size), range(1, turns.size), seed)

  expect space.setting_count() == golds.size * armies.size * turns.size
  for candidate in 0..space.setting_count() {
    nth = plain.setting(candidate)
    expect space.setting(candidate) == Setting {
      gold: golds[nth.gold - 1],
      reinforcements: armies[nth.reinforcements - 1],
      timing: turns[nth.timing - 1],
    }
  }
}

test "the largest step leaves just the low end" {
  space =
    Space.new(Range { low: 7, high: 10_000, step: Int.max_value() }, range(0, 500), range(1, 60), 1)
  expect space.setting_count() == 501 * 60 and space.setting(0).gold == 7
}

test "the widest ranges don't repeat a setting either" {
  space = widest(1)
  last = space.setting_count() - 1
  expect Set.of(List.filled_by(20_000, i => space.setting(last - u32(i)))).size == 20_000
}

test "the first candidates are spread over all three ranges" {
  space = widest(u64(each(0..8)))
  var octants = [0; 8]
  for candidate in 0..800 {
    Setting { gold, reinforcements, timing } = space.setting(u32(candidate))
    octants[Int(gold > 5000) + 2 * Int(reinforcements > 250) + 4 * Int(timing > 30)] += 1
  }

  expect octants.all(count => 65 <= count <= 135)
}

test "another seed gives another order" { expect widest(1).setting(0) != widest(2).setting(0) }

fn all_settings(space: Space) -> List<Setting> {
  List.filled_by(space.setting_count(), i => space.setting(u32(i)))
}

test "a setting that leads is taken out of the draw, and the rest keep their order" (
  widths: [Width; 3],
  steps: [Step; 3],
  seed: u64,
  pick: u16,
) {
  space = Space.new(
    Range { low: 101, high: 100 + widths[0], step: steps[0] },
    Range { low: 0, high: widths[1] - 1, step: steps[1] },
    Range { low: 61 - widths[2], high: 60, step: steps[2] },
    seed,
  )

  drawn = all_settings(space)
  for first in [drawn[0], drawn[pick % drawn.size], drawn[drawn.size - 1]] {
    expect all_settings(space.led_by(first)) == [first] + drawn.filter(other => other != first)
  }
}

test "any setting can lead the widest ranges" (first: Setting, seed: u64) {
  expect widest(seed).led_by(first).setting(0) == first
}
