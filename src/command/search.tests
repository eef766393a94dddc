// A plain search: its ranges, its shortlist and its history.
import server/scenarios
import ../main { expect_report, number, promote, small_search, table_rows }
import ../skirmish { Run, Setting }

with scenarios

test "one worker gives the same report every time" {
  expect_report("small.txt", "{small_search} --workers 1")
}

test "ranges with steps give round numbers" {
  ranges = "--gold 600..990/100 --reinforcements 30..50/10 --timing 20..25/9"
  expect_report("steps.txt", "{ranges} --levels 3 --shortlist 3 --history all --workers 1")
}

test "the shortlist has the wins that its settings get in one unbroken run" {
  ranges = "--gold 600..800 --reinforcements 30..50 --timing 15"
  rows = table_rows(promote("{small_search} {ranges} --workers 3 --seed 7").stdout, "Shortlist")
  expect rows.size == 3 and rows[0][4] == "3"
  for row in rows {
    setting = Setting {
      gold: number(row[1]),
      reinforcements: number(row[2]),
      timing: number(row[3]),
    }

    expect 600 <= setting.gold <= 800 and 30 <= setting.reinforcements <= 50
    expect setting.timing == 15
    expect skirmish.count_wins([Run { setting, from: 0, to: u32(number(row[5])) }], 7)[0]
      == number(row[6])
  }
}

test "the whole history has each promotion once, in order" {
  output = promote("{small_search} --workers 3 --history all").stdout
  promotions = table_rows(output, "Promotions")
  expect promotions.map(row => number(row[0])).is_sorted()
  expect Set.of(promotions.map(row => (row[1], row[5]))).size == promotions.size

  levels = table_rows(output, "Levels")
  for i, step in ["1->2", "2->3"] {
    count = promotions.count(row => row[5] == step)
    expect count > 0 and count == number(levels[i][3]) and count == number(levels[i + 1][2])
  }
}

test "a budget for one trial promotes nothing" {
  output = promote("--budget 16 --first-games 16 --history all").stdout
  expect table_rows(output, "Shortlist").size == 1
  expect output.ends_with("Promotions\nNone.\n")
}

test "a margin under 0.1 gets another decimal, in its own row only" {
  ranges = "--gold 600..700/50 --reinforcements 40..40 --timing 10..10"
  search = "--first-games 250000 --factor 2 --levels 3 --shortlist 3 --budget 2000000 --target 63"
  expect_report("long_trials.txt", "{ranges} {search} --workers 1")
}

test "a short trial that's right on a target of 100 is listed above longer ones that miss" {
  search = "--target 100 --first-games 50 --levels 2 --factor 3 --shortlist 3 --budget 1000"
  expect_report("target_100.txt", "{search} --seed 18446744073709551615 --workers 1")
}
