// The checks that --within asks for, and the warning of luck.
import server/scenarios
import ../main { expect_report, round_ranges }

with scenarios

test "with --within, the shortlist is confirmed on fresh games" {
  expect_report("confirmed.txt", "{round_ranges} --within 1 --workers 1")
}

test "it says when no other setting was near enough to check" {
  expect_report(
    "none_left.txt",
    "{round_ranges} --within 2 --budget 1000000 --levels 3 --workers 1",
  )
}

test "it says when a check didn't fit in the budget" {
  search = "--gold 500..1000 --reinforcements 20..50 --timing 10..30 --first-games 64 --levels 2"
  expect_report(
    "out_of_budget.txt",
    "{search} --within 2.5 --budget 200001 --shortlist 4 --workers 1",
  )
}

test "lucky settings aren't confirmed, and then the status is 3" {
  search = "--gold 0..500/50 --reinforcements 0..30/5 --first-games 16 --levels 1"
  expect_report(
    "none_confirmed.txt",
    "{search} --shortlist 3 --within 2 --workers {each(1, 3)}",
    exit_code: 3,
  )
}

test "1 confirmed of 20 gets the warning, and 2 of 39 don't" {
  search = "--reinforcements 0 --timing 20 --first-games 256 --levels 2 --target 62 --workers 1"
  checks = "--within 5 --shortlist 2"
  expect_report(
    "lucky_one_of_20.txt",
    "{search} {checks} --gold 2020..2400/20 --current 2400,0,20 --seed 3",
  )
  expect_report("two_of_39.txt", "{search} {checks} --gold 2000..2400/10 --seed 33")
}

test "the warning is given when the budget ran out too" {
  ranges = "--gold 2000..2400/10 --reinforcements 0..0 --timing 20..20"
  search = "--first-games 256 --levels 2 --target 62 --budget 200000 --seed 1 --workers 1"
  expect_report("lucky_out_of_budget.txt", "{ranges} {search} --within 5 --shortlist 3")
}

test "if nothing is near enough to check, the search's shortlist is shown without advice" {
  search = "--gold 0..0 --reinforcements 0..0 --timing 10..50/10 --history all --workers 1"
  expect_report("none_checked.txt", "{search} --within 1 --shortlist 2", exit_code: 3)
}
