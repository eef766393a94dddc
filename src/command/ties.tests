// Exact ties of distance plus margin, between settings at different levels.
import server/scenarios
import ../main { expect_report, round_ranges }

with scenarios

// #1 at level 2 is at 2.91 + 0.49, and #13 at level 1 is at 2.42 + 0.98.
test "the current setting wins a tie with one at another level" {
  search = "{round_ranges} --first-games 10000 --levels 2 --seed 34453 --shortlist 1 --workers 1"
  expect_report("tie_listed.txt", "{search} --current 900,30,20 --budget 200000")
  expect_report("tie_checked.txt", "{search} --current 900,30,20 --budget 212294 --within 5")
}

// #1 at level 1 is at 16.92 + 1.96, and #12 at level 2 is at 17.9 + 0.98.
test "a tie goes to the lower number, though it's at the lower level" {
  search = "{round_ranges} --first-games 2500 --levels 2 --budget 75000 --seed 439"
  expect_report("tie_without_current.txt", "{search} --shortlist 6 --workers 1")
}
