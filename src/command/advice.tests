// The advice that's given when a search without --within falls short.
import server/scenarios
import ../main { expect_report, promote, small_search }

with scenarios

test "it says when the ranges can't reach the target" {
  expect promote("{small_search} --gold 0..99 --reinforcements 0").stdout.contains("too hard")
  expect promote("{small_search} --gold 9000 --reinforcements 400..500 --timing 1..9").stdout
    .contains("too easy")
}

test "it says when there are too few settings to use the budget" {
  output = promote("{small_search} --gold 700 --reinforcements 40 --timing 15").stdout
  expect output.starts_with("Tried 1 of 1 settings, and played 16 of 2,000 games.")
  expect output.contains("raise --first-games")
}

test "it says so if just over half of an odd budget is left, but not at exactly half" {
  search = "--gold 798 --reinforcements 39 --timing 22 --workers 1"
  expect_report("half_left.txt", "{search} --budget 2048")
  expect_report("over_half_left.txt", "{search} --budget 2049")
}

test "it doesn't suggest a larger budget once every setting has been tried" {
  output = promote("{small_search} --gold 0..9 --reinforcements 0 --timing 1").stdout
  expect output.starts_with("Tried 10 of 10 settings, and played 256 of 2,000 games.")
  expect output.contains("too hard. Try other ranges.\n")
}

test "it can say both that the mission is too easy, and that the settings ran out" {
  ranges = "--gold 9000..10000/500 --reinforcements 400..500/100 --timing 1..1"
  search = "--levels 2 --shortlist 2 --budget 100000 --history all --workers 1"
  expect_report("too_easy.txt", "{ranges} {search}")
}
