// The setting that --current gives.
import server/scenarios
import ../main { expect_report, plain_ranges, promote, round_ranges, small_search, table_rows }
import ../skirmish { Run, Setting }

with scenarios

test "the current setting is #1, and isn't drawn again" {
  ranges = "--gold 700..800/50 --reinforcements 30..40/10 --timing 20"
  search = "{ranges} --first-games 16 --levels 1 --shortlist 9 --workers {each(1, 3)}"
  output = promote("{search} --current 750,40,20").stdout
  expect output.starts_with("Tried 6 of 6 settings, and played 96 of")

  rows = table_rows(output, "Shortlist")
  expect rows.any(row => row[..4] == ["#1", "750", "40", "20"])
  expect Set.of(rows.map(row => row[1..4].join(","))).size == 6
}

test "the current setting is shown though it isn't on the shortlist" {
  search = "{plain_ranges} --budget 1000000 --levels 3 --shortlist 2"
  expect_report("current_unlisted.txt", "{search} --current 800,40,20 --workers 1")
}

test "the current setting can be promoted and shortlisted" {
  search = "{plain_ranges} --budget 500000 --levels 3 --shortlist 3 --seed 3"
  expect_report("current_listed.txt", "{search} --current 798,39,22 --workers 1")
}

test "a budget for one trial goes to the current setting" {
  expect_report("current_alone.txt", "--current 0,0,1 --budget 1024 --workers {each(1, 3, 8)}")
}

test "the whole history has the current setting's promotions" {
  search =
    "--budget 1500 --first-games 100 --factor 2 --levels 3 --shortlist 2 --history all --seed 7"
  expect_report("current_history.txt", "{search} --current 700,30,15 --workers 1")
}

test "a current setting that was checked still shows the search's result" {
  search = "{round_ranges} --within 2 --budget 300000 --levels 3 --shortlist 2"
  expect_report("current_confirmed.txt", "{search} --current 600,40,10 --workers 1")
}

test "with the current setting and none confirmed, the status is 3" {
  search = "--gold 0..200 --reinforcements 0..10 --within 5 --budget 50000 --shortlist 1"
  expect_report("current_unconfirmed.txt", "{search} --current 200,10,60 --workers 1", exit_code: 3)
}

test "with several workers, the current setting is shown at its last level" {
  setting = Setting { gold: each(0, 700, 798), reinforcements: 39, timing: 22 }
  output = promote("{small_search} --current {setting} --history all --workers 3").stdout
  level = 1 + table_rows(output, "Promotions").count(row => row[1] == "#1")
  games = [16, 64, 256][level - 1]
  wins = skirmish.count_wins([Run { setting, from: 0, to: u32(games) }], 1)[0]
  expect table_rows(output, "Current setting").map(row => row[..7].join(","))
    == ["#1,{setting},{level},{games},{wins}"]
}

test "the current setting is shown after one game, in a search of eleven levels" {
  ranges = "--gold 9990..10000 --reinforcements 0..60 --timing 1..60 --current 10000,0,60"
  search = "--first-games 1 --factor 2 --levels 11 --shortlist 1 --budget 12000 --target 57"
  expect_report("current_one_game.txt", "{ranges} {search} --workers 1")
}
