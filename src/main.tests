// These tests run the real main on a simulated machine.
import server/scenarios { CommandResult, run_command }
import ./skirmish { Setting }

const small_search = "--budget 2000 --first-games 16 --levels 3 --shortlist 3"
const plain_ranges = "--gold 500..1000 --reinforcements 20..50 --timing 10..30"
const round_ranges = "--gold 500..1000/50 --reinforcements 20..50/5 --timing 10..30/5"
const bad_points = "has to be from 0.1 to 50, with one decimal at most"
const bad_setting = "has to be three whole numbers within 0..10000, 0..500 and 1..60, with commas and no spaces, as in 800,40,20"
const bad_range = "has to be a whole number, or LOW..HIGH with the lower number first, or LOW..HIGH/STEP with a whole STEP from 1"

const reports: [(Str, Str)] = embed "golden/"

with scenarios

fn promote(arguments: Str) -> CommandResult {
  var ended = CommandResult {}
  scenarios.run(main, autostart: false, () => { ended = run_command(arguments) })
  ended
}

// Expects the command to print just what this file in golden/ has.
fn expect_report(file: Str, arguments: Str, exit_code: Int = 0) {
  (_, stdout) = reports.first_where(((name, _)) => name == file) else panic("no such report")
  expect promote(arguments) == CommandResult { exit_code, stdout }
}

fn number(cell: Str) -> Int { cell.replace(",", "").to_int() else panic("not a number") }

// The cells of each row in the table whose heading starts with these words.
fn table_rows(output: Str, heading: Str) -> List<List<Text>> {
  section = output.split_text("\n\n").first_where(each => each.starts_with(heading))
    else panic("no such table")
  section.lines()[2..].map(line => line.words().map(word => "{word}"))
}

test "one worker gives the same report every time" {
  expect_report("small.txt", "{small_search} --workers 1")
}

test "ranges with steps give round numbers" {
  ranges = "--gold 600..990/100 --reinforcements 30..50/10 --timing 20..25/9"
  expect_report("steps.txt", "{ranges} --levels 3 --shortlist 3 --history all --workers 1")
}

test "the shortlist has the wins that its settings get in one unbroken run" {
  ranges = "--gold 600..800 --reinforcements 30..50 --timing 15"
  rows = table_rows(promote("{small_search} {ranges} --workers 3 --seed 7").stdout, "Shortlist")
  expect rows.size == 3 and rows[0][4] == "3"
  for row in rows {
    setting = Setting {
      gold: number(row[1]),
      reinforcements: number(row[2]),
      timing: number(row[3]),
    }

    expect 600 <= setting.gold <= 800 and 30 <= setting.reinforcements <= 50
    expect setting.timing == 15
    expect skirmish.count_wins([Run { setting, from: 0, to: u32(number(row[5])) }], 7)[0]
      == number(row[6])
  }
}

test "the whole history has each promotion once, in order" {
  output = promote("{small_search} --workers 3 --history all").stdout
  promotions = table_rows(output, "Promotions")
  expect promotions.map(row => number(row[0])).is_sorted()
  expect Set.of(promotions.map(row => (row[1], row[5]))).size == promotions.size

  levels = table_rows(output, "Levels")
  for i, step in ["1->2", "2->3"] {
    count = promotions.count(row => row[5] == step)
    expect count > 0 and count == number(levels[i][3]) and count == number(levels[i + 1][2])
  }
}

test "a budget for one trial promotes nothing" {
  output = promote("--budget 16 --first-games 16 --history all").stdout
  expect table_rows(output, "Shortlist").size == 1
  expect output.ends_with("Promotions\nNone.\n")
}

test "it says when the ranges can't reach the target" {
  expect promote("{small_search} --gold 0..99 --reinforcements 0").stdout.contains("too hard")
  expect promote("{small_search} --gold 9000 --reinforcements 400..500 --timing 1..9").stdout
    .contains("too easy")
}

test "it says when there are too few settings to use the budget" {
  output = promote("{small_search} --gold 700 --reinforcements 40 --timing 15").stdout
  expect output.starts_with("Tried 1 of 1 settings, and played 16 of 2,000 games.")
  expect output.contains("raise --first-games")
}

test "it says so if just over half of an odd budget is left, but not at exactly half" {
  search = "--gold 798 --reinforcements 39 --timing 22 --workers 1"
  expect_report("half_left.txt", "{search} --budget 2048")
  expect_report("over_half_left.txt", "{search} --budget 2049")
}

test "it doesn't suggest a larger budget once every setting has been tried" {
  output = promote("{small_search} --gold 0..9 --reinforcements 0 --timing 1").stdout
  expect output.starts_with("Tried 10 of 10 settings, and played 256 of 2,000 games.")
  expect output.contains("too hard. Try other ranges.\n")
}

test "with --within, the shortlist is confirmed on fresh games" {
  expect_report("confirmed.txt", "{round_ranges} --within 1 --workers 1")
}

test "it says when no other setting was near enough to check" {
  expect_report(
    "none_left.txt",
    "{round_ranges} --within 2 --budget 1000000 --levels 3 --workers 1",
  )
}

test "it says when a check didn't fit in the budget" {
  search = "--gold 500..1000 --reinforcements 20..50 --timing 10..30 --first-games 64 --levels 2"
  expect_report(
    "out_of_budget.txt",
    "{search} --within 2.5 --budget 200001 --shortlist 4 --workers 1",
  )
}

test "lucky settings aren't confirmed, and then the status is 3" {
  search = "--gold 0..500/50 --reinforcements 0..30/5 --first-games 16 --levels 1"
  expect_report(
    "none_confirmed.txt",
    "{search} --shortlist 3 --within 2 --workers {each(1, 3)}",
    exit_code: 3,
  )
}

test "1 confirmed of 20 gets the warning, and 2 of 39 don't" {
  search = "--reinforcements 0 --timing 20 --first-games 256 --levels 2 --target 62 --workers 1"
  checks = "--within 5 --shortlist 2"
  expect_report(
    "lucky_one_of_20.txt",
    "{search} {checks} --gold 2020..2400/20 --current 2400,0,20 --seed 3",
  )
  expect_report("two_of_39.txt", "{search} {checks} --gold 2000..2400/10 --seed 33")
}

test "the current setting is #1, and isn't drawn again" {
  ranges = "--gold 700..800/50 --reinforcements 30..40/10 --timing 20"
  search = "{ranges} --first-games 16 --levels 1 --shortlist 9 --workers {each(1, 3)}"
  output = promote("{search} --current 750,40,20").stdout
  expect output.starts_with("Tried 6 of 6 settings, and played 96 of")

  rows = table_rows(output, "Shortlist")
  expect rows.any(row => row[..4] == ["#1", "750", "40", "20"])
  expect Set.of(rows.map(row => row[1..4].join(","))).size == 6
}

test "the current setting is shown though it isn't on the shortlist" {
  search = "{plain_ranges} --budget 1000000 --levels 3 --shortlist 2"
  expect_report("current_unlisted.txt", "{search} --current 800,40,20 --workers 1")
}

test "the current setting can be promoted and shortlisted" {
  search = "{plain_ranges} --budget 500000 --levels 3 --shortlist 3 --seed 3"
  expect_report("current_listed.txt", "{search} --current 798,39,22 --workers 1")
}

test "a budget for one trial goes to the current setting" {
  expect_report("current_alone.txt", "--current 0,0,1 --budget 1024 --workers {each(1, 3, 8)}")
}

test "the whole history has the current setting's promotions" {
  search =
    "--budget 1500 --first-games 100 --factor 2 --levels 3 --shortlist 2 --history all --seed 7"
  expect_report("current_history.txt", "{search} --current 700,30,15 --workers 1")
}

test "a current setting that was checked still shows the search's result" {
  search = "{round_ranges} --within 2 --budget 300000 --levels 3 --shortlist 2"
  expect_report("current_confirmed.txt", "{search} --current 600,40,10 --workers 1")
}

test "with the current setting and none confirmed, the status is 3" {
  search = "--gold 0..200 --reinforcements 0..10 --within 5 --budget 50000 --shortlist 1"
  expect_report("current_unconfirmed.txt", "{search} --current 200,10,60 --workers 1", exit_code: 3)
}

test "with several workers, the current setting is shown at its last level" {
  setting = Setting { gold: each(0, 700, 798), reinforcements: 39, timing: 22 }
  output = promote("{small_search} --current {setting} --history all --workers 3").stdout
  level = 1 + table_rows(output, "Promotions").count(row => row[1] == "#1")
  games = [16, 64, 256][level - 1]
  wins = skirmish.count_wins([Run { setting, from: 0, to: u32(games) }], 1)[0]
  expect table_rows(output, "Current setting").map(row => row[..7].join(","))
    == ["#1,{setting},{level},{games},{wins}"]
}

// #1 at level 2 is at 2.91 + 0.49, and #13 at level 1 is at 2.42 + 0.98.
test "the current setting wins a tie with one at another level" {
  search = "{round_ranges} --first-games 10000 --levels 2 --seed 34453 --shortlist 1 --workers 1"
  expect_report("tie_listed.txt", "{search} --current 900,30,20 --budget 200000")
  expect_report("tie_checked.txt", "{search} --current 900,30,20 --budget 212294 --within 5")
}

// #1 at level 1 is at 16.92 + 1.96, and #12 at level 2 is at 17.9 + 0.98.
test "a tie goes to the lower number, though it's at the lower level" {
  search = "{round_ranges} --first-games 2500 --levels 2 --budget 75000 --seed 439"
  expect_report("tie_without_current.txt", "{search} --shortlist 6 --workers 1")
}

test "the help explains --current" {
  help = promote("--help").stdout
  expect help.contains("--current GOLD,REINFORCEMENTS,TIMING") and help.contains("candidate #1")
}

test "the help explains steps and --within" {
  help = promote("--help")
  expect help.exit_code == 0 and help.stderr == ""
  expect help.stdout.contains("LOW..HIGH/STEP") and help.stdout.contains("--within POINTS")
}

table Mistake    | arguments: Str                       | message: Str {
  backward_range | "--gold 5..1"                        | "--gold {bad_range}"
  no_step        | "--gold 500..1000/0"                 | "--gold {bad_range}"
  lone_step      | "--timing 20/5"                      | "--timing {bad_range}"
  too_much_gold  | "--gold 0..10001"                    | "--gold: has to be within 0..10000"
  negative_army  | "--reinforcements -1..3"             | "--reinforcements: has to be within 0..500"
  turn_zero      | "--timing 0..9"                      | "--timing: has to be within 1..60"
  over_certain   | "--target 101"                       | "--target: has to be from 0 to 100"
  no_halving     | "--factor 1"                         | "--factor: has to be at least 2"
  no_workers     | "--workers 0"                        | "--workers: has to be from 1 to 256"
  no_levels      | "--levels 0"                         | "--levels: has to be at least 1"
  tiny_budget    | "--budget 1023"                      | "--budget is less than --first-games, so no trial could be run"
  long_trial     | "--factor 9223372036854775807"       | "a trial can't be over 4,294,967,295 games, so lower --first-games, --factor or --levels"
  no_points      | "--within 0"                         | "--within {bad_points}"
  two_decimals   | "--within 0.25"                      | "--within {bad_points}"
  one_check      | "--within 1 --budget 307327"         | "--budget is less than two checks, or 307328 games, so raise it or --within"
  one_trial      | "--within 50 --budget 2047"          | "with --within, --budget has to be at least twice --first-games"
  long_check     | "--first-games 4294813632 --levels 1 --budget 9000000000 --within 1" | "a trial and its check can't be over 4,294,967,295 games, so lower --first-games, --factor or --levels, or raise --within"
  two_numbers    | "--current 800,40"                   | "--current {bad_setting}"
  half_turn      | "--current 800,40,2.5"               | "--current {bad_setting}"
  spaces         | "--current 800, 40, 20"              | "--current {bad_setting}"
  no_commas      | "--current=800 40 20"                | "--current {bad_setting}"
  stray_word     | "--current 800,40,20 fast"           | "it doesn't take any operands"
  outside_gold   | "--current 1501,40,20"               | "--current has to be inside the range of --gold, and on its steps"
  outside_army   | "--current 800,19,20 {round_ranges}" | "--current has to be inside the range of --reinforcements, and on its steps"
  between_steps  | "--current 800,40,21 {round_ranges}" | "--current has to be inside the range of --timing, and on its steps"
}

test "a bad command line is refused with its reason" {
  for mistake in Mistake.all {
    expect promote(mistake.arguments)
      == CommandResult { exit_code: 2, stderr: "promote: {mistake.message} (see --help)\n" }
  }
}
