// The help, and the command lines that are refused.
import server/scenarios { CommandResult }
import ../main { promote, round_ranges }

with scenarios

test "the help explains --current" {
  help = promote("--help").stdout
  expect help.contains("--current GOLD,REINFORCEMENTS,TIMING") and help.contains("candidate #1")
}

test "the help explains steps and --within" {
  help = promote("--help")
  expect help.exit_code == 0 and help.stderr == ""
  expect help.stdout.contains("LOW..HIGH/STEP") and help.stdout.contains("--within POINTS")
}

const bad_points = "has to be from 0.1 to 50, with one decimal at most"
const bad_setting = "has to be three whole numbers within 0..10000, 0..500 and 1..60, with commas and no spaces, as in 800,40,20"
const bad_range = "has to be a whole number, or LOW..HIGH with the lower number first, or LOW..HIGH/STEP with a whole STEP from 1"

table Mistake    | arguments: Str                            | message: Str {
  backward_range | "--gold 5..1"                             | "--gold {bad_range}"
  no_step        | "--gold 500..1000/0"                      | "--gold {bad_range}"
  lone_step      | "--timing 20/5"                           | "--timing {bad_range}"
  too_much_gold  | "--gold 0..10001"                         | "--gold: has to be within 0..10000"
  negative_army  | "--reinforcements -1..3"                  | "--reinforcements: has to be within 0..500"
  turn_zero      | "--timing 0..9"                           | "--timing: has to be within 1..60"
  over_certain   | "--target 101"                            | "--target: has to be from 0 to 100"
  no_halving     | "--factor 1"                              | "--factor: has to be at least 2"
  no_workers     | "--workers 0"                             | "--workers: has to be from 1 to 256"
  no_levels      | "--levels 0"                              | "--levels: has to be at least 1"
  tiny_budget    | "--budget 1023"                           | "--budget is less than --first-games, so no trial could be run"
  long_trial     | "--factor 9223372036854775807"            | "a trial can't be over 4,294,967,295 games, so lower --first-games, --factor or --levels"
  no_points      | "--within 0"                              | "--within {bad_points}"
  two_decimals   | "--within 0.25"                           | "--within {bad_points}"
  one_check      | "--within 1 --budget 307327"              | "--budget is less than two checks, or 307328 games, so raise it or --within"
  one_trial      | "--within 50 --budget 2047"               | "with --within, --budget has to be at least twice --first-games"
  long_check     | "--first-games 4294813632 --levels 1 --budget 9000000000 --within 1" | "a trial and its check can't be over 4,294,967,295 games, so lower --first-games, --factor or --levels, or raise --within"
  two_numbers    | "--current 800,40"                        | "--current {bad_setting}"
  half_turn      | "--current 800,40,2.5"                    | "--current {bad_setting}"
  spaces         | "--current 800, 40, 20"                   | "--current {bad_setting}"
  no_commas      | "--current=800 40 20"                     | "--current {bad_setting}"
  stray_word     | "--current 800,40,20 fast"                | "it doesn't take any operands"
  outside_gold   | "--current 1501,40,20"                    | "--current has to be inside the range of --gold, and on its steps"
  outside_army   | "--current 800,19,20 {round_ranges}"      | "--current has to be inside the range of --reinforcements, and on its steps"
  between_golds  | "--gold 500..1000/50 --current 798,39,22" | "--current has to be inside the range of --gold, and on its steps"
  between_steps  | "--current 800,40,21 {round_ranges}"      | "--current has to be inside the range of --timing, and on its steps"
}

test "a bad command line is refused with its reason" {
  for mistake in Mistake.all {
    expect promote(mistake.arguments)
      == CommandResult { exit_code: 2, stderr: "promote: {mistake.message} (see --help)\n" }
  }
}
