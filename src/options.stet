// The command line. The comments on Options are its --help.
import cli
import ./checks { Terms }
import ./ranking { Factor, Percent }
import ./scheduler { LevelGames, Plan }
import ./skirmish { Setting }
import ./space { GoldRange, Range, ReinforcementsRange, Space, TimingRange }
import ./tolerance { Tolerance }
import ./workers { WorkerCount }

type Positive = Int where it >= 1, "has to be at least 1"

pub type History = shortlist | all

// Finds settings for a skirmish that the standard bot wins as often as you want.
// A RANGE is LOW..HIGH, including both, or one number.
// LOW..HIGH/STEP is LOW, LOW + STEP and so on, never past HIGH, as in 500..1000/50.
// With --within, the best settings then play a check of fresh games, paid for from the budget.
// Only those whose whole margin is within POINTS of the target are confirmed and listed.
// If there are none, it lists the search's own shortlist, and exits with status 3.
// The setting that --current gives, as in 800,40,20, is tried first, as candidate #1.
// It has to be inside the ranges, and on their steps. The report says how it did.
pub data Options {
  gold: GoldRange = Range { low: 0, high: 1500 },  // the bot's starting gold
  reinforcements: ReinforcementsRange = Range { low: 0, high: 60 },  // soldiers who come to its aid
  timing: TimingRange = Range { low: 1, high: 60 },  // the turn on which they arrive
  current: Setting?,  // the setting that the mission has now
  target: Percent = 60,  // how often the bot should win
  within: Tolerance?,  // how near the target is near enough (0.1 to 50, with one decimal at most)
  budget: Positive = 100_000_000,  // the most games to play in all
  first_games: Positive = 1024,  // the games that each candidate plays at level 1
  factor: Factor = 4,  // promote the best 1 in N, to N times the games
  levels: Positive = 5,  // how many levels of effort there are
  shortlist: Positive = 5,  // how many settings to list
  history: History = :shortlist,  // whose promotions to print
  workers: WorkerCount?,  // how many trials to run at once (default: one for each core)
  seed: u64 = 1,  // decides the dice, and the order of the candidates
}
  where first_games <= budget, "--budget is less than --first-games, so no trial could be run",
    if current is some(setting) { gold.has(setting.gold) },
    "--current has to be inside the range of --gold, and on its steps",
    if current is some(setting) { reinforcements.has(setting.reinforcements) },
    "--current has to be inside the range of --reinforcements, and on its steps",
    if current is some(setting) { timing.has(setting.timing) },
    "--current has to be inside the range of --timing, and on its steps"

pub Options is cli.Cli {
  gold as "--gold RANGE",
  reinforcements as "--reinforcements RANGE",
  timing as "--timing RANGE",
  current as "--current GOLD,REINFORCEMENTS,TIMING",
  target as "--target PERCENT",
  within as "--within POINTS",
  budget as "--budget GAMES",
  history as "--history"
}

// Fails with the reason `:help` if that's what the words ask for.
pub fn Options.parse(words: [Str]) -> Options {
  cli.parse<Options>("promote", words) catch e {
    // The shell splits `--current 800, 40, 20` at its spaces, and cli only complains of operands.
    if e.reason is :no_operands and has_bad_current(words) {
      fail cli.invalid("promote", "--current {skirmish.bad_setting}")
    }

    fail e
  }
}

fn has_bad_current(words: [Str]) -> Bool {
  for at, word in words {
    value = if word == "--current" { words.get(at + 1) } else { word.strip_prefix("--current=") }
    if value is some(text) and Setting.read(text) is none { return true }
  }

  false
}

pub fn Options.space(self) -> Space {
  claim if @current is some(setting) { result.setting(0) == setting }

  space = Space.new(@gold, @reinforcements, @timing, @seed)
  if @current is some(setting) { space.led_by(setting) } else { space }
}

pub fn Options.plan(self) -> Plan {
  claim if succeeds {
    result.budget == @budget - @held_back()
      and result.target == @target
      and result.factor == @factor
      and result.candidate_count == @space().setting_count()
  }

  // Even the smallest budget that's accepted leaves the search enough for candidate #1.
  claim if succeeds { result.allows_a_trial() }

  level_games = @level_games() else fail cli.invalid(
    "promote",
    "a trial can't be over 4,294,967,295 games, so lower --first-games, --factor or --levels",
  )

  if @within is some(tolerance) {
    @refuse_unless_checks_fit(tolerance.check_games(), level_games[level_games.size - 1])
  }

  Plan {
    target: @target,
    budget: @budget - @held_back(),
    factor: @factor,
    level_games,
    candidate_count: @space().setting_count(),
  }
}

// Returns none if no checks were asked for.
pub fn Options.terms(self) -> Terms? {
  claim result?.tolerance == @within
  claim if result is some(terms) { terms.budget == @budget and terms.places == @shortlist }

  Terms { tolerance: try @within, places: @shortlist, budget: @budget }
}

// The games that the search leaves for checks.
fn Options.held_back(self) -> Int {
  claim 0 <= 2 * result <= @budget and if @within is none { result == 0 }

  tolerance = @within else return 0
  Int(min(2 * i128(@shortlist) * tolerance.check_games(), @budget / 2))
}

fn Options.refuse_unless_checks_fit(self, check_games: Int, last_level_games: Int) {
  if @budget / 2 < check_games {
    fail cli.invalid(
      "promote",
      "--budget is less than two checks, or {2 * check_games} games, so raise it or --within",
    )
  }

  if @budget / 2 < @first_games {
    fail cli.invalid("promote", "with --within, --budget has to be at least twice --first-games")
  }

  if last_level_games + check_games > u32.max_value() {
    fail cli.invalid(
      "promote",
      "a trial and its check can't be over 4,294,967,295 games, so lower --first-games, --factor or --levels, or raise --within",
    )
  }
}

// Returns none if a level's games wouldn't fit in the 32 bits that a paused trial has for its wins.
fn Options.level_games(self) -> LevelGames? {
  var games: List<u32> = [try u32.of(@first_games)]
  while games.size < @levels {
    next = try Int(games[games.size - 1]).checked_mul(@factor)
    games.push(try u32.of(next))
  }

  games
}
