// The command line. The comments on Options are its --help.
import cli
import ./ranking { Factor, Percent }
import ./scheduler { LevelGames, Plan }
import ./space { GoldRange, Range, ReinforcementsRange, Space, TimingRange }
import ./workers { WorkerCount }

type Positive = Int where it >= 1, "has to be at least 1"

pub type History = shortlist | all

// Finds settings for a skirmish that the standard bot wins as often as you want.
// A RANGE is LOW..HIGH, including both, or one number.
// LOW..HIGH/STEP is LOW, LOW + STEP and so on, never past HIGH, as in 500..1000/50.
pub data Options {
  gold: GoldRange = Range { low: 0, high: 1500 },  // the bot's starting gold
  reinforcements: ReinforcementsRange = Range { low: 0, high: 60 },  // soldiers who come to its aid
  timing: TimingRange = Range { low: 1, high: 60 },  // the turn on which they arrive
  target: Percent = 60,  // how often the bot should win
  budget: Positive = 100_000_000,  // the most games to play in all
  first_games: Positive = 1024,  // the games that each candidate plays at level 1
  factor: Factor = 4,  // promote the best 1 in N, to N times the games
  levels: Positive = 5,  // how many levels of effort there are
  shortlist: Positive = 5,  // how many settings to list
  history: History = :shortlist,  // whose promotions to print
  workers: WorkerCount?,  // how many trials to run at once (default: one for each core)
  seed: u64 = 1,  // decides the dice, and the order of the candidates
} where first_games <= budget, "--budget is less than --first-games, so no trial could be run"

pub Options is cli.Cli {
  gold as "--gold RANGE",
  reinforcements as "--reinforcements RANGE",
  timing as "--timing RANGE",
  target as "--target PERCENT",
  budget as "--budget GAMES",
  history as "--history"
}

pub fn Options.space(self) -> Space {
  Space { gold: @gold, reinforcements: @reinforcements, timing: @timing, seed: @seed }
}

pub fn Options.plan(self) -> Plan {
  claim if succeeds {
    result.budget == @budget
      and result.target == @target
      and result.factor == @factor
      and result.candidate_count == @space().setting_count()
  }

  level_games = @level_games() else fail cli.invalid(
    "promote",
    "a trial can't be over 4,294,967,295 games, so lower --first-games, --factor or --levels",
  )

  Plan {
    target: @target,
    budget: @budget,
    factor: @factor,
    level_games,
    candidate_count: @space().setting_count(),
  }
}

// Returns none if a level's games wouldn't fit in the 32 bits that a paused trial has for its wins.
fn Options.level_games(self) -> LevelGames? {
  var games: List<u32> = [try u32.of(@first_games)]
  while games.size < @levels {
    next = try Int(games[games.size - 1]).checked_mul(@factor)
    games.push(try u32.of(next))
  }

  games
}
