import cli
import ./skirmish { Setting }

// Plays the skirmish with one setting, and counts the bot's wins.
data Options {
  gold: skirmish.Gold,
  reinforcements: skirmish.Reinforcements,
  timing: skirmish.Turn,
  games: u32 = 1000,
  seed: u64 = 1,
}

Options is cli.Cli

fn main() -> u8 {
  options = cli.read<Options>("promote") catch e { return cli.report(e) }
  Options { gold, reinforcements, timing, games, seed } = options
  wins = skirmish.count_wins(Setting { gold, reinforcements, timing }, seed, 0, games)
  Console.print("The bot won {wins} of {games} games.")
  0
}
