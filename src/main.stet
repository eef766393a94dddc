// promote [OPTIONS]
//
// Tunes the built-in skirmish by asynchronous successive halving, and prints what it found.
import cli
import cores
import io
import ./options { Options }
import ./report
import ./scheduler { Scheduler }
import ./shortlist
import ./skirmish
import ./workers

fn main() -> u8 {
  options = cli.read<Options>("promote") catch e { return cli.report(e) }
  plan = options.plan() catch e { return cli.report(e) }
  space = options.space()

  search = workers.run(
    Scheduler.new(plan),
    options.workers else cores.count(),
    job => skirmish.count_wins(space.setting(job.candidate), space.seed, job.from, job.to),
  )

  entries = shortlist.pick(search.levels, options.shortlist)
  io.with_stdout(add => {
    add(report.summary(search, space))
    add("\nShortlist for a win rate of {options.target}%\n")
    add(report.shortlist_table(entries, space))
  }) catch e {
    return io.report(1, "promote: the output is incomplete: {e}")
  }

  0
}
