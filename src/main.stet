// promote [OPTIONS]
//
// Tunes the built-in skirmish by asynchronous successive halving, and prints what it found.
import cli
import cores
import io
import ./checks { Checks }
import ./history
import ./options { Options }
import ./report
import ./scheduler { Job, Scheduler }
import ./shortlist
import ./skirmish { Run }
import ./space { Space }
import ./workers

fn main() -> u8 {
  arguments = Env.args()
  options = Options.parse(arguments.map(word => word[..])) catch e {
    return if e.reason is :help { print_help(e.help) } else { cli.report(e) }
  }

  plan = options.plan() catch e { return cli.report(e) }
  space = options.space()

  worker_count = options.workers else cores.count()
  search = workers.run(Scheduler.new(plan), worker_count, jobs => play(jobs, space))
  terms = options.terms() else {
    print_outcome(search, none, options) catch e { return report_lost_output(e) }
    return 0
  }

  checks = workers.run_checks(Checks.new(search, terms), worker_count, jobs => play(jobs, space))
  print_outcome(checks.lineup.search, checks, options) catch e { return report_lost_output(e) }
  if checks.confirmed.is_empty() { 3 } else { 0 }
}

// Left to print the help itself, cli would exit with 101 if it couldn't be written.
fn print_help(lines: [LogLine]) -> u8 {
  io.with_stdout(add => for line in lines { add("{line}\n") }) catch e {
    return report_lost_output(e)
  }

  0
}

fn report_lost_output(e: io.Error) -> u8 { io.report(1, "promote: the output is incomplete: {e}") }

fn play(jobs: [Job], space: Space) -> List<u32> {
  // Each job plays its own candidate's setting, for just its own games.
  claim before skirmish.count_wins(runs, seed) {
    seed == space.seed and runs.size == jobs.size and every i, job in jobs {
      runs[i].setting == space.setting(job.candidate)
        and runs[i].from == job.from
        and runs[i].to == job.to
    }
  }

  // It reports just the wins that the skirmish counted.
  claim skirmish.count_wins returned result

  runs = jobs.map(job => Run { setting: space.setting(job.candidate), from: job.from, to: job.to })
  skirmish.count_wins(runs, space.seed)
}

fn print_outcome(search: Scheduler, checks: read Checks?, options: Options) {
  space = options.space()
  (entries, qualifier) = if checks is some(done) and not done.confirmed.is_empty() {
    (done.shortlist(), " ± {done.terms.tolerance}, confirmed on fresh games")
  } else {
    (shortlist.pick(search.levels, options.shortlist), "")
  }

  io.with_stdout(add => {
    add(report.summary(search, checks, space))
    add("\nShortlist for a win rate of {options.target}%{qualifier}\n")
    add(report.shortlist_table(entries, space))
    if checks is some(done) {
      add(report.checks_line(done))
      add(report.luck_warning(done))
    } else {
      add(report.advice(search, entries))
    }

    if options.current is not none {
      current = shortlist.entry_of(search, 0) else panic("every search tries candidate #1")
      add("\nCurrent setting\n")
      add(report.shortlist_table([current], space))
    }

    add("\nLevels\n")
    add(report.levels_table(search.levels))
    match options.history {
      :shortlist => {
        listed = Set.of(entries.map(entry => entry.trial.candidate))
        add("\nPromotions of the shortlist (--history all shows the rest)\n")
        history.write(search, space, :only(listed), add)
      }
      :all => {
        add("\nPromotions\n")
        history.write(search, space, :all, add)
      }
    }
  })
}
