// promote [OPTIONS]
//
// Tunes the built-in skirmish by asynchronous successive halving, and prints what it found.
import cli
import cores
import io
import ./checks { Checks }
import ./options { Options }
import ./outcome { Outcome }
import ./report
import ./scheduler { Job, Plan, Scheduler }
import ./skirmish { Run }
import ./space { Space }
import ./workers

fn main() -> u8 {
  arguments = Env.args()
  options = Options.parse(arguments.map(word => word[..])) catch e {
    return if e.reason is :help { print_help(e.help) } else { cli.report(e) }
  }

  plan = options.plan() catch e { return cli.report(e) }
  outcome = tune(plan, options)
  io.with_stdout(add => report.write(outcome, options, add)) catch e {
    return report_lost_output(e)
  }

  if outcome.verdict is :none_confirmed(_) { 3 } else { 0 }
}

// Plays the search, and then the checks if --within asks for them.
fn tune(plan: Plan, options: Options) -> Outcome {
  space = options.space()
  worker_count = options.workers else cores.count()
  search = workers.run(Scheduler.new(plan), worker_count, jobs => play(jobs, space))

  terms = options.terms() else return Outcome.of_search(search, options)
  checks = workers.run(Checks.new(search, terms), worker_count, jobs => play(jobs, space))
  Outcome.of_checks(checks, options)
}

// Left to print the help itself, cli would exit with 101 if it couldn't be written.
fn print_help(lines: [LogLine]) -> u8 {
  io.with_stdout(add => for line in lines { add("{line}\n") }) catch e {
    return report_lost_output(e)
  }

  0
}

fn report_lost_output(e: io.Error) -> u8 { io.report(1, "promote: the output is incomplete: {e}") }

fn play(jobs: [Job], space: Space) -> List<u32> {
  // Each job plays its own candidate's setting, for just its own games.
  claim before skirmish.count_wins(runs, seed) {
    seed == space.seed and runs.size == jobs.size and every i, job in jobs {
      runs[i].setting == space.setting(job.candidate)
        and runs[i].from == job.from
        and runs[i].to == job.to
    }
  }

  // It reports just the wins that the skirmish counted.
  claim skirmish.count_wins returned result

  runs = jobs.map(job => Run { setting: space.setting(job.candidate), from: job.from, to: job.to })
  skirmish.count_wins(runs, space.seed)
}
