import random
import ./check_model { Outcome, play_checks }
import ./scheduler { Plan }
import ./searches { finished_search }
import ./tolerance { Points }

// It has spent 100 games on each setting, and they're all right on target.
fn tied_search(candidate_count: u32) -> Scheduler {
  plan = Plan { target: 60, budget: 10_000, factor: 2, level_games: [100], candidate_count }
  finished_search(plan, _ => 60)
}

// A check has 62 games.
fn loose_terms(places: Int, budget: Int) -> Terms {
  Terms { tolerance: Tolerance { points: 50 }, places, budget }
}

fn Checks.take_job(edit self) -> Job { @next_job() else panic("there's no job") }

test "as many checks are out as there are open places, and only a failure allows another" {
  search = tied_search(9)
  var checks = Checks.new(search, loose_terms(3, 10_000))
  out = List.filled_by(3, _ => checks.take_job())
  expect out[2] == Job { candidate: 2, level: 0, from: 100, to: 162 }
  expect checks.next_job() is none

  checks.record(out[2], 37)
  expect checks.next_job() is none
  checks.record(out[1], 0)
  expect checks.take_job().candidate == 3 and checks.next_job() is none
}

test "the budget has only run out if a check that's due doesn't fit" {
  for (settings, spare, checked, ending) in [
    (2, 124, 2, Ending.none_left),
    (2, 123, 1, Ending.out_of_budget),
    (3, 185, 2, Ending.out_of_budget),
    (4, 186, 3, Ending.shortlist_full),
  ] {
    search = tied_search(u32(settings))
    var checks = Checks.new(search, loose_terms(3, search.spent + spare))
    while checks.next_job() is some(job) { checks.record(job, 37) }
    expect checks.result_count == checked and checks.ending() == ending
  }
}

test "it may be luck if there were 20 checks for each that passed, however checking ended" {
  ending = each(Ending.all)
  for (passed, checked, is_suspect) in [
    (1, 1, false),
    (1, 19, false),
    (1, 20, true),
    (2, 39, false),
    (2, 40, true),
    (2, 41, true),
    (0, 50, false),
  ] {
    if passed == 0 and ending == :shortlist_full { continue }
    search = tied_search(u32(checked + Int(ending != :none_left)))
    places = passed + Int(ending != :shortlist_full)
    var checks = Checks.new(search, loose_terms(places, search.spent + 62 * checked))
    while checks.next_job() is some(job) {
      checks.record(job, if job.candidate < checked - passed { 0 } else { 37 })
    }

    expect (checks.confirmed.size, checks.result_count, checks.ending())
      == (passed, checked, ending)
    expect checks.tally().may_be_luck() == is_suspect
  }
}

// Each candidate wins about its own share of a job's games.
fn noisy_wins(job: Job, seed: u64) -> u32 {
  var skill = random.new(seed ^ job.candidate)
  var luck = random.new(seed ^ job.candidate ^ (u64(job.to) << 32))
  u32(Int(job.to - job.from) * (skill.below(81) + luck.below(21)) / 100)
}

type Few = Int where 1 <= it <= 6

test "it agrees with the model, whatever order the results come in" (
  seed: u64,
  workers: Few,
  places: Few,
) {
  var rng = random.new(seed)
  plan = Plan {
    target: rng.below(101),
    budget: rng.between(16, 5000),
    factor: 2,
    level_games: [16, 64, 256],
    candidate_count: u32(rng.between(1, 80)),
  }

  search = finished_search(plan, job => noisy_wins(job, seed))
  points: Points = [Points(2.5), 5, 12.3, 50][rng.below(4)]
  tolerance = Tolerance { points }
  spare = rng.below(20 * Int(tolerance.check_games()))
  terms = Terms { tolerance, places, budget: plan.budget + spare }

  var checks = Checks.new(search, terms), jobs = List<Job>(), out = List<Job>()
  loop {
    while out.size < workers and checks.next_job() is some(job) {
      jobs.push(job)
      out.push(job)
    }

    expect checks.awaits_result() == not out.is_empty()
    if out.is_empty() { break }
    job = out.remove(rng.below(out.size))
    checks.record(job, noisy_wins(job, seed))
  }

  expect Outcome { jobs, confirmed: checks.shortlist(), ending: checks.ending() }
    == play_checks(search, terms, job => noisy_wins(job, seed))
  expect checks.games_played() == jobs.sum(job => Int(job.to - job.from))
}
