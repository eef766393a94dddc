// Runs a search with a thread for each worker. They share only the scheduler. A short trial takes
// less time than passing its lock between cores, so a free worker takes a hand of several jobs, and
// trades all of their results for its next hand. The checks that follow a search are run in the
// same way, with one to a hand.
import cores
import tasks
import ./checks { Checks }
import ./scheduler { Job, Scheduler }

pub type WorkerCount = Int where 1 <= it <= 256, "has to be from 1 to 256"

// These take about a millisecond.
const full_hand_games = 262_144

port Jobs {
  // Records the wins of each job in the hand, and replaces the jobs with new ones, if there are
  // any. Returns false if there are none yet, but a result that's still to come may allow some.
  trade(edit hand: List<Job>, wins: [u32]) -> Bool
}

locked type Dispatcher {
  scheduler: Scheduler,
  workers: WorkerCount,
  wake: tasks.Notify,
  has_sleeper: Bool = false,  // A worker has found no job, and hasn't been woken since.
}
  // Nobody is left asleep while there's a job to be had, or once the search is over.
  claim if @has_sleeper { not @scheduler.allows_job() and @scheduler.has_job_out() }

Dispatcher is Jobs {
  fn trade(edit self, edit hand: List<Job>, wins: [u32]) -> Bool {
    // A worker only goes without a job if there's none, and only stops if there never will be.
    claim if hand.is_empty() { not @scheduler.allows_job() }
    claim result == (not hand.is_empty() or not @scheduler.has_job_out())
    claim if not result { @has_sleeper }
    claim if old @has_sleeper and not @has_sleeper { wake_sleepers(@wake) called }

    // Each result is recorded once, for its own job.
    claim Scheduler.record.calls.size == old hand.size
    claim before Scheduler.record(_, job, won) {
      (old hand).get(Scheduler.record.calls.size) == job
        and wins.get(Scheduler.record.calls.size) == won
    }

    // The new hand has every job that the scheduler gave out, and no others.
    claim hand == Scheduler.next_job.calls.filter_map(call => call.result else none)

    for i, job in hand { @scheduler.record(job, wins[i]) }

    hand.clear()
    enough = @scheduler.spent + hand_games(@scheduler, @workers)
    while @scheduler.next_job() is some(job) {
      hand.push(job)
      if @scheduler.spent >= enough { break }
    }

    if @has_sleeper and (@scheduler.has_job() or not @scheduler.awaits_result()) {
      @has_sleeper = false
      wake_sleepers(@wake)
    }

    must_sleep = hand.is_empty() and @scheduler.awaits_result()
    if must_sleep { @has_sleeper = true }
    not must_sleep
  }
}

locked type CheckDispatcher { checks: Checks, wake: tasks.Notify, has_sleeper: Bool = false }
  claim if @has_sleeper { not @checks.has_job() and @checks.awaits_result() }

CheckDispatcher is Jobs {
  fn trade(edit self, edit hand: List<Job>, wins: [u32]) -> Bool {
    claim if hand.is_empty() { not @checks.has_job() }
    claim result == (not hand.is_empty() or not @checks.awaits_result())
    claim if not result { @has_sleeper }
    claim if old @has_sleeper and not @has_sleeper { wake_sleepers(@wake) called }

    claim Checks.record.calls.size == old hand.size
    claim before Checks.record(_, job, won) {
      (old hand).get(Checks.record.calls.size) == job and wins.get(Checks.record.calls.size) == won
    }

    claim hand == Checks.next_job.calls.filter_map(call => call.result else none)

    for i, job in hand { @checks.record(job, wins[i]) }

    hand.clear()
    if @checks.next_job() is some(job) { hand.push(job) }

    if @has_sleeper and (@checks.has_job() or not @checks.awaits_result()) {
      @has_sleeper = false
      wake_sleepers(@wake)
    }

    must_sleep = hand.is_empty() and @checks.awaits_result()
    if must_sleep { @has_sleeper = true }
    not must_sleep
  }
}

// This is a function of its own so that a claim can name it.
fn wake_sleepers(wake: tasks.Notify) {
  claim tasks.Tasks.wake called

  wake.wake_all()
}

// A hand gets no more jobs once it has this many games. All the hands together are a small part of
// the search so far, so that promotions are decided on nearly every result, and a small part of
// what's to come, so that the workers finish together. A lone worker meets nobody at the lock.
fn hand_games(scheduler: Scheduler, workers: WorkerCount) -> Int {
  if workers == 1 { return 0 }
  all_hands = min(scheduler.spent / 64, scheduler.games_to_come() / 8)
  min(all_hands / workers, full_hand_games)
}

// Returns the scheduler once it has no more jobs, and every result is in. `play` returns the number
// of each job's games that were won.
pub fn run(
  take scheduler: Scheduler,
  count: WorkerCount,
  play: concurrent fn([Job]) -> List<u32>,
) -> Scheduler {
  wake = tasks.Notify.new()
  var dispatcher = Dispatcher { scheduler, workers: count, wake }
  with Jobs = edit dispatcher { cores.each(count, _ => work(wake, play)) }

  dispatcher.scheduler
}

// Returns the checks once they've ended.
pub fn run_checks(
  take checks: Checks,
  count: WorkerCount,
  play: concurrent fn([Job]) -> List<u32>,
) -> Checks {
  wake = tasks.Notify.new()
  var dispatcher = CheckDispatcher { checks, wake }
  with Jobs = edit dispatcher { cores.each(count, _ => work(wake, play)) }

  dispatcher.checks
}

// A worker that finds no job sleeps until there's one, or every result is in. It can't stop sooner,
// since a hand's results may allow more promotions than the worker that hands them in will take.
fn work(wake: tasks.Notify, play: fn([Job]) -> List<u32>) {
  var hand = List<Job>(), wins = List<u32>()
  loop {
    if not Jobs.trade(edit hand, wins) { _ = wake.wait_until(() => Jobs.trade(edit hand, [])) }
    if hand.is_empty() { return }
    wins = play(hand)
  }
}
