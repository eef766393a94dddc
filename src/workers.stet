// Plays a search, or the checks that follow one, with a thread for each worker. They share only a
// Dispatcher. A short trial takes less time than passing its lock between cores, so a free worker
// takes a hand of several jobs, and trades all of their results for its next hand.
import cores
import tasks
import ./checks { Checks }
import ./scheduler { Job, Scheduler }

pub type WorkerCount = Int where 1 <= it <= 256, "has to be from 1 to 256"

// These take about a millisecond.
const full_hand_games = 262_144

port Jobs {
  // Records the wins of each job in the hand, and replaces the jobs with new ones, if there are
  // any. Returns false if there are none yet, but a result that's still to come may allow some.
  trade(edit hand: List<Job>, wins: [u32]) -> Bool
}

// A search or its checks, as the Dispatcher sees it. The two differ only in how they fill a hand.
trait JobSource: Copy + Owned {
  // Records the wins of each job in the hand, and replaces the jobs with any that can be had.
  refill(edit self, edit hand: List<Job>, wins: [u32], workers: WorkerCount) uses nothing
    claim if hand.is_empty() { not @allows_job() }

  has_job(edit self) -> Bool uses nothing
    claim result == @allows_job() and result == (old self).allows_job()
    claim @has_job_out() == (old self).has_job_out()

  awaits_result(self) -> Bool uses nothing
    claim result == @has_job_out()

  spec allows_job(self) -> Bool
  spec has_job_out(self) -> Bool
}

Scheduler is JobSource {
  fn refill(edit self, edit hand: List<Job>, wins: [u32], workers: WorkerCount) {
    for i, job in hand { @record(job, wins[i]) }

    hand.clear()
    enough = @spent + hand_games(self, workers)
    while @next_job() is some(job) {
      hand.push(job)
      if @spent >= enough { break }
    }
  }

  fn has_job(edit self) -> Bool { @has_job() }
  fn awaits_result(self) -> Bool { @awaits_result() }
  spec fn allows_job(self) -> Bool { @allows_job() }
  spec fn has_job_out(self) -> Bool { @has_job_out() }
}

Checks is JobSource {
  // A hand has one check at most.
  fn refill(edit self, edit hand: List<Job>, wins: [u32], _workers: WorkerCount) {
    for i, job in hand { @record(job, wins[i]) }

    hand.clear()
    if @next_job() is some(job) { hand.push(job) }
  }

  fn has_job(edit self) -> Bool { @has_job() }
  fn awaits_result(self) -> Bool { @awaits_result() }
  spec fn allows_job(self) -> Bool { @has_job() }
  spec fn has_job_out(self) -> Bool { @awaits_result() }
}

locked type Dispatcher<S: JobSource> {
  source: S,
  workers: WorkerCount,
  wake: tasks.Notify,
  has_sleeper: Bool = false,  // A worker has found no job, and hasn't been woken since.
}
  // Nobody is left asleep while there's a job to be had, or once the last result is in.
  claim if @has_sleeper { not @source.allows_job() and @source.has_job_out() }

Dispatcher<S> is Jobs {
  fn trade(edit self, edit hand: List<Job>, wins: [u32]) -> Bool {
    // A worker only goes without a job if there's none, and only stops if there never will be.
    claim if hand.is_empty() { not @source.allows_job() }
    claim result == (not hand.is_empty() or not @source.has_job_out())
    claim if not result { @has_sleeper }
    claim if old @has_sleeper and not @has_sleeper { wake_sleepers(@wake) called }

    // Each result is recorded once, for its own job. A claim can't ask about a trait's calls, so
    // these name both sources.
    claim Scheduler.record.calls.size + Checks.record.calls.size == old hand.size
    claim before Scheduler.record(_, job, won) {
      (old hand).get(Scheduler.record.calls.size) == job
        and wins.get(Scheduler.record.calls.size) == won
    }

    claim before Checks.record(_, job, won) {
      (old hand).get(Checks.record.calls.size) == job and wins.get(Checks.record.calls.size) == won
    }

    // The new hand has every job that the source gave out, and no others.
    claim hand
      == Scheduler.next_job.calls.filter_map(call => call.result else none)
        + Checks.next_job.calls.filter_map(call => call.result else none)

    @source.refill(edit hand, wins, @workers)

    if @has_sleeper and (@source.has_job() or not @source.awaits_result()) {
      @has_sleeper = false
      wake_sleepers(@wake)
    }

    must_sleep = hand.is_empty() and @source.awaits_result()
    if must_sleep { @has_sleeper = true }
    not must_sleep
  }
}

// This is a function of its own so that a claim can name it.
fn wake_sleepers(wake: tasks.Notify) {
  claim tasks.Tasks.wake called

  wake.wake_all()
}

// A hand gets no more jobs once it has this many games. All the hands together are a small part of
// the search so far, so that promotions are decided on nearly every result, and a small part of
// what's to come, so that the workers finish together. A lone worker meets nobody at the lock.
fn hand_games(scheduler: Scheduler, workers: WorkerCount) -> Int {
  if workers == 1 { return 0 }
  all_hands = min(scheduler.spent / 64, scheduler.games_to_come() / 8)
  min(all_hands / workers, full_hand_games)
}

// Returns the source once it has no more jobs, and every result is in. `play` returns the number of
// each job's games that were won.
pub fn run<S: JobSource>(
  take source: S,
  count: WorkerCount,
  play: concurrent fn([Job]) -> List<u32>,
) -> S {
  wake = tasks.Notify.new()
  var dispatcher = Dispatcher { source, workers: count, wake }
  with Jobs = edit dispatcher { cores.each(count, _ => work(wake, play)) }

  dispatcher.source
}

// A worker that finds no job sleeps until there's one, or every result is in. It can't stop sooner,
// since a hand's results may allow more promotions than the worker that hands them in will take.
fn work(wake: tasks.Notify, play: fn([Job]) -> List<u32>) {
  var hand = List<Job>(), wins = List<u32>()
  loop {
    if not Jobs.trade(edit hand, wins) { _ = wake.wait_until(() => Jobs.trade(edit hand, [])) }
    if hand.is_empty() { return }
    wins = play(hand)
  }
}
