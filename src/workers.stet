// Runs a search with a thread for each worker. They share only the scheduler. A short trial takes
// less time than passing its lock between cores, so a free worker takes a hand of several jobs, and
// trades all of their results for its next hand.
import cores
import ./scheduler { Job, Scheduler }

pub type WorkerCount = Int where 1 <= it <= 256, "has to be from 1 to 256"

// These take about a millisecond.
const full_hand_games = 262_144

port Jobs {
  // Records the wins of each job in the hand, and replaces the jobs with new ones, if there are
  // any.
  trade(edit hand: List<Job>, wins: [u32])
}

locked type Dispatcher { scheduler: Scheduler, workers: WorkerCount }

Dispatcher is Jobs {
  fn trade(edit self, edit hand: List<Job>, wins: [u32]) {
    for i, job in hand { @scheduler.record(job, wins[i]) }

    hand.clear()
    enough = @scheduler.spent + hand_games(@scheduler, @workers)
    while @scheduler.next_job() is some(job) {
      hand.push(job)
      if @scheduler.spent >= enough { break }
    }
  }
}

// A hand gets no more jobs once it has this many games. All the hands together are a small part of
// the search so far, so that promotions are decided on nearly every result, and a small part of
// what's to come, so that the workers finish together. A lone worker meets nobody at the lock.
fn hand_games(scheduler: Scheduler, workers: WorkerCount) -> Int {
  if workers == 1 { return 0 }
  all_hands = min(scheduler.spent / 64, scheduler.games_to_come() / 8)
  min(all_hands / workers, full_hand_games)
}

// Returns the scheduler once it has no more jobs, and every result is in. `play` returns the number
// of each job's games that were won.
//
// A worker that finds no job can stop for good. From then on, a result can bring at most one trial
// into a best fraction, and the worker that hands it in is free to take that promotion.
pub fn run(
  take scheduler: Scheduler,
  count: WorkerCount,
  play: concurrent fn([Job]) -> List<u32>,
) -> Scheduler {
  var dispatcher = Dispatcher { scheduler, workers: count }
  with Jobs = edit dispatcher {
    cores.each(count, _ => {
      var hand = List<Job>()
      Jobs.trade(edit hand, [])
      while not hand.is_empty() {
        wins = play(hand)
        Jobs.trade(edit hand, wins)
      }
    })
  }

  dispatcher.scheduler
}
