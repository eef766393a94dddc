// Runs a search with a thread for each worker. They share only the scheduler, and take its lock
// once for each job, to hand in a result and get the next job together.
import cores
import ./scheduler { Job, Scheduler }

pub type WorkerCount = Int where 1 <= it <= 256, "has to be from 1 to 256"

port Jobs {
  first() -> Job?
  after(done: Job, wins: u32) -> Job?
}

locked type Dispatcher { scheduler: Scheduler }

Dispatcher is Jobs {
  fn first(edit self) -> Job? { @scheduler.next_job() }

  fn after(edit self, done: Job, wins: u32) -> Job? {
    @scheduler.record(done, wins)
    @scheduler.next_job()
  }
}

// Returns the scheduler once it has no more jobs, and every result is in. `play` returns the number
// of a job's games that were won.
//
// A worker that finds no job can stop for good. From then on, a result can bring at most one trial
// into a best fraction, and the worker that hands it in is free to take that promotion.
pub fn run(
  take scheduler: Scheduler,
  count: WorkerCount,
  play: concurrent fn(Job) -> u32,
) -> Scheduler {
  var dispatcher = Dispatcher { scheduler }
  with Jobs = edit dispatcher {
    cores.each(count, _ => {
      var next = Jobs.first()
      while next is some(job) { next = Jobs.after(job, play(job)) }
    })
  }

  dispatcher.scheduler
}
