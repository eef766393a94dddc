// The search, in the slow and obvious way. It keeps every job, and sorts a level to rank it.
import ./scheduler { Job, Plan }

pub type Model {
  plan: Plan,
  given: Set<Job> = Set(),
  pub readonly spent: Int = 0,
  results: List<Job> = [],
  wins: Map<(u32, Int), Int> = Map(),  // By candidate and level, for just that level's games.
}

pub fn Model.new(plan: Plan) -> Model { Model { plan } }

// Which seat a job gets is up to its level.
pub fn without_seat(job: Job) -> Job { Job { ..job, seat: 0 } }

// Gives out the job that the rules prefer, if they allow any.
pub fn Model.next_job(edit self) -> Job? {
  job = try @allowed_job()
  @given.add(job)
  @spent += Int(job.to - job.from)
  job
}

pub fn Model.record(edit self, job: Job, wins: u32) {
  @results.push(job)
  @wins.get_or_insert((job.candidate, job.level), 0) += wins
}

pub fn Model.total_wins(self, candidate: u32, level: Int) -> Int {
  var total = 0
  for each in 0..=level { total += @wins.get((candidate, each)) else 0 }
  total
}

pub fn Model.allowed_job(self) -> Job? {
  games = @plan.level_games
  for level in reverse 1..games.size {
    for candidate in @best_fraction(level - 1) {
      job = Job { candidate, level, from: games[level - 1], to: games[level] }
      if @allows(job) { return job }
    }
  }

  for candidate in 0..@plan.candidate_count {
    job = Job { candidate, level: 0, from: 0, to: games[0] }
    if @allows(job) { return job }
  }

  none
}

fn Model.allows(self, job: Job) -> Bool {
  @spent + (job.to - job.from) <= @plan.budget and not @given.has(job)
}

fn Model.best_fraction(self, level: Int) -> List<u32> {
  target = @plan.target * Int(@plan.level_games[level])
  ranked = @results
    .filter(job => job.level == level)
    .map(job => ((100 * @total_wins(job.candidate, level) - target).abs(), job.candidate))
    .sorted()

  ranked[..ranked.size / @plan.factor].map(((_, candidate)) => candidate)
}
