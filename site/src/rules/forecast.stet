// Estimates when and where the waiting jobs will start, by running a copy of the scheduler ahead.
import ./cluster { Cluster }
import ./jobs { Guess, Job, Request, Run, request_step }
import ./minutes { Minute, Span }
import ./scheduler { Scheduler, started_jobs }

// The jobs that are running, and then each waiting job that would ever start, as it would run.
pub data Forecast { runs: List<Run> }

pub fn Forecast.run_of(self, id: Int) -> Run? { @runs.first_where(run => run.job.id == id) }

// The jobs that have any of this one's machines before it, in the order that they'd end.
pub fn Forecast.runs_before(self, run: Run) -> List<Run> {
  claim every other: Run {
    result.has(other)
      == (@runs.has(other)
        and other.start < run.start
        and any machine in run.machines { other.machines.has(machine) })
  }

  claim every at in 1..result.size {
    (end, next_end) = (result[at - 1].span().to, result[at].span().to)
    end < next_end or (end == next_end and result[at - 1].job.id <= result[at].job.id)
  }

  @runs
    .filter(other => other.start < run.start and other.machines.any(it => run.machines.has(it)))
    .sorted_by(other => (other.span().to, other.job.id))
}

// Whether any of its machines is booked between now and its start.
pub fn follows_maintenance(cluster: Cluster, run: Run) -> Bool {
  wait = Span { from: cluster.now, to: run.start }
  cluster.maintenance.any(booking => run.machines.any(machine => booking.blocks(machine, wait)))
}

// Runs a copy ahead, in which each job takes as long as `guess` says, and returns it once it has
// gone far enough or no job is left to start. `is_far_enough` sees the copy first as it is now, and
// then at each minute in which a job could start.
fn run_ahead(
  scheduler: Scheduler,
  guess: Guess,
  is_far_enough: fn(Scheduler) -> Bool,
) -> Scheduler {
  claim before Scheduler.tick(_, _) { Scheduler.assume called }

  var ahead = copy scheduler
  ahead.assume(guess)

  // Once nobody has the reservation, the only jobs that wait are those that never fit.
  while not is_far_enough(ahead) and ahead.reserved is some(top) {
    ahead.tick(most: top.start - ahead.cluster.now)
  }

  ahead
}

// Supposes that no other job arrives, and that each uses all the time that it asked for.
pub fn Forecast.new(scheduler: Scheduler) -> Forecast { run_to_the_end(scheduler, :whole) }

fn run_to_the_end(scheduler: Scheduler, guess: Guess) -> Forecast {
  var runs = List<Run>()
  _ = run_ahead(scheduler, guess, ahead => {
    (now, is_the_present) = (ahead.cluster.now, ahead.cluster.now == scheduler.cluster.now)
    runs.extend(ahead.cluster.running.filter(run => is_the_present or run.start == now))
    false
  })

  Forecast { runs }
}

// One job's forecast start, found without looking any further ahead. Returns none for a job
// that would wait forever.
pub fn forecast_start(scheduler: Scheduler, job: Job) -> Minute? {
  claim (result is none) == not (scheduler.is_waiting(job) and scheduler.can_ever_fit(job))
  claim before Scheduler.tick(_, _) { Scheduler.assume called }

  if not scheduler.is_waiting(job) or not scheduler.can_ever_fit(job) { return none }

  // No job ends early in a forecast, so a reserved start is the one that the job gets.
  ahead = run_ahead(scheduler, :whole, it => it.is_top(job.id) or it.cluster.is_running(job.id))
  if ahead.cluster.is_running(job.id) { return ahead.cluster.now }
  ahead.reserved_start(job.id) else panic("a job that fits gets the reservation, if it has to wait")
}

// A guess at the start of each job in the forecast, by its id, since jobs tend to end early.
pub fn likely_starts(scheduler: Scheduler, forecast: Forecast) -> Map<Int, Minute> {
  claim every run in forecast.runs { result.has(run.job.id) }
  claim every id, start in result {
    any run in forecast.runs { run.job.id == id and start <= run.start }
  }

  hopeful = run_to_the_end(scheduler, :half)
  Map.of(forecast.runs, run => {
    sooner = hopeful.run_of(run.job.id) else panic("whether a job fits doesn't depend on a guess")
    (run.job.id, min(sooner.start, run.start))
  })
}

// A waiting job's forecast start if it asked for this long.
pub fn wait_less_start(scheduler: Scheduler, job: Job, requested: Request) -> Minute? {
  changed = scheduler.what_if((edit it) => { _ = it.wait_less(job, requested) })
  if changed.cluster.is_running(job.id) { return changed.cluster.now }
  forecast_start(changed, Job { ..job, requested })
}

pub data WaitLessOffer { requested: Request, start: Minute, instead_of: Minute }

// The longest request, short of the job's own, that has an earlier forecast.
pub fn wait_less_offer(scheduler: Scheduler, job: Job) -> WaitLessOffer? {
  claim if result is some(offer) {
    offer.requested < job.requested
      and offer.start < offer.instead_of
      and wait_less_start(scheduler, job, offer.requested) == offer.start
      and forecast_start(scheduler, job) == offer.instead_of
  }

  // A request changes nothing until its job starts or reserves, and a shorter one can do either no
  // later. So those that are sooner are all below those that aren't, and a few tries find the edge.
  instead_of = try forecast_start(scheduler, job)
  var best: WaitLessOffer? = none, low = 1, high = job.requested / request_step
  while low < high {
    // The shortest is tried first, since often not even that helps.
    steps = if best is none { low } else { (low + high) / 2 }
    requested = steps * request_step
    if wait_less_start(scheduler, job, requested) is some(start) and start < instead_of {
      (best, low) = (WaitLessOffer { requested, start, instead_of }, steps + 1)
    } else {
      high = steps
    }
  }

  best
}

// When a boosted job would start, the jobs that would start later, and the others that would start
// at once. Both lists are in the queue's present order.
pub data BoostEffect { start: Minute, delayed: List<Job>, also_started: List<Job> }

// `forecast` is the one without the boost. Returns none for a job that's boosted or too wide.
pub fn boost_effect(scheduler: Scheduler, forecast: Forecast, job: Job) -> BoostEffect? {
  if job.is_boosted() or not scheduler.can_ever_fit(job) { return none }

  changed = scheduler.what_if((edit it) => it.set_boosted(job.id, true))
  boosted = Forecast(changed)
  delayed = scheduler.waiting().filter(other => {
    forecast.run_of(other.id) is some(was)
      and boosted.run_of(other.id) is some(run)
      and run.start > was.start
  })

  also_started = started_jobs(scheduler, changed).filter(other => other.id != job.id)
  BoostEffect { start: (try boosted.run_of(job.id)).start, delayed, also_started }
}
