// Works out why a job is waiting, and whether a shorter request would start now.
import ./cluster { Cluster }
import ./jobs { Job, Request, request_step }
import ./machines { Machine, all_machines }
import ./room
import ./scheduler { Scheduler }
import ./work { Work }

// What keeps a waiting job off one machine.
pub type Obstacle =
  | nothing
  | drained
  | busy(job: Int)
  | under_maintenance(until: Int)
  // With these two the machine is idle, but not for long enough.
  | maintenance_ahead(from: Int)
  | reservation_ahead(from: Int)

pub type Reason = too_wide | too_few_idle | crosses_maintenance | would_delay_top

pub data Explanation {
  reason: Reason,
  idle: Int,
  // There's one of these for each machine.
  obstacles: List<Obstacle>,
  shorter: Request?,
}

pub fn explain(scheduler: Scheduler, job: Job) -> Explanation {
  claim never uses Work.minutes

  cluster = scheduler.cluster
  idle = all_machines().count(machine => cluster.is_idle(machine))
  reason: Reason = if not scheduler.can_ever_fit(job) {
    :too_wide
  } else if idle < job.width {
    :too_few_idle
  } else if not room.has_room(cluster, job, cluster.now) {
    :crosses_maintenance
  } else {
    :would_delay_top
  }

  obstacles = all_machines().map(machine => obstacle(scheduler, job, machine))
  Explanation { reason, idle, obstacles, shorter: shorter_request(scheduler, job) }
}

// Of several obstacles, this gives the one that the job would meet first.
fn obstacle(scheduler: Scheduler, job: Job, machine: Machine) -> Obstacle {
  claim (result == :nothing) == scheduler.open_to(job).has(machine)

  cluster = scheduler.cluster
  if cluster.is_drained[machine] { return :drained }
  if cluster.run_on(machine) is some(run) { return :busy(run.job.id) }

  span = job.span_from(cluster.now)
  in_the_way = cluster.maintenance.filter(booking => booking.blocks(machine, span))
  soonest = in_the_way.min_by(booking => booking.span.from)?.span
  if scheduler.reserved is some(top) and top.job.id != job.id and top.blocks(machine, span) {
    if top.start < (soonest?.from else span.to) { return :reservation_ahead(top.start) }
  }

  booked = soonest else return :nothing
  if booked.from > cluster.now { return :maintenance_ahead(booked.from) }
  :under_maintenance(end_of_maintenance(cluster, machine))
}

// Bookings may overlap or follow one another, and the machine is only back after the last of them.
fn end_of_maintenance(cluster: Cluster, machine: Machine) -> Int {
  spans = cluster.maintenance
    .filter(booking => booking.machines.has(machine))
    .map(booking => booking.span)
  var end: Int = cluster.now
  while spans.first_where(span => span.has(end)) is some(span) { end = span.to }
  end
}

// The longest request, short of the job's own, with which it would start now.
fn shorter_request(scheduler: Scheduler, job: Job) -> Request? {
  claim if result is some(offer) { offer < job.requested and scheduler.would_start(job, offer) }
  claim every other: Request {
    if other < job.requested and scheduler.would_start(job, other) {
      result is some(offer) and other <= offer
    }
  }

  for steps in reverse 1..job.requested / request_step {
    if scheduler.would_start(job, steps * request_step) { return steps * request_step }
  }

  none
}

// The page says that anything up to the offer fits.
pub proof fn asking_for_less_never_hurts(
  scheduler: Scheduler,
  job: Job,
  less: Request,
  more: Request,
) {
  require less <= more
  claim if scheduler.would_start(job, more) { scheduler.would_start(job, less) }

  pigeonhole(
    scheduler.open_to(Job { ..job, requested: more }),
    machine => machine,
    scheduler.open_to(Job { ..job, requested: less }),
  )
}
