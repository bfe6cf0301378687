// Works out why a job is waiting, and whether a shorter request would start now.
import ./cluster { Cluster }
import ./jobs { Job, Request, request_step }
import ./machines { Machine, all_machines, machine_count, no_fewer_machines }
import ./room { fits_now, is_room_for_both, is_too_wide }
import ./scheduler { Scheduler, no_waiting_job_fits, reservation_wastes_no_room }
import ./work { Work }

// What keeps a waiting job off one machine.
pub type Obstacle =
  | nothing
  | drained
  | busy(job: Int)
  | under_maintenance(until: Int)
  // With these two the machine is idle, but not for long enough.
  | maintenance_ahead(from: Int)
  | reservation_ahead(from: Int)

pub type Reason = too_wide | too_few_idle | crosses_maintenance | would_delay_top

pub data Explanation {
  reason: Reason,
  idle: Int,
  // There's one of these for each machine.
  obstacles: List<Obstacle>,
  // The longest shorter request with which it could start now.
  start_now_offer: Request?,
}

spec fn stands_idle(cluster: Cluster, machine: Machine) -> Bool {
  not cluster.is_drained[machine]
    and not cluster.is_booked_at(machine, cluster.now)
    and every run in cluster.running { not run.machines.has(machine) }
}

// What each reason tells the researcher.
spec fn Reason.is_true(self, scheduler: Scheduler, job: Job) -> Bool {
  cluster = scheduler.cluster
  idle = all_machines().count(machine => stands_idle(cluster, machine))
  match self {
    :too_wide => is_too_wide(cluster, job)
    :too_few_idle => idle < job.width and not is_too_wide(cluster, job)
    :crosses_maintenance => idle >= job.width and not fits_now(cluster, none, job)
    :would_delay_top => fits_now(cluster, none, job)
      and scheduler.reserved_against(job) is some(top)
      and not fits_now(cluster, top, job)
      and not is_room_for_both(cluster, top, job)
  }
}

// What each obstacle tells the researcher.
spec fn Obstacle.is_true(self, scheduler: Scheduler, job: Job, machine: Machine) -> Bool {
  cluster = scheduler.cluster
  match self {
    :nothing => room.is_open(cluster, scheduler.reserved_against(job), job, machine)
    :drained => cluster.is_drained[machine]
    :busy(id) => any run in cluster.running { run.job.id == id and run.machines.has(machine) }
    :under_maintenance(until) => until > cluster.now and is_booked_until(cluster, machine, until)
    :maintenance_ahead(from) => is_idle_until(cluster, job, machine, from)
      and any booking in cluster.maintenance {
        booking.machines.has(machine) and booking.span.from == from
      }
    :reservation_ahead(from) => is_idle_until(cluster, job, machine, from)
      and scheduler.reserved_against(job) is some(top)
      and top.start == from
      and top.machines.has(machine)
  }
}

spec fn is_booked_until(cluster: Cluster, machine: Machine, until: Int) -> Bool {
  not cluster.is_booked_at(machine, until)
    and every minute in cluster.now..until { cluster.is_booked_at(machine, minute) }
}

// The machine has nothing on it before `until`, which comes partway through the job's request.
spec fn is_idle_until(cluster: Cluster, job: Job, machine: Machine, until: Int) -> Bool {
  stands_idle(cluster, machine)
    and cluster.now < until < cluster.now + job.requested
    and every minute in cluster.now..until { not cluster.is_booked_at(machine, minute) }
}

pub fn explain(scheduler: Scheduler, job: Job) -> Explanation {
  claim if scheduler.is_waiting(job) { result.reason.is_true(scheduler, job) }
  claim result.idle == all_machines().count(machine => stands_idle(scheduler.cluster, machine))
  claim result.obstacles.size == machine_count
  claim every machine: Machine { result.obstacles[machine].is_true(scheduler, job, machine) }
  claim result.start_now_offer == start_now_offer(scheduler, job)
  claim never uses Work.minutes

  cluster = scheduler.cluster
  idle = all_machines().count(machine => cluster.is_idle(machine))
  proof count_same(
    all_machines(),
    machine => cluster.is_idle(machine),
    machine => stands_idle(cluster, machine),
  )
  proof no_waiting_job_fits(scheduler, job)
  proof reservation_wastes_no_room(scheduler, job)
  reason: Reason = if not scheduler.can_ever_fit(job) {
    :too_wide
  } else if idle < job.width {
    :too_few_idle
  } else if not room.has_room(cluster, job, cluster.now) {
    :crosses_maintenance
  } else {
    :would_delay_top
  }

  obstacles = all_machines().map(machine => obstacle(scheduler, job, machine))
  Explanation { reason, idle, obstacles, start_now_offer: start_now_offer(scheduler, job) }
}

// Of several obstacles, this gives the one that the job would meet first.
fn obstacle(scheduler: Scheduler, job: Job, machine: Machine) -> Obstacle {
  claim result.is_true(scheduler, job, machine)
  claim (result == :nothing) == scheduler.open_to(job).has(machine)

  cluster = scheduler.cluster
  if cluster.is_drained[machine] { return :drained }
  if cluster.run_on(machine) is some(run) { return :busy(run.job.id) }

  span = job.span_from(cluster.now)
  in_the_way = cluster.maintenance.filter(booking => booking.blocks(machine, span))
  soonest = in_the_way.min_by(booking => booking.span.from)?.span
  if scheduler.reserved is some(top)
      and not scheduler.is_top(job.id)
      and top.blocks(machine, span) {
    if top.start < (soonest?.from else span.to) { return :reservation_ahead(top.start) }
  }

  booked = soonest else return :nothing
  if booked.from > cluster.now { return :maintenance_ahead(booked.from) }
  :under_maintenance(end_of_maintenance(cluster, machine))
}

// Bookings may overlap or follow one another, and the machine is only back after the last of them.
fn end_of_maintenance(cluster: Cluster, machine: Machine) -> Int {
  claim result >= cluster.now and is_booked_until(cluster, machine, result)

  spans = cluster.maintenance
    .filter(booking => booking.machines.has(machine))
    .map(booking => booking.span)
  var end: Int = cluster.now
  while spans.first_where(span => span.has(end)) is some(span) {
    invariant every minute in cluster.now..end { cluster.is_booked_at(machine, minute) }

    end = span.to
  }

  end
}

// The longest request, short of the job's own, with which it would start now.
fn start_now_offer(scheduler: Scheduler, job: Job) -> Request? {
  claim if result is some(offer) {
    offer < job.requested and scheduler.can_start_now(job, offer)
  }

  claim every other: Request {
    if other < job.requested and scheduler.can_start_now(job, other) {
      result is some(offer) and other <= offer
    }
  }

  // Usually not even the shortest fits, and the queue asks this of every job at every minute.
  prove every other: Request {
    if scheduler.can_start_now(job, other) { scheduler.can_start_now(job, request_step) }
  } by {
    asking_for_less_never_hurts(scheduler, job, request_step, other)
  }

  if not scheduler.can_start_now(job, request_step) { return none }
  for steps in reverse 1..job.requested / request_step {
    if scheduler.can_start_now(job, steps * request_step) { return steps * request_step }
  }

  none
}

// The page says that anything up to the offer fits.
pub proof fn asking_for_less_never_hurts(
  scheduler: Scheduler,
  job: Job,
  less: Request,
  more: Request,
) {
  require less <= more
  claim if scheduler.can_start_now(job, more) { scheduler.can_start_now(job, less) }

  pigeonhole(
    scheduler.open_to(Job { ..job, requested: more }),
    machine => machine,
    scheduler.open_to(Job { ..job, requested: less }),
  )
}

// The page says that asking for less time won't help a job that's short of machines.
pub proof fn less_time_frees_no_machine(scheduler: Scheduler, job: Job, requested: Request) {
  require scheduler.is_waiting(job)
  claim if Reason.too_wide.is_true(scheduler, job) or Reason.too_few_idle.is_true(scheduler, job) {
    not scheduler.can_start_now(job, requested)
  }

  (cluster, against) = (scheduler.cluster, scheduler.reserved_against(job))
  no_fewer_machines(
    machine => room.is_open(cluster, against, Job { ..job, requested }, machine),
    machine => stands_idle(cluster, machine),
  )
  no_fewer_machines(
    machine => stands_idle(cluster, machine),
    machine => not cluster.is_drained[machine],
  )
}
