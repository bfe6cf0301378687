// One pass of the scheduler. It goes down the ranking and starts jobs until one doesn't fit,
// reserves room for that one, and slips the rest into whatever gaps are left.
import ./cluster { Cluster }
import ./jobs { Job, Run }
import ./minutes { Minute }
import ./ranking { ranked }
import ./room { Reservation }
import ./work { Work }

// The job that had this reservation has started in time, or has one that's no later.
pub spec fn is_honored(held: Reservation, cluster: Cluster, reserved: Reservation?) -> Bool {
  (reserved is some(top) and top.job == held.job and top.start <= held.start)
    or any run in cluster.running { run.job == held.job and run.start <= held.start }
}

// The places that a job is in: the queue, the reservation, and each run that it has ever had.
pub spec fn places(id: Int, cluster: Cluster, queue: [Job], reserved: Reservation?) -> Int {
  queue.count(job => job.id == id) + Int(reserved?.job.id == id) + cluster.times_started(id)
}

// Returns the new reservation. The job that `held` the last one goes first, whatever its rank is
// now. Otherwise its own lab's gap jobs could raise that lab's usage, and so cost it its place.
pub fn schedule(edit cluster: Cluster, edit queue: List<Job>, held: Reservation?) -> Reservation? {
  claim never uses Work.minutes
  claim cluster.now == old cluster.now
  claim cluster.maintenance == old cluster.maintenance
    and cluster.is_drained == old cluster.is_drained
  claim every run in old cluster.running { cluster.running.has(run) }
  claim if result is some(top) { top.can_be_kept(cluster) and cluster.now < top.start }
  claim if held is some(top) and top.can_be_kept(old cluster) { is_honored(top, cluster, result) }
  claim every id: Int {
    places(id, cluster, queue, result) == places(id, old cluster, old queue, held)
  }

  line = ranked(cluster, queue)
  queue.clear()

  var reserved: Reservation? = none
  if held is some(top) {
    proof room.kept_reservation_has_room(cluster, top)
    reserved = lead(edit cluster, edit queue, top.job, top.promised)
  }

  for at, job in line {
    // No job further down the line can undo the promise to the one that held the reservation.
    invariant if held is some(top) and top.can_be_kept(old cluster) {
      is_honored(top, cluster, reserved)
    }

    invariant every id: Int {
      places(id, cluster, queue, reserved) == places(id, old cluster, line[..at], held)
    }

    if reserved is some(top) {
      if not slip_in(edit cluster, top, job) { queue.push(job) }
    } else {
      reserved = lead(edit cluster, edit queue, job, 0)
    }
  }

  reserved
}

// A pass after the administrator's change. A job only loses its reservation to a later boost, and
// only if the boosted job can use it.
pub fn replan(edit cluster: Cluster, edit queue: List<Job>, held: Reservation?) -> Reservation? {
  if held is some(top)
      and queue.any(job => job.boost > top.job.boost and job.width <= cluster.in_service()) {
    queue.push(top.job)
    return schedule(edit cluster, edit queue, none)
  }

  schedule(edit cluster, edit queue, held)
}

// Starts the top job, or else reserves its earliest start. One that can never fit is passed over.
fn lead(edit cluster: Cluster, edit queue: List<Job>, job: Job, promised: Minute) -> Reservation? {
  claim every id: Int {
    places(id, cluster, queue, result)
      == places(id, old cluster, old queue, none) + Int(job.id == id)
  }

  start = room.earliest_start(cluster, job) else {
    queue.push(job)
    return none
  }

  top = room.reserve(cluster, job, start, max(start, promised))
  if start > cluster.now { return top }
  cluster.start(Run { job, machines: top.machines, start, entry: :top(top.promised) })
  none
}

// Starts the job now if there's a gap for it, and returns whether there was.
pub fn slip_in(edit cluster: Cluster, top: Reservation, job: Job) -> Bool {
  // A job that's slipped into a gap never delays the reserved start of the top job.
  claim if top.can_be_kept(old cluster) { top.can_be_kept(cluster) }
  claim result == (room.gap(old cluster, top, job.span_from(old cluster.now)).size >= job.width)
  claim if result {
    any run in cluster.running { run.job == job }
  }

  claim every id: Int {
    cluster.times_started(id) == (old cluster).times_started(id) + Int(result and job.id == id)
  }

  machines = room.place_in_gap(cluster, top, job) else return false
  cluster.start(Run { job, machines, start: cluster.now, entry: :gap(top.job.id) })
  true
}
