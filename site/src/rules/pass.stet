// One pass of the scheduler. It goes down the ranking and starts jobs until one doesn't fit,
// reserves room for that one, and slips the rest into whatever gaps are left. pass/terms.stet
// defines the terms that the claims use.
import ./cluster { Cluster }
import ./jobs { Job, Run }
import ./machines { Machine, all_machines, no_fewer_machines }
import ./minutes { Minute }
import ./ranking { goes_before, outranks, ranked }
import ./room { Reservation, fits_now, is_open, is_too_wide }
import ./work { Work }

part pass/terms, lemmas/pass

// Returns the new reservation. The job that `held` the last one goes first, whatever its rank is
// now. Otherwise its own lab's gap jobs could raise that lab's usage, and so cost it its place.
pub fn schedule(edit cluster: Cluster, edit queue: List<Job>, held: Reservation?) -> Reservation? {
  spec turns = Turns { cluster: old cluster, held }

  // The brief's main promise: nothing that starts in a pass delays the top job's reserved start.
  claim if held is some(top) and top.can_be_kept(old cluster) { is_honored(top, cluster, result) }

  // The new reservation can be kept. It's for the earliest start, and wastes no room.
  claim if result is some(top) { top.can_be_kept(cluster) and cluster.now < top.start }
  claim if result is some(top) { top.spares_the_best(cluster) and top.is_earliest(cluster) }

  // No job loses its turn to one behind it, or is left waiting beside a gap that would hold it.
  claim turns.were_kept(cluster.running, queue, result)
  claim is_settled(cluster, queue, result)

  // A boosted job, or one that had to give up the reservation, keeps its precedence.
  claim if is_rightly_held(old cluster, old queue, held) { is_rightly_held(cluster, queue, result) }
  claim if has_no_ties(old queue, held) { has_no_ties(queue, result) }

  // No job is lost or starts twice.
  claim every id: Int {
    places(id, cluster, queue, result) == places(id, old cluster, old queue, held)
  }

  // A pass only starts jobs and reserves room. It changes nothing else.
  claim only_started(old cluster, cluster)
  claim are_from(old queue, held, cluster, queue, result)

  // It goes by requests, and never by how long a job really takes.
  claim never uses Work.minutes

  // The rest are steps towards `return_undoes_drain`, in scheduler/theorems.stet. A pass that
  // starts nothing leaves the cluster as it was, and the reservation with a top job that still
  // fits.
  claim if cluster.running.size == old cluster.running.size { identical(cluster, old cluster) }
  claim if held is some(top)
      and not is_too_wide(old cluster, top.job)
      and cluster.running.size == old cluster.running.size {
    result?.job == top.job
  }

  // If the job whose turn is first has to wait, it reserves before any other can take its room.
  // That's the job that held the reservation, or else one that goes before the rest of the queue.
  claim if held is some(top)
      and not is_too_wide(old cluster, top.job)
      and not fits_now(old cluster, none, top.job) {
    is_reserved_soonest(top.job, old cluster, result)
  }

  claim every first in old queue {
    if held is none
        and precedes_all(first, (old cluster).in_service(), old queue)
        and not fits_now(old cluster, none, first) {
      is_reserved_soonest(first, old cluster, result)
    }
  }

  line = ranked(cluster, queue)
  queue.clear()

  var reserved: Reservation? = none
  if held is some(top) {
    proof room.kept_reservation_has_room(cluster, top)
    proof turn_finds_its_room(turns, cluster, none, top.job)
    reserved = lead(edit cluster, edit queue, top.job)
  }

  for at, job in line {
    // No job further down the line can undo the promise to the one that held the reservation.
    invariant if held is some(top) and top.can_be_kept(old cluster) {
      is_honored(top, cluster, reserved)
    }

    invariant every id: Int {
      places(id, cluster, queue, reserved) == places(id, old cluster, line[..at], held)
    }

    // The reservation stays good, and on the right machines, while jobs start round it.
    invariant if reserved is some(top) { top.can_be_kept(cluster) and cluster.now < top.start }
    invariant if reserved is some(top) { top.spares_the_best(cluster) and top.is_earliest(cluster) }
    invariant only_started(old cluster, cluster)
    invariant are_from(old queue, held, cluster, queue, reserved)

    // Nothing happens before the turn of the job that goes before all the others.
    invariant every first in old queue {
      if held is none
          and precedes_all(first, (old cluster).in_service(), old queue)
          and not fits_now(old cluster, none, first) {
        if line[..at].has(first) {
          is_reserved_soonest(first, old cluster, reserved)
        } else {
          reserved is none and identical(cluster, old cluster)
        }
      }
    }

    // Nobody has jumped the queue so far, nor gone before a job whose turn is still to come.
    invariant turns.were_kept(cluster.running, queue, reserved)
    invariant every next in at..line.size {
      (if reserved is some(top) { not turns.is_ahead(line[next], top.job) } else { true })
        and every run in cluster.running {
          turns.cluster.running.has(run) or not turns.is_ahead(line[next], run.job)
        }
    }

    spec running = cluster.running
    proof turn_finds_its_room(turns, cluster, reserved, job)
    if reserved is some(top) {
      if not slip_in(edit cluster, top, job) { queue.push(job) }
    } else {
      reserved = lead(edit cluster, edit queue, job)
      if reserved is some(top) {
        proof promise_makes_no_room(turns, cluster.running, job, top.start)
      }
    }

    proof starts_make_no_room(turns, running, cluster.running)
  }

  proof room_left_was_there_before(turns, cluster)
  reserved
}

// A pass after the administrator's change. A job only gives up its reservation if it no longer fits
// in the cluster, or to one that does, and that has a later boost or had the reservation earlier.
pub fn replan(edit cluster: Cluster, edit queue: List<Job>, held: Reservation?) -> Reservation? {
  // The top job isn't delayed, unless the change took its room or let another job go before it.
  claim if held is some(top)
      and top.can_be_kept(old cluster)
      and is_rightly_held(old cluster, old queue, held) {
    is_honored(top, cluster, result)
  }

  // An unboosted top job that still fits only loses the reservation to one that goes before it.
  claim if held is some(top)
      and not top.job.is_boosted()
      and has_no_ties(old queue, held)
      and places(top.job.id, old cluster, old queue, held) == 1 {
    is_passed_fairly(top.job, old queue, cluster, queue, result)
  }

  // The new reservation can be kept. It's for the earliest start, and wastes no room.
  claim if result is some(top) {
    top.can_be_kept(cluster) and cluster.now < top.start and top.spares_the_best(cluster)
  }

  claim if result is some(top) { top.is_earliest(cluster) }

  // No job is left waiting beside a gap that would hold it.
  claim is_settled(cluster, queue, result)

  // A job with a later boost, or that gave up the reservation first, has it as soon as it fits.
  claim is_rightly_held(cluster, queue, result)
  claim if has_no_ties(old queue, held) { has_no_ties(queue, result) }

  // No job is lost or starts twice.
  claim every id: Int {
    places(id, cluster, queue, result) == places(id, old cluster, old queue, held)
  }

  // Her drains and bookings stand. If no job had the reservation, no waiting job is changed either.
  claim cluster.maintenance == old cluster.maintenance
    and cluster.is_drained == old cluster.is_drained
  claim if held is none { are_from(old queue, none, cluster, queue, result) }

  // The rest are steps towards `return_undoes_drain`, in scheduler/theorems.stet. This one is for
  // the return: if the job that has the next turn has to wait, it gets the reservation.
  claim every first: Job {
    if has_next_turn(first, cluster.in_service(), old queue, held)
        and has_no_ties(old queue, held)
        and not fits_now(old cluster, none, first) {
      is_reserved_soonest(first, old cluster, result)
    }
  }

  // These are for the drain: if it starts nothing, the cluster is as it was, and the top job would
  // still have the next turn with `most` machines in service.
  claim if cluster.running.size == old cluster.running.size { identical(cluster, old cluster) }
  claim every most: Int {
    if held is some(top)
        and cluster.running.size == old cluster.running.size
        and most >= cluster.in_service()
        and top.job.width <= most
        and has_no_ties(old queue, held)
        and places(top.job.id, old cluster, old queue, held) == 1
        and every job in old queue { job.width > most or not goes_before(job, top.job) } {
      has_next_turn(top.job, most, queue, result)
    }
  }

  if held is some(top) {
    proof room.kept_reservation_fits(cluster, top)
  }

  in_service = cluster.in_service()
  if held is some(top)
      and (top.job.width > in_service
        or queue.any(job => job.precedence() < top.job.precedence() and job.width <= in_service)) {
    requeue(edit queue, top.job)
    spec line = queue
    reserved = schedule(edit cluster, edit queue, none)
    proof only_precedence_overtakes(top.job, old queue, line, cluster, queue, reserved)
    proof requeued_job_stays_first(top.job, old queue, line, cluster, queue, reserved)
    return reserved
  }

  schedule(edit cluster, edit queue, held)
}

// Puts back the job that had the reservation. Unless it owed that to a boost, it stays ahead of
// every unboosted job that hasn't had it before, whatever happens to its lab's usage.
pub fn requeue(edit queue: List<Job>, job: Job) {
  claim is_requeued(job, old queue, queue)
  claim every id: Int {
    queue.count(other => other.id == id)
      == (old queue).count(other => other.id == id) + Int(job.id == id)
  }

  latest = queue.map(other => other.displaced).max() else 0
  gains_a_place = job.displaced == 0 and not job.is_boosted()
  queue.push(if gains_a_place { Job { ..job, displaced: latest + 1 } } else { job })
}

// Starts the top job, or else reserves its earliest start. One that can never fit is passed over.
fn lead(edit cluster: Cluster, edit queue: List<Job>, job: Job) -> Reservation? {
  claim only_started(old cluster, cluster)
  claim every run in cluster.running { (old cluster.running).has(run) or run.job == job }
  claim identical(queue, if is_too_wide(old cluster, job) { old queue + [job] } else { old queue })
  claim if result is some(top) { top.can_be_kept(cluster) and cluster.now < top.start }
  claim if result is some(top) { top.spares_the_best(cluster) and top.is_earliest(cluster) }
  claim if result is some(top) {
    top.job == job.with_promise(top.start)
      and identical(cluster, old cluster)
      and not fits_now(cluster, none, job)
  }

  claim every id: Int {
    places(id, cluster, queue, result)
      == places(id, old cluster, old queue, none) + Int(job.id == id)
  }

  start = room.earliest_start(cluster, job) else {
    queue.push(job)
    return none
  }

  top = room.reserve(cluster, job, start)
  if start > cluster.now { return top }
  cluster.start(Run { job, machines: top.machines, start, entry: :top })
  none
}

// Starts the job now if there's a gap for it, and returns whether there was.
pub fn slip_in(edit cluster: Cluster, top: Reservation, job: Job) -> Bool {
  // A job that's slipped into a gap never delays the reserved start of the top job.
  claim if top.can_be_kept(old cluster) { top.can_be_kept(cluster) }
  claim if top.can_be_kept(old cluster) and top.spares_the_best(old cluster) {
    top.spares_the_best(cluster)
  }

  claim if top.is_earliest(old cluster) { top.is_earliest(cluster) }
  claim only_started(old cluster, cluster)
  claim every run in cluster.running {
    (old cluster.running).has(run) or (run.job == job and run.entry == :gap(top.job.id))
  }

  claim result == fits_now(old cluster, top, job)
  claim result == (room.gap(old cluster, top, job.span_from(old cluster.now)).size >= job.width)
  claim if result {
    any run in cluster.running { run.job == job }
  }

  claim every id: Int {
    cluster.times_started(id) == (old cluster).times_started(id) + Int(result and job.id == id)
  }

  machines = room.place_in_gap(cluster, top, job) else return false
  cluster.start(Run { job, machines, start: cluster.now, entry: :gap(top.job.id) })
  true
}
