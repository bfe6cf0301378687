// The terms in which pass.stet states its claims. None of this is ever run.
part of pass

// The job that had this reservation has started in time, or has one that's no later.
pub spec fn is_honored(held: Reservation, cluster: Cluster, reserved: Reservation?) -> Bool {
  (reserved is some(top) and top.job == held.job and top.start <= held.start)
    or any run in cluster.running { run.job == held.job and run.start <= held.start }
}

// The places that a job is in: the queue, the reservation, and each run that it has ever had.
pub spec fn places(id: Int, cluster: Cluster, queue: [Job], reserved: Reservation?) -> Int {
  queue.count(job => job.id == id) + Int(reserved?.job.id == id) + cluster.times_started(id)
}

// No waiting job could start now, and unless all are too wide, one of them has the reservation.
pub spec fn is_settled(cluster: Cluster, queue: [Job], reserved: Reservation?) -> Bool {
  (if reserved is some(top) { not fits_now(cluster, none, top.job) } else { true })
    and every job in queue {
      is_too_wide(cluster, job) or (reserved is not none and not fits_now(cluster, reserved, job))
    }
}

// No job that fits is waiting for a reservation that it should have taken.
pub spec fn is_rightly_held(cluster: Cluster, queue: [Job], reserved: Reservation?) -> Bool {
  top = reserved else return true
  every job in queue { is_too_wide(cluster, job) or not goes_before(job, top.job) }
}

// No two waiting jobs have the same boost, or the same place among those that gave up the
// reservation.
pub spec fn has_no_ties(queue: [Job], reserved: Reservation?) -> Bool {
  (every job in queue {
    every other in queue { are_untied(job, other) }
  })
    and if reserved is some(top) {
      are_untied(top.job, top.job) and every job in queue { are_untied(job, top.job) }
    } else {
      true
    }
}

spec fn are_untied(job: Job, other: Job) -> Bool {
  job.boost >= 0
    and job.displaced >= 0
    and (job.id == other.id
      or ((job.boost == 0 or job.boost != other.boost)
        and (job.displaced == 0 or job.displaced != other.displaced)))
}

// If this job is in the queue, either it's too wide or the reservation is with one of the `others`
// that goes before it.
pub spec fn is_passed_fairly(
  job: Job,
  others: [Job],
  cluster: Cluster,
  queue: [Job],
  reserved: Reservation?,
) -> Bool {
  every waiter in queue {
    waiter.id != job.id
      or is_too_wide(cluster, waiter)
      or (reserved is some(top)
        and goes_before(top.job, job)
        and any other in others { other.with_promise(top.start) == top.job })
  }
}

// A pass changes no waiting job, but for its first promise. It only sends the top one back to the
// queue if it's too wide.
pub spec fn are_from(
  before: [Job],
  held: Reservation?,
  cluster: Cluster,
  queue: [Job],
  reserved: Reservation?,
) -> Bool {
  (if reserved is some(top) {
    held?.job == top.job or any job in before { job.with_promise(top.start) == top.job }
  } else {
    true
  })
    and every job in queue {
      before.has(job) or (held?.job == job and is_too_wide(cluster, job))
    }
}

// All that has happened in between is that jobs have started.
spec fn only_started(before: Cluster, after: Cluster) -> Bool {
  after.now == before.now
    and after.maintenance == before.maintenance
    and after.is_drained == before.is_drained
    and every run in before.running { after.running.has(run) }
}

// The job has joined the end of the queue. Unless it's boosted or already had a place among those
// that gave up the reservation, it now has the last.
pub spec fn is_requeued(job: Job, before: [Job], after: [Job]) -> Bool {
  back = after.last() else return false
  after == before + [back]
    and back == Job { ..job, displaced: back.displaced }
    and if job.is_boosted() or job.displaced != 0 {
      back.displaced == job.displaced
    } else {
      (back.displaced == 1 or any other in before { back.displaced == other.displaced + 1 })
        and every other in before { other.displaced < back.displaced }
    }
}

// How things stood as a pass began, which decides the order of its turns.
spec data Turns { cluster: Cluster, held: Reservation? }

spec fn Turns.is_ahead(self, job: Job, other: Job) -> Bool {
  @held?.job != other and outranks(@cluster, job, other)
}

// The machine was open to the job, and wasn't taken by any that was due to go before it.
spec fn Turns.was_open(
  self,
  running: [Run],
  reserved: Reservation?,
  job: Job,
  machine: Machine,
) -> Bool {
  is_open(@cluster, reserved, job, machine)
    and running.all(run => not run.machines.has(machine) or @is_ahead(job, run.job))
}

spec fn Turns.had_room(self, running: [Run], reserved: Reservation?, job: Job) -> Bool {
  opaque
  all_machines().count(machine => @was_open(running, reserved, job, machine)) >= job.width
}

// Nobody has jumped the queue.
spec fn Turns.were_kept(self, running: [Run], queue: [Job], reserved: Reservation?) -> Bool {
  top = reserved else return every job in queue { is_too_wide(@cluster, job) }

  // The top job would wait even without the jobs behind it, which have only started in its gaps.
  not @had_room(running, none, top.job)
    and (every run in running {
      @cluster.running.has(run) or not @is_ahead(top.job, run.job) or run.entry == :gap(top.job.id)
    })
    // The others rank behind it, and each would wait even without the jobs behind itself.
    and every job in queue {
      is_too_wide(@cluster, job)
        or not (@is_ahead(job, top.job) or @had_room(running, reserved, job))
    }
}

// The remaining terms are only for the steps towards `return_undoes_drain`.

// With this many machines in service, the job goes before all the others in the line that fit.
spec fn precedes_all(job: Job, in_service: Int, line: [Job]) -> Bool {
  line.has(job) and job.width <= in_service and every other in line {
    other == job or other.width > in_service or goes_before(job, other)
  }
}

// With this many machines in service, the job would have the next turn, whether it has the
// reservation now or is in the queue.
pub spec fn has_next_turn(
  first: Job,
  in_service: Int,
  queue: [Job],
  reserved: Reservation?,
) -> Bool {
  (reserved is some(top)
      and is_same_request(top.job, first)
      and first.width <= in_service
      and every job in queue { job.width > in_service or not goes_before(job, top.job) })
    or any job in queue {
      is_same_request(job, first)
        and precedes_all(job, in_service, queue)
        and if reserved is some(top) { goes_before(job, top.job) } else { true }
    }
}

// The job has the reservation, for the earliest start that had room in this cluster.
pub spec fn is_reserved_soonest(job: Job, cluster: Cluster, reserved: Reservation?) -> Bool {
  reserved is some(top)
    and is_same_request(top.job, job)
    and top.can_be_kept(cluster)
    and top.is_earliest(cluster)
}

spec fn is_same_request(job: Job, other: Job) -> Bool {
  job.id == other.id and job.width == other.width and job.requested == other.requested
}
