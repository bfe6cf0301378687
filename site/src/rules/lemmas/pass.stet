part of pass

// All that has happened in between is that jobs have started.
spec fn only_started(before: Cluster, after: Cluster) -> Bool {
  after.now == before.now
    and after.maintenance == before.maintenance
    and after.is_drained == before.is_drained
    and every run in before.running { after.running.has(run) }
}

// Until a job's turn comes, nothing that started ranks behind it, so it gets all the room it's due.
proof fn turn_finds_its_room(turns: Turns, at_turn: Cluster, reserved: Reservation?, job: Job) {
  require only_started(turns.cluster, at_turn)
  require every run in at_turn.running {
    turns.cluster.running.has(run) or not turns.is_ahead(job, run.job)
  }

  claim if turns.had_room(at_turn.running, reserved, job) { fits_now(at_turn, reserved, job) }

  no_fewer_machines(
    machine => turns.was_open(at_turn.running, reserved, job, machine),
    machine => is_open(at_turn, reserved, job, machine),
  )
}

proof fn starts_make_no_room(turns: Turns, earlier: [Run], later: [Run]) {
  require every run in earlier { later.has(run) }
  claim every reserved: Reservation? {
    every job: Job {
      if turns.had_room(later, reserved, job) { turns.had_room(earlier, reserved, job) }
    }
  }
}

proof fn room_left_was_there_before(turns: Turns, after: Cluster) {
  require only_started(turns.cluster, after)
  claim every reserved: Reservation? {
    every job: Job {
      if fits_now(after, reserved, job) { turns.had_room(after.running, reserved, job) }
    }
  } by {
    no_fewer_machines(
      machine => is_open(after, reserved, job, machine),
      machine => turns.was_open(after.running, reserved, job, machine),
    )
  }
}

// No two waiting jobs have the same boost, or the same place among those that gave up the
// reservation.
pub spec fn has_no_ties(queue: [Job], reserved: Reservation?) -> Bool {
  (every job in queue {
    every other in queue { are_untied(job, other) }
  })
    and if reserved is some(top) {
      are_untied(top.job, top.job) and every job in queue { are_untied(job, top.job) }
    } else {
      true
    }
}

spec fn are_untied(job: Job, other: Job) -> Bool {
  job.boost >= 0
    and job.displaced >= 0
    and (job.id == other.id
      or ((job.boost == 0 or job.boost != other.boost)
        and (job.displaced == 0 or job.displaced != other.displaced)))
}

proof fn promise_makes_no_room(turns: Turns, running: [Run], job: Job, start: Minute) {
  claim if turns.had_room(running, none, job.with_promise(start)) {
    turns.had_room(running, none, job)
  }

  no_fewer_machines(
    machine => turns.was_open(running, none, job.with_promise(start), machine),
    machine => turns.was_open(running, none, job, machine),
  )
}

// The job has joined the end of the queue. Unless it's boosted or already had a place among those
// that gave up the reservation, it now has the last.
pub spec fn is_requeued(job: Job, before: [Job], after: [Job]) -> Bool {
  back = after.last() else return false
  after == before + [back]
    and back == Job { ..job, displaced: back.displaced }
    and if job.is_boosted() or job.displaced != 0 {
      back.displaced == job.displaced
    } else {
      (back.displaced == 1 or any other in before { back.displaced == other.displaced + 1 })
        and every other in before { other.displaced < back.displaced }
    }
}

// With no ties, a job that has a place is never behind another because of its lab's usage.
proof fn only_precedence_overtakes(
  job: Job,
  others: [Job],
  line: [Job],
  cluster: Cluster,
  queue: [Job],
  reserved: Reservation?,
) {
  require is_requeued(job, others, line) and are_from(line, none, cluster, queue, reserved)
  require is_settled(cluster, queue, reserved) and is_rightly_held(cluster, queue, reserved)
  claim if not job.is_boosted()
      and has_no_ties(line, none)
      and not others.any(other => other.id == job.id)
      and places(job.id, cluster, queue, reserved) <= 1 {
    is_passed_fairly(job, others, cluster, queue, reserved)
  }
}

spec fn is_same_request(job: Job, other: Job) -> Bool {
  job.id == other.id and job.width == other.width and job.requested == other.requested
}

// With this many machines in service, the job goes before all the others in the line that fit.
spec fn heads(job: Job, in_service: Int, line: [Job]) -> Bool {
  line.has(job) and job.width <= in_service and every other in line {
    other == job or other.width > in_service or goes_before(job, other)
  }
}

// With this many machines in service, the job would have the first turn.
pub spec fn is_first(first: Job, in_service: Int, queue: [Job], reserved: Reservation?) -> Bool {
  (reserved is some(top)
      and is_same_request(top.job, first)
      and first.width <= in_service
      and every job in queue { job.width > in_service or not goes_before(job, top.job) })
    or any job in queue {
      is_same_request(job, first)
        and heads(job, in_service, queue)
        and if reserved is some(top) { goes_before(job, top.job) } else { true }
    }
}

// The job has the reservation, for the earliest start that had room in this cluster.
pub spec fn is_reserved_first(job: Job, cluster: Cluster, reserved: Reservation?) -> Bool {
  reserved is some(top)
    and is_same_request(top.job, job)
    and top.can_be_kept(cluster)
    and top.is_earliest(cluster)
}

// A top job that has become too wide would be first again if there were room for it.
proof fn requeued_job_stays_first(
  job: Job,
  others: [Job],
  line: [Job],
  cluster: Cluster,
  queue: [Job],
  reserved: Reservation?,
) {
  require is_requeued(job, others, line) and are_from(line, none, cluster, queue, reserved)
  require if reserved is some(top) { top.can_be_kept(cluster) }
  claim every most: Int {
    if cluster.in_service() < job.width <= most
        and has_no_ties(line, none)
        and not others.any(other => other.id == job.id)
        and queue.count(other => other.id == job.id) + Int(reserved?.job.id == job.id) == 1
        and every other in others { other.width > most or not goes_before(other, job) } {
      is_first(job, most, queue, reserved)
    }
  } by {
    back = line[line.size - 1]
    prove heads(back, most, line)
    if reserved is some(top) { room.kept_reservation_fits(cluster, top) }

    prove queue.has(back)
  }
}
