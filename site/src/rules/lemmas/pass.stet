part of pass

// Until a job's turn comes, nothing that started ranks behind it, so it gets all the room it's due.
proof fn turn_finds_its_room(turns: Turns, at_turn: Cluster, reserved: Reservation?, job: Job) {
  require only_started(turns.cluster, at_turn)
  require every run in at_turn.running {
    turns.cluster.running.has(run) or not turns.is_ahead(job, run.job)
  }

  claim if turns.had_room(at_turn.running, reserved, job) { fits_now(at_turn, reserved, job) }

  no_fewer_machines(
    machine => turns.was_open(at_turn.running, reserved, job, machine),
    machine => is_open(at_turn, reserved, job, machine),
  )
}

proof fn starts_make_no_room(turns: Turns, earlier: [Run], later: [Run]) {
  require every run in earlier { later.has(run) }
  claim every reserved: Reservation? {
    every job: Job {
      if turns.had_room(later, reserved, job) { turns.had_room(earlier, reserved, job) }
    }
  }
}

proof fn room_left_was_there_before(turns: Turns, after: Cluster) {
  require only_started(turns.cluster, after)
  claim every reserved: Reservation? {
    every job: Job {
      if fits_now(after, reserved, job) { turns.had_room(after.running, reserved, job) }
    }
  } by {
    no_fewer_machines(
      machine => is_open(after, reserved, job, machine),
      machine => turns.was_open(after.running, reserved, job, machine),
    )
  }
}

proof fn promise_makes_no_room(turns: Turns, running: [Run], job: Job, start: Minute) {
  claim if turns.had_room(running, none, job.with_promise(start)) {
    turns.had_room(running, none, job)
  }

  no_fewer_machines(
    machine => turns.was_open(running, none, job.with_promise(start), machine),
    machine => turns.was_open(running, none, job, machine),
  )
}

// With no ties, a job that has a place is never behind another because of its lab's usage.
proof fn only_precedence_overtakes(
  job: Job,
  others: [Job],
  line: [Job],
  cluster: Cluster,
  queue: [Job],
  reserved: Reservation?,
) {
  require is_requeued(job, others, line) and are_from(line, none, cluster, queue, reserved)
  require is_settled(cluster, queue, reserved) and is_rightly_held(cluster, queue, reserved)
  claim if not job.is_boosted()
      and has_no_ties(line, none)
      and not others.any(other => other.id == job.id)
      and places(job.id, cluster, queue, reserved) <= 1 {
    is_passed_fairly(job, others, cluster, queue, reserved)
  }
}

// A top job that has become too wide would be first again if there were room for it.
proof fn requeued_job_stays_first(
  job: Job,
  others: [Job],
  line: [Job],
  cluster: Cluster,
  queue: [Job],
  reserved: Reservation?,
) {
  require is_requeued(job, others, line) and are_from(line, none, cluster, queue, reserved)
  require if reserved is some(top) { top.can_be_kept(cluster) }
  claim every most: Int {
    if cluster.in_service() < job.width <= most
        and has_no_ties(line, none)
        and not others.any(other => other.id == job.id)
        and queue.count(other => other.id == job.id) + Int(reserved?.job.id == job.id) == 1
        and every other in others { other.width > most or not goes_before(other, job) } {
      has_next_turn(job, most, queue, reserved)
    }
  } by {
    back = line[line.size - 1]
    prove precedes_all(back, most, line)
    if reserved is some(top) { room.kept_reservation_fits(cluster, top) }

    prove queue.has(back)
  }
}
