part of pass

// All that has happened in between is that jobs have started.
spec fn only_started(before: Cluster, after: Cluster) -> Bool {
  after.now == before.now
    and after.maintenance == before.maintenance
    and after.is_drained == before.is_drained
    and every run in before.running { after.running.has(run) }
}

// Until a job's turn comes, nothing that started ranks behind it, so it gets all the room it's due.
proof fn turn_finds_its_room(turns: Turns, at_turn: Cluster, reserved: Reservation?, job: Job) {
  require only_started(turns.cluster, at_turn)
  require every run in at_turn.running {
    turns.cluster.running.has(run) or not turns.is_ahead(job, run.job)
  }

  claim if turns.had_room(at_turn.running, reserved, job) { fits_now(at_turn, reserved, job) }

  no_fewer_machines(
    machine => turns.was_open(at_turn.running, reserved, job, machine),
    machine => is_open(at_turn, reserved, job, machine),
  )
}

proof fn starts_make_no_room(turns: Turns, earlier: [Run], later: [Run]) {
  require every run in earlier { later.has(run) }
  claim every reserved: Reservation? {
    every job: Job {
      if turns.had_room(later, reserved, job) { turns.had_room(earlier, reserved, job) }
    }
  }
}

proof fn room_left_was_there_before(turns: Turns, after: Cluster) {
  require only_started(turns.cluster, after)
  claim every reserved: Reservation? {
    every job: Job {
      if fits_now(after, reserved, job) { turns.had_room(after.running, reserved, job) }
    }
  } by {
    no_fewer_machines(
      machine => is_open(after, reserved, job, machine),
      machine => turns.was_open(after.running, reserved, job, machine),
    )
  }
}

// Of the jobs in the queue, this one was the last to give up the reservation.
pub spec fn is_last_displaced(id: Int, queue: [Job]) -> Bool {
  every job in queue {
    every other in queue {
      job.id != id or other.id == id or other.displaced < job.displaced
    }
  }
}
