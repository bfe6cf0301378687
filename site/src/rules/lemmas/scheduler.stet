part of scheduler

proof fn removal_leaves_the_rest(queue: [Job], gone: Int) {
  claim every id: Int {
    queue.filter(job => job.id != gone).count(job => job.id == id)
      == if id == gone { 0 } else { queue.count(job => job.id == id) }
  }

  if queue.size > 0 { removal_leaves_the_rest(queue[..queue.size - 1], gone) }
}

proof fn same_ids_count_alike(a: [Job], b: [Job]) {
  require a.size == b.size and every at in 0..a.size { a[at].id == b[at].id }
  claim every id: Int { a.count(job => job.id == id) == b.count(job => job.id == id) }

  if a.size > 0 { same_ids_count_alike(a[..a.size - 1], b[..b.size - 1]) }
}

spec fn is_quiet_time(before: Cluster, after: Cluster) -> Bool {
  after.now > before.now
    and after.is_drained == before.is_drained
    and (every run in before.running { after.running.has(run) })
    and every booking in before.maintenance {
      booking.span.to <= before.now
        or (booking.span.to > after.now and after.maintenance.has(booking))
    }
}

proof fn gaps_only_shrink(before: Cluster, after: Cluster) {
  claim every reserved: Reservation? {
    every job: Job {
      if is_quiet_time(before, after) and fits_now(after, reserved, job) {
        fits_now(before, reserved, job)
      }
    }
  } by {
    no_fewer_machines(
      machine => is_open(after, reserved, job, machine),
      machine => is_open(before, reserved, job, machine),
    )
  }
}

// While nothing ends, the reserved machines stay the best ones to have reserved.
proof fn quiet_time_changes_no_choice(before: Cluster, after: Cluster, top: Reservation) {
  require top.spares_the_best(before) and after.now <= top.start
  require every run in after.running { before.running.has(run) }
  require every booking in after.maintenance { before.maintenance.has(booking) }
  claim if is_quiet_time(before, after) { top.spares_the_best(after) }

  if not is_quiet_time(before, after) { return }
  prove every machine: Machine {
    after.is_free(machine, top.span()) == before.is_free(machine, top.span())
  }

  // A machine that a job could have from now is one that it could have had from then.
  prove every until: Int {
    every machine: Machine {
      if until > after.now {
        after.is_free(machine, Span { from: after.now, to: until })
          == before.is_free(machine, Span { from: before.now, to: until })
      }
    }
  }
}

proof fn work_makes_no_room(
  guess: Guess,
  before: Cluster,
  held: Reservation?,
  after: Cluster,
  reserved: Reservation?,
) {
  require after.now == before.now
  require every machine: Machine {
    every span: Span {
      if after.is_free(machine, span) { before.is_free(machine, span) }
    }
  }

  require held?.start == reserved?.start and held?.machines == reserved?.machines
  claim every job: Job {
    if fits_now(after, reserved, job.assuming(guess)) { fits_now(before, held, job) }
  }
}

proof fn open_to_is_what_is_open(scheduler: Scheduler, job: Job) {
  spec fits = fits_now(scheduler.cluster, scheduler.reserved_against(job), job)
  claim fits == (scheduler.open_to(job).size >= job.width)
  claim if fits { not is_too_wide(scheduler.cluster, job) }

  (cluster, against) = (scheduler.cluster, scheduler.reserved_against(job))
  if against is some(top) {
    room.gap_is_what_is_open(cluster, top, job)
  } else {
    prove fits == room.has_room(cluster, job, cluster.now)
  }
}

pub proof fn no_waiting_job_fits(scheduler: Scheduler, job: Job) {
  claim if scheduler.is_waiting(job) {
    not fits_now(scheduler.cluster, scheduler.reserved_against(job), job)
  }

  open_to_is_what_is_open(scheduler, job)
  prove places(job.id, scheduler.cluster, scheduler.queue, scheduler.reserved) <= 1
}

// Wherever the job is in the line, it counts as having given up the reservation when it first did.
spec fn has_its_place(job: Job, line: [Job]) -> Bool {
  every other in line {
    other.id != job.id
      or (other.displaced != 0 and (job.displaced == 0 or other.displaced == job.displaced))
  }
}

// `line` is the queue once a boost has been given or removed, and before the pass that follows.
proof fn boosts_overtake_fairly(before: Scheduler, line: [Job], after: Scheduler) {
  require after.cluster.is_drained == before.cluster.is_drained
  require if before.reserved is some(held) and not held.job.is_boosted() {
    every job in line {
      job.id == held.job.id or not gave_up_first(job, held.job) or is_too_wide(before.cluster, job)
    }
  }

  require if before.reserved is some(held) and not held.job.is_boosted() {
    pass.is_passed_fairly(held.job, line, after.cluster, after.queue, after.reserved)
      or (has_its_place(held.job, line)
        and pass.are_from(line, none, after.cluster, after.queue, after.reserved))
  }

  claim after.is_only_overtaken_fairly(before)

  if before.reserved is some(held) {
    prove places(held.job.id, after.cluster, after.queue, after.reserved) <= 1
  }
}
