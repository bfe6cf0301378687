part of scheduler

proof fn removal_leaves_the_rest(queue: [Job], gone: Int) {
  claim every id: Int {
    queue.filter(job => job.id != gone).count(job => job.id == id)
      == if id == gone { 0 } else { queue.count(job => job.id == id) }
  }

  if queue.size > 0 { removal_leaves_the_rest(queue[..queue.size - 1], gone) }
}

proof fn same_ids_count_alike(a: [Job], b: [Job]) {
  require a.size == b.size and every at in 0..a.size { a[at].id == b[at].id }
  claim every id: Int { a.count(job => job.id == id) == b.count(job => job.id == id) }

  if a.size > 0 { same_ids_count_alike(a[..a.size - 1], b[..b.size - 1]) }
}

spec fn is_quiet_minute(before: Cluster, after: Cluster) -> Bool {
  after.now == before.now + 1
    and after.is_drained == before.is_drained
    and (every run in before.running { after.running.has(run) })
    and every booking in before.maintenance {
      booking.span.to < after.now
        or (booking.span.to > after.now and after.maintenance.has(booking))
    }
}

proof fn gaps_only_shrink(before: Cluster, after: Cluster) {
  claim every reserved: Reservation? {
    every job: Job {
      if is_quiet_minute(before, after) and fits_now(after, reserved, job) {
        fits_now(before, reserved, job)
      }
    }
  } by {
    no_fewer_machines(
      machine => is_open(after, reserved, job, machine),
      machine => is_open(before, reserved, job, machine),
    )
  }
}

proof fn work_makes_no_room(
  before: Cluster,
  held: Reservation?,
  after: Cluster,
  reserved: Reservation?,
) {
  require after.now == before.now
  require every machine: Machine {
    every span: Span {
      if after.is_free(machine, span) { before.is_free(machine, span) }
    }
  }

  require held?.start == reserved?.start and held?.machines == reserved?.machines
  claim every job: Job {
    if fits_now(after, reserved, job.using_full_request()) { fits_now(before, held, job) }
  }
}

proof fn open_to_is_what_is_open(scheduler: Scheduler, job: Job) {
  spec fits = fits_now(scheduler.cluster, scheduler.reserved_against(job), job)
  claim fits == (scheduler.open_to(job).size >= job.width)
  claim if fits { not is_too_wide(scheduler.cluster, job) }

  (cluster, against) = (scheduler.cluster, scheduler.reserved_against(job))
  if against is some(top) {
    room.gap_is_what_is_open(cluster, top, job)
  } else {
    prove fits == room.has_room(cluster, job, cluster.now)
  }
}

pub proof fn no_waiting_job_fits(scheduler: Scheduler, job: Job) {
  claim if scheduler.is_waiting(job) {
    not fits_now(scheduler.cluster, scheduler.reserved_against(job), job)
  }

  open_to_is_what_is_open(scheduler, job)
  prove places(job.id, scheduler.cluster, scheduler.queue, scheduler.reserved) <= 1
}
