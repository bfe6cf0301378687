part of room

spec fn nothing_ends(cluster: Cluster, after: Minute, until: Minute) -> Bool {
  (every run in cluster.running { not (after < run.span().to <= until) })
    and every booking in cluster.maintenance { not (after < booking.span.to <= until) }
}

// If nothing ends in between, a machine that's free at the later minute is free at the earlier.
proof fn room_needs_an_end(cluster: Cluster, job: Job, earlier: Minute, later: Minute) {
  require earlier <= later and nothing_ends(cluster, earlier, later)
  claim if has_room(cluster, job, later) { has_room(cluster, job, earlier) }

  pigeonhole(
    free_machines(cluster, job.span_from(later)),
    machine => machine,
    free_machines(cluster, job.span_from(earlier)),
  )
}

pub proof fn kept_reservation_has_room(cluster: Cluster, top: Reservation) {
  claim if top.can_be_kept(cluster) { has_room(cluster, top.job, top.start) }

  if top.can_be_kept(cluster) {
    pigeonhole(top.machines, machine => machine, free_machines(cluster, top.span()))
  }
}

// Once everything has ended, a job has room unless too many machines are drained.
proof fn only_drains_are_forever(cluster: Cluster, job: Job, start: Minute) {
  spec is_all_over = (every run in cluster.running { run.span().to <= start })
    and every booking in cluster.maintenance { booking.span.to <= start }
  claim if has_room(cluster, job, start) { not is_too_wide(cluster, job) }
  claim if is_all_over and not has_room(cluster, job, start) { is_too_wide(cluster, job) }

  span = job.span_from(start)
  no_fewer_machines(
    machine => cluster.is_free(machine, span),
    machine => not cluster.is_drained[machine],
  )
  if is_all_over {
    no_fewer_machines(
      machine => not cluster.is_drained[machine],
      machine => cluster.is_free(machine, span),
    )
  }
}

pub proof fn gap_is_what_is_open(cluster: Cluster, top: Reservation, job: Job) {
  spec found = gap(cluster, top, job.span_from(cluster.now))
  claim found.size == all_machines().count(machine => is_open(cluster, top, job, machine))
}

pub proof fn spare_machines_suffice(cluster: Cluster, top: Reservation, job: Job) {
  require top.can_be_kept(cluster) and top.spares_the_best(cluster)
  claim if is_room_for_both(cluster, top, job) { fits_now(cluster, top, job) }

  span = job.span_from(cluster.now)
  if span.to > top.start and any taken in top.machines { cluster.is_free(taken, span) } {
    // The job can have all that the top job left over, so each usable machine is open or reserved.
    no_fewer_machines(
      machine => cluster.is_free(machine, span) or cluster.is_free(machine, top.span()),
      machine => is_open(cluster, top, job, machine) or top.machines.has(machine),
    )
    pigeonhole(
      all_machines().filter(machine => top.machines.has(machine)),
      machine => machine,
      top.machines,
    )
  } else {
    // The reservation takes nothing that the job could have had.
    no_fewer_machines(
      machine => is_open(cluster, none, job, machine),
      machine => is_open(cluster, top, job, machine),
    )
  }
}

pub proof fn kept_reservation_fits(cluster: Cluster, top: Reservation) {
  claim if top.can_be_kept(cluster) { not is_too_wide(cluster, top.job) }

  kept_reservation_has_room(cluster, top)
  only_drains_are_forever(cluster, top.job, top.start)
}

// From now on, no machine is free that wasn't before.
pub spec fn has_freed_nothing(before: Cluster, after: Cluster) -> Bool {
  before.now <= after.now and every machine: Machine {
    every span: Span {
      if after.now <= span.from and after.is_free(machine, span) { before.is_free(machine, span) }
    }
  }
}

pub proof fn room_needs_freeing(before: Cluster, after: Cluster, job: Job) {
  claim every start: Minute {
    if has_freed_nothing(before, after) and after.now <= start and fits_at(after, job, start) {
      fits_at(before, job, start)
    }
  }
}

// If the only time that has been taken is this run's, the room that it leaves is really there.
pub proof fn room_is_left(before: Cluster, after: Cluster, top: Reservation, run: Run) {
  require after.maintenance == before.maintenance and after.is_drained == before.is_drained
  require every other in after.running { other == run or before.running.has(other) }
  claim if leaves_room(before, top, run) { has_room(after, top.job, top.start) }

  no_fewer_machines(
    machine => before.is_free(machine, top.span())
      and (run.span().to <= top.start or not run.machines.has(machine)),
    machine => after.is_free(machine, top.span()),
  )
}

// The old reservation wasted no room, so moving it to other machines lets no job start.
pub proof fn moving_makes_no_gap(
  before: Cluster,
  held: Reservation,
  after: Cluster,
  moved: Reservation,
) {
  require held.can_be_kept(before) and held.spares_the_best(before) and moved.can_be_kept(after)
  require after.now == before.now and has_freed_nothing(before, after)
  require moved.job == held.job and moved.start == held.start
  claim every job: Job {
    if fits_now(after, moved, job) { fits_now(before, held, job) }
  } by {
    span = job.span_from(before.now)
    spare_machines_suffice(before, held, job)

    // The job's machines and the moved reservation's were all usable before, so both had room.
    no_fewer_machines(
      machine => is_open(after, moved, job, machine) or moved.machines.has(machine),
      machine => before.is_free(machine, span) or before.is_free(machine, held.span()),
    )
    if span.to > held.start {
      reserved_machines_are_extra(moved, machine => is_open(after, moved, job, machine))
    }
  }
}

proof fn reserved_machines_are_extra(top: Reservation, is_usable: fn(Machine) -> Bool) {
  require are_distinct(top.machines) and every machine in top.machines { not is_usable(machine) }
  claim all_machines().count(machine => is_usable(machine) or top.machines.has(machine))
    >= all_machines().count(is_usable) + top.machines.size

  prove every machine: Machine { all_machines()[machine] == machine }

  reserved = all_machines().filter(machine => top.machines.has(machine))
  pigeonhole(top.machines, machine => machine, reserved)
}
