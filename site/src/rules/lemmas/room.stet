part of room

spec fn nothing_ends(cluster: Cluster, after: Minute, until: Minute) -> Bool {
  (every run in cluster.running { not (after < run.span().to <= until) })
    and every booking in cluster.maintenance { not (after < booking.span.to <= until) }
}

// If nothing ends in between, a machine that's free at the later minute is free at the earlier.
proof fn room_needs_an_end(cluster: Cluster, job: Job, earlier: Minute, later: Minute) {
  require earlier <= later and nothing_ends(cluster, earlier, later)
  claim if has_room(cluster, job, later) { has_room(cluster, job, earlier) }

  pigeonhole(
    free_machines(cluster, job.span_from(later)),
    machine => machine,
    free_machines(cluster, job.span_from(earlier)),
  )
}

pub proof fn kept_reservation_has_room(cluster: Cluster, top: Reservation) {
  claim if top.can_be_kept(cluster) { has_room(cluster, top.job, top.start) }

  if top.can_be_kept(cluster) {
    pigeonhole(top.machines, machine => machine, free_machines(cluster, top.span()))
  }
}
