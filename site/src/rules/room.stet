// Finds room for jobs: the earliest start for the top job, and the gaps that it leaves for others.
import ./cluster { Cluster }
import ./jobs { Job, Run }
import ./machines { Machine, all_machines, are_distinct, no_fewer_machines }
import ./minutes { Minute, Span }

part lemmas/room

// `start` moves up when other jobs end early, and only the administrator can move it back.
pub data Reservation { job: Job, machines: List<Machine>, start: Minute }
  where job.promised is not none

pub fn Reservation.span(self) -> Span { @job.span_from(@start) }

// The job could really start then, on those machines, however long the running jobs take.
pub spec fn Reservation.can_be_kept(self, cluster: Cluster) -> Bool {
  cluster.now <= @start
    and @machines.size == @job.width
    and are_distinct(@machines)
    and every machine in @machines { cluster.is_free(machine, @span()) }
}

// There's no room for the job any sooner.
pub spec fn Reservation.is_earliest(self, cluster: Cluster) -> Bool {
  every sooner: Minute {
    if cluster.now <= sooner < @start { not fits_at(cluster, @job, sooner) }
  }
}

// If a job could have a reserved machine from now until after the reserved start, it could as well
// have any that the top job has left over. So no exchange of machines would make more room.
pub spec fn Reservation.spares_the_best(self, cluster: Cluster) -> Bool {
  every until: Int {
    span = Span { from: cluster.now, to: until }
    if until > @start and any taken in @machines { cluster.is_free(taken, span) } {
      every spare: Machine {
        @machines.has(spare) or not cluster.is_free(spare, @span()) or cluster.is_free(spare, span)
      }
    }
  }
}

// Whether a job that had this machine for `span` would still be on it at the reserved start.
pub fn Reservation.blocks(self, machine: Machine, span: Span) -> Bool {
  @start < span.to and @machines.has(machine)
}

// The job could have this machine from now, without delaying the reservation if there is one.
pub spec fn is_open(cluster: Cluster, reserved: Reservation?, job: Job, machine: Machine) -> Bool {
  span = job.span_from(cluster.now)
  cluster.is_free(machine, span) and not (reserved is some(top) and top.blocks(machine, span))
}

pub spec fn fits_now(cluster: Cluster, reserved: Reservation?, job: Job) -> Bool {
  all_machines().count(machine => is_open(cluster, reserved, job, machine)) >= job.width
}

pub spec fn fits_at(cluster: Cluster, job: Job, start: Minute) -> Bool {
  all_machines().count(machine => cluster.is_free(machine, job.span_from(start))) >= job.width
}

// The job could start now and the top job at its reserved start, whichever machines are reserved.
pub spec fn is_room_for_both(cluster: Cluster, top: Reservation, job: Job) -> Bool {
  span = job.span_from(cluster.now)
  usable = all_machines()
    .count(machine => cluster.is_free(machine, span) or cluster.is_free(machine, top.span()))
  fits_now(cluster, none, job) and (span.to <= top.start or usable >= job.width + top.job.width)
}

pub spec fn is_too_wide(cluster: Cluster, job: Job) -> Bool {
  all_machines().count(machine => not cluster.is_drained[machine]) < job.width
}

pub fn free_machines(cluster: Cluster, span: Span) -> List<Machine> {
  claim every machine: Machine { result.has(machine) == cluster.is_free(machine, span) }
  claim are_distinct(result)

  all_machines().filter(machine => cluster.is_free(machine, span))
}

pub fn has_room(cluster: Cluster, job: Job, start: Minute) -> Bool {
  claim result == fits_at(cluster, job, start)
  claim if start == cluster.now { result == fits_now(cluster, none, job) }

  prove if start == cluster.now {
    all_machines().count(machine => cluster.is_free(machine, job.span_from(start)))
      == all_machines().count(machine => is_open(cluster, none, job, machine))
  }

  free_machines(cluster, job.span_from(start)).size >= job.width
}

// Whether the top job would have room at its reserved start, on any machines, beside this run.
pub fn leaves_room(cluster: Cluster, top: Reservation, run: Run) -> Bool {
  left = free_machines(cluster, top.span())
    .count(machine => run.span().to <= top.start or not run.machines.has(machine))
  left >= top.job.width
}

// This is none if too many machines are drained for the job ever to fit.
pub fn earliest_start(cluster: Cluster, job: Job) -> Minute? {
  claim (result is none) == is_too_wide(cluster, job)
  claim if result is some(start) { start >= cluster.now and has_room(cluster, job, start) }
  claim every other: Minute {
    if other >= cluster.now and has_room(cluster, job, other) {
      result is some(start) and start <= other
    }
  }

  // Room only appears when a job or some maintenance ends, so those are the only minutes to try.
  var start: Minute = cluster.now
  while not has_room(cluster, job, start) {
    // No earlier minute has room.
    invariant every other: Minute {
      if cluster.now <= other < start { not has_room(cluster, job, other) }
    }

    prove every other: Minute {
      if start <= other and nothing_ends(cluster, start, other) {
        not has_room(cluster, job, other)
      }
    } by {
      room_needs_an_end(cluster, job, start, other)
    }

    proof only_drains_are_forever(cluster, job, start)
    start = try next_end(cluster, start)
  }

  proof only_drains_are_forever(cluster, job, start)
  start
}

fn next_end(cluster: Cluster, after: Minute) -> Int? {
  claim if result is some(end) { end > after }
  claim every until: Minute {
    if result is none or (result is some(end) and until < end) {
      nothing_ends(cluster, after, until)
    }
  }

  ends =
    cluster.running.map(run => run.span().to) + cluster.maintenance.map(booking => booking.span.to)
  ends.filter(end => end > after).min()
}

// A job that has to wait reserves the machines that are busy now, and then those with the soonest
// maintenance. That leaves other jobs the ones that they could have for longest.
pub fn reserve(cluster: Cluster, take job: Job, start: Minute) -> Reservation {
  proved require cluster.now <= start and has_room(cluster, job, start)
  claim result.can_be_kept(cluster)
  claim if start > cluster.now { result.spares_the_best(cluster) }
  claim result.job == (old job).with_promise(start) and result.start == start

  var chosen = free_machines(cluster, job.span_from(start))
  if start > cluster.now { chosen.sort_by(machine => idle_until(cluster, machine)) }
  chosen.truncate(job.width)
  Reservation { job: job.with_promise(start), machines: chosen, start }
}

// A job that started on this machine now would have to end by then.
fn idle_until(cluster: Cluster, machine: Machine) -> Int {
  claim every until: Int {
    if until > cluster.now {
      cluster.is_free(machine, Span { from: cluster.now, to: until }) == (until <= result)
    }
  }

  if not cluster.is_idle(machine) { return cluster.now }
  ahead = cluster.maintenance.filter(
    booking => booking.machines.has(machine) and booking.span.to > cluster.now
  )
  ahead.map(booking => booking.span.from).min() else Int.max_value()
}

// The machines that a job could have for `span` without delaying the reservation.
pub fn gap(cluster: Cluster, reserved: Reservation, span: Span) -> List<Machine> {
  claim every machine: Machine {
    result.has(machine) == (cluster.is_free(machine, span) and not reserved.blocks(machine, span))
  }

  claim are_distinct(result)

  free_machines(cluster, span).filter(machine => not reserved.blocks(machine, span))
}

// Reserved machines are chosen first, since only a short job can use those.
pub fn place_in_gap(cluster: Cluster, reserved: Reservation, job: Job) -> List<Machine>? {
  spec span = job.span_from(cluster.now)
  claim (result is none) == (gap(cluster, reserved, span).size < job.width)
  claim (result is none) == not fits_now(cluster, reserved, job)
  claim if result is some(chosen) {
    chosen.size == job.width and are_distinct(chosen) and every machine in chosen {
      cluster.is_free(machine, span) and not reserved.blocks(machine, span)
    }
  }

  claim if result is some(chosen) and any machine in chosen { not reserved.machines.has(machine) } {
    every machine in reserved.machines {
      chosen.has(machine) or not cluster.is_free(machine, span) or reserved.blocks(machine, span)
    }
  }

  proof gap_is_what_is_open(cluster, reserved, job)
  var chosen = gap(cluster, reserved, job.span_from(cluster.now))
  if chosen.size < job.width { return none }
  chosen.sort_by(machine => not reserved.machines.has(machine))
  chosen.truncate(job.width)
  chosen
}
