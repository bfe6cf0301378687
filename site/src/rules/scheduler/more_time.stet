// A running job can ask for more time, a step at a time, until it reaches a limit.
part of scheduler

// What keeps a running job from having more time.
pub type Limit = longest_request | maintenance(Maintenance) | reservation(job: Int, start: Int)

// What each limit tells the researcher. None of this mentions how long a job really takes.
spec fn Limit.is_true(self, scheduler: Scheduler, run: Run) -> Bool {
  match self {
    :longest_request => run.job.requested == 24 * 60
    :maintenance(booking) =>
      scheduler.cluster.maintenance.has(booking) and more_would_cross(run, booking)
    :reservation(id, start) => scheduler.reserved is some(top)
      and top.job.id == id
      and top.start == start
      and more_would_delay(scheduler.cluster, run, top)
  }
}

spec fn more_would_cross(run: Run, booking: Maintenance) -> Bool {
  run.start < booking.span.to
    and booking.span.from < run.start + run.job.requested + 15
    and any machine in run.machines { booking.machines.first <= machine <= booking.machines.last }
}

// The job would still be running at the reserved start, and too few other machines would be free.
spec fn more_would_delay(cluster: Cluster, run: Run, top: Reservation) -> Bool {
  others = all_machines()
    .count(machine => cluster.is_free(machine, top.span()) and not run.machines.has(machine))
  top.start < run.start + run.job.requested + 15 and others < top.job.width
}

// This is none if the job can have one step more.
pub fn Scheduler.limit_on(self, run: Run) -> Limit? {
  claim if result is some(limit) { limit.is_true(self, run) }
  claim every limit: Limit {
    if limit.is_true(self, run) { result is not none }
  }

  claim never uses Work.minutes

  longer = run.extended() else return :longest_request
  in_the_way = @cluster.maintenance.filter(booking => booking.crosses(longer))
  if in_the_way.min_by(booking => booking.span.from) is some(booking) {
    return :maintenance(booking)
  }

  top = try @reserved
  proof room.kept_reservation_has_room(@cluster, top)
  if room.leaves_room(@cluster, top, longer) { none } else { :reservation(top.job.id, top.start) }
}

// Adds a step to a running job's request. If the job isn't running or can't have more, it changes
// nothing and returns false.
pub fn Scheduler.extend(edit self, run: Run) -> Bool {
  claim result == old (@cluster.running.has(run) and @limit_on(run) is none)
  claim if not result { identical(self, old self) }
  claim never uses Work.minutes

  // Nothing has changed about the job but its request, and no other job has changed or started.
  claim @cluster.running.size == old @cluster.running.size and @queue == old @queue
  claim every at, was in old @cluster.running {
    requested = @cluster.running[at].job.requested
    @cluster.running[at] == Run { ..was, job: Job { ..was.job, requested } }
      and requested == was.job.requested + if result and was == run { 15 } else { 0 }
  }

  // The top job keeps its reserved start, maintenance keeps its time, and asking costs nothing.
  claim @reserved?.job == old @reserved?.job and @reserved?.start == old @reserved?.start
  claim @cluster.maintenance == old @cluster.maintenance
  claim every lab: Lab { @cluster.charged(lab) == (old @cluster).charged(lab) }

  if not @cluster.running.has(run) or @limit_on(run) is not none { return false }
  longer = run.extended() else panic("the longest request is a limit")
  @cluster.extend(run, longer)

  // More time frees no room, so there's nothing to start. But the top job may need other machines.
  if @reserved is some(top) {
    proof room.room_is_left(old @cluster, @cluster, top, longer)
    proof room.room_needs_freeing(old @cluster, @cluster, top.job)
    moved = room.reserve(@cluster, top.job, top.start)
    proof room.moving_makes_no_gap(old @cluster, top, @cluster, moved)
    @reserved = moved
  }

  true
}
