// What the administrator can do. Unlike a job in a gap, she may delay the top job, but only by a
// drain, maintenance or a boost.
part of scheduler

// Whatever the administrator does, an unboosted top job that still fits only loses the reservation
// to a boosted job, or to one that had it earlier and that was too wide until now.
spec fn Scheduler.is_only_overtaken_fairly(self, before: Scheduler) -> Bool {
  held = before.reserved else return true
  held.job.is_boosted() or every job in @queue {
    job.id != held.job.id
      or is_too_wide(@cluster, job)
      or (@reserved is some(top)
        and (top.job.boost > job.boost
          or (gave_up_first(top.job, held.job) and is_too_wide(before.cluster, top.job))))
  }
}

pub fn Scheduler.set_drained(edit self, machine: Machine, is_drained: Bool) {
  claim every other: Machine {
    @cluster.is_drained[other]
      == if other == machine { is_drained } else { old @cluster.is_drained[other] }
  }

  // A machine's return can only cost the top job by making room for one that goes before it.
  claim if not is_drained and is_rightly_held(@cluster, old @queue, old @reserved) {
    @does_not_delay(old self)
  }

  claim @is_only_overtaken_fairly(old self)

  if @reserved is some(top) {
    prove places(top.job.id, @cluster, @queue, top) == 1
    proof room.kept_reservation_fits(@cluster, top)
  }

  @cluster.set_drained(machine, is_drained)
  @reserved = replan(edit @cluster, edit @queue, @reserved)
}

// Refuses, and returns false, if a running job was given some of that time.
pub fn Scheduler.book(edit self, booking: Maintenance) -> Bool {
  claim result == not (old @cluster.running).any(run => booking.crosses(run))
  claim if result { @cluster.maintenance == old @cluster.maintenance + [booking] }
  claim if not result { identical(self, old self) }
  claim @is_only_overtaken_fairly(old self)

  if @reserved is some(top) {
    prove places(top.job.id, @cluster, @queue, top) == 1
  }

  if not @cluster.book(booking) { return false }
  @reserved = replan(edit @cluster, edit @queue, @reserved)
  true
}

pub fn Scheduler.cancel(edit self, booking: Maintenance) {
  claim @does_not_delay(old self)
  claim every other in old @cluster.maintenance {
    other == booking or @cluster.maintenance.has(other)
  }

  claim if booking.span.from >= @cluster.now {
    @cluster.maintenance == (old @cluster.maintenance).filter(other => other != booking)
  }

  // The past stays as it was, and from now on only the other bookings hold machines.
  claim every machine: Machine {
    every minute: Int {
      @cluster.is_booked_at(machine, minute) == any other in old @cluster.maintenance {
        other.machines.has(machine)
          and other.span.has(minute)
          and (minute < @cluster.now or other != booking)
      }
    }
  }

  @cluster.cancel(booking)
  @reserved = schedule(edit @cluster, edit @queue, @reserved)
}

pub fn Scheduler.set_boosted(edit self, id: Int, is_boosted: Bool) {
  claim @is_only_overtaken_fairly(old self)

  if @reserved is some(top) {
    prove places(top.job.id, @cluster, @queue, top) == 1
  }

  latest = @waiting().map(job => job.boost).max() else 0
  boost = if is_boosted { latest + 1 } else { 0 }
  if @reserved is some(top) and @is_top(id) {
    requeue(edit @queue, top.job)
    @reserved = none
  }

  spec unboosted = @queue
  @queue = @queue.map(job => if job.id == id { Job { ..job, boost } } else { job })
  proof same_ids_count_alike(@queue, unboosted)
  prove has_no_ties(unboosted, @reserved)
  prove boost >= 0 and every job in unboosted { job.boost <= latest }
  prove has_no_ties(@queue, @reserved)

  spec line = @queue
  @reserved = replan(edit @cluster, edit @queue, @reserved)
  proof boosts_overtake_fairly(old self, line, self)
}

pub fn Scheduler.withdraw(edit self, id: Int) {
  claim if old @reserved?.job.id != id { @does_not_delay(old self) }
  claim every other in old @accepted { other == id or @accepted.has(other) }
  claim @accepted.has(id) == ((old @cluster).times_started(id) > 0)

  if @is_top(id) { @reserved = none }
  @queue.retain(job => job.id != id)
  @accepted = proof_only(@accepted.filter(other => other != id or @cluster.times_started(id) > 0))
  @reserved = schedule(edit @cluster, edit @queue, @reserved)
}
