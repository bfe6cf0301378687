// Promises that follow from the claims on Scheduler and its changes. The page never runs these.
part of scheduler

// The promise from the top job's side, without the helpers that the scheduler itself uses: any job
// that's on one of its machines will have been stopped by its reserved start.
pub proof fn reserved_machines_clear_in_time(scheduler: Scheduler) {
  claim if scheduler.reserved is some(top) {
    every run in scheduler.cluster.running {
      every machine in top.machines {
        if run.machines.has(machine) { run.start + run.job.requested <= top.start }
      }
    }
  }
}

// The promise from the other jobs' side: the reservation only keeps a job out, or shortens its
// offer, if there's no way to run it and still start the top job in time.
pub proof fn reservation_wastes_no_room(scheduler: Scheduler, job: Job) {
  claim if scheduler.reserved is some(top) and is_room_for_both(scheduler.cluster, top, job) {
    fits_now(scheduler.cluster, top, job)
  }

  if scheduler.reserved is some(top) { room.spare_machines_suffice(scheduler.cluster, top, job) }
}

// A drain that starts no job can be taken back: if the machine is returned before anything else
// happens, the same job has the reservation, for the same start. This is only here to be proved.
pub fn return_undoes_drain(before: Scheduler, machine: Machine) -> Bool {
  claim result

  if before.cluster.is_drained[machine] { return true }
  var after = copy before
  after.set_drained(machine, true)
  if after.cluster.running.size != before.cluster.running.size { return true }
  spec drained = after
  prove if before.reserved is some(top) {
    pass.has_next_turn(top.job, before.cluster.in_service(), drained.queue, drained.reserved)
  }

  proof no_fewer_machines(
    other => not drained.cluster.is_drained[other],
    other => not before.cluster.is_drained[other],
  )

  after.set_drained(machine, false)
  prove after.cluster.is_drained == before.cluster.is_drained
  prove if before.reserved is none { after.reserved is none } by {
    if after.reserved is some(top) { room.kept_reservation_fits(after.cluster, top) }
  }

  prove if before.reserved is some(top) {
    pass.is_reserved_soonest(top.job, before.cluster, after.reserved)
  }

  if before.reserved is some(held) and after.reserved is some(top) {
    proof room.kept_reservation_has_room(before.cluster, held)
    proof room.kept_reservation_has_room(before.cluster, top)
    prove room.fits_at(before.cluster, held.job, top.start)
      and room.fits_at(before.cluster, top.job, held.start)
  }

  after.reserved?.job.id == before.reserved?.job.id
    and after.reserved?.start == before.reserved?.start
}
