// A waiting job can ask for less time in two ways. With `start_now` it takes a gap at once, and
// needs no turn. With `wait_less` it keeps its place in the queue, and may fit a gap sooner.
part of scheduler

// Whether a waiting job would start this minute if it asked for this long. With no reservation,
// the only jobs that wait are those that can never fit.
pub fn Scheduler.can_start_now(self, job: Job, requested: Request) -> Bool {
  claim if @is_waiting(job) {
    result == fits_now(@cluster, @reserved_against(job), Job { ..job, requested })
  }

  proof open_to_is_what_is_open(self, Job { ..job, requested })
  @reserved is not none and @open_to(Job { ..job, requested }).size >= job.width
}

// The machines that it would then get.
pub fn Scheduler.placement(self, job: Job, requested: Request) -> List<Machine>? {
  (top, shortened) = (try @reserved, Job { ..job, requested })
  if not @is_top(job.id) { return room.place_in_gap(@cluster, top, shortened) }
  if not room.has_room(@cluster, shortened, @cluster.now) { return none }
  room.reserve(@cluster, shortened, @cluster.now).machines
}

// Starts a waiting job with a new request. If there's no room for that, it changes nothing and
// returns false.
pub fn Scheduler.start_now(edit self, job: Job, requested: Request) -> Bool {
  claim result == old (@is_waiting(job) and @can_start_now(job, requested))
  claim if not result { identical(self, old self) }
  claim if result {
    any run in @cluster.running { run.job == Job { ..job, requested } }
  }

  claim if old @reserved?.job.id != job.id { @does_not_delay(old self) }

  if not (@is_waiting(job) and @can_start_now(job, requested)) { return false }
  (shortened, was_top) = (Job { ..job, requested }, @is_top(job.id))
  var top = @reserved.take() else panic("no job can start without a reservation")
  prove places(job.id, @cluster, @queue, top) <= 1
  if was_top {
    prove top.job == job
    top = room.reserve(@cluster, shortened, @cluster.now)
  } else {
    prove @queue.count(other => other.id == job.id) == 1
    proof removal_leaves_the_rest(@queue, job.id)
    @queue.retain(other => other.id != job.id)
    _ = slip_in(edit @cluster, top, shortened)
  }

  prove every id: Int { places(id, @cluster, @queue, top) == Int(@accepted.has(id)) }
  @reserved = schedule(edit @cluster, edit @queue, top)
  true
}

// Gives a waiting job a shorter request, with which it keeps its place. If the job isn't waiting or
// the request isn't shorter, it changes nothing and returns false.
pub fn Scheduler.wait_less(edit self, job: Job, requested: Request) -> Bool {
  spec shortened = Job { ..job, requested }
  claim result == (old @is_waiting(job) and requested < job.requested)
  claim if not result { identical(self, old self) }

  // The top job's reserved start is never delayed, whether it's this job or another.
  claim if old @reserved?.job != job { @does_not_delay(old self) }
  claim if result and old @reserved is some(top) and top.job == job {
    is_honored(Reservation { ..top, job: shortened }, @cluster, @reserved)
  }

  // Nothing but its request has changed, and no other waiting job has changed at all.
  claim if result {
    every other in @queue {
      other == shortened or (other.id != job.id and (old @queue).has(other))
    }
  }

  if not @is_waiting(job) or requested >= job.requested { return false }
  prove places(job.id, @cluster, @queue, @reserved) <= 1
  if @reserved is some(top) {
    proof room.kept_reservation_fits(@cluster, top)
  }

  if @reserved is some(top) and @is_top(job.id) {
    prove top.job == job
    @reserved = Reservation { ..top, job: Job { ..job, requested } }
  } else {
    @queue = @queue.map(other => if other == job { Job { ..job, requested } } else { other })
    proof same_ids_count_alike(@queue, old @queue)
  }

  @reserved = schedule(edit @cluster, edit @queue, @reserved)
  true
}
