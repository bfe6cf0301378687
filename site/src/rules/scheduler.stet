// The queue, the top job's reservation, and everything that can change them.
import ./cluster { Cluster, Maintenance }
import ./jobs { Guess, Job, Lab, Request, Run }
import ./machines { Machine, all_machines, no_fewer_machines }
import ./minutes { Span }
import ./pass {
  has_no_ties, is_honored, is_rightly_held, is_settled, places, replan, requeue, schedule, slip_in,
}
import ./ranking { gave_up_first, outranks, ranked }
import ./room { Reservation, fits_now, is_open, is_room_for_both, is_too_wide }
import ./work { Work }

part lemmas/scheduler

pub type Scheduler {
  pub readonly cluster: Cluster = Cluster(),
  pub readonly reserved: Reservation? = none,
  // The waiting jobs, apart from the one that has the reservation.
  queue: List<Job> = [],
  // Ids rise as jobs are submitted, so the older of two jobs has the lower one.
  pub readonly next_id: Int = 0,
  // Every job that has been submitted and not withdrawn, which only the proofs need.
  accepted: ProofOnly<List<Int>> = proof_only([]),
}
  // Whatever has been started, the top job's machines will all be free at its reserved start.
  claim if @reserved is some(top) { top.can_be_kept(@cluster) and @cluster.now < top.start }
  // It has no room to start any sooner.
  claim if @reserved is some(top) { top.is_earliest(@cluster) }
  // No other choice of its machines would leave more room.
  claim if @reserved is some(top) { top.spares_the_best(@cluster) }
  // No job waits while there's a gap that would hold it.
  claim is_settled(@cluster, @queue, @reserved)
  // A job with a later boost, or that gave up the reservation first, has it as soon as it fits.
  claim is_rightly_held(@cluster, @queue, @reserved)
  claim has_no_ties(@queue, @reserved)
  // No job is lost or starts twice: each is either waiting, or has started just once.
  claim every id: Int {
    places(id, @cluster, @queue, @reserved) == Int(@accepted.has(id))
  }
  claim every id in @accepted { id < @next_id }

pub fn Scheduler.new() -> Scheduler { Scheduler {} }

// Every waiting job, in the order of their turns.
pub fn Scheduler.waiting(self) -> List<Job> {
  spec first_ranked = Int(@reserved is not none)
  claim result.size == first_ranked + @queue.size and is_permutation(result[first_ranked..], @queue)
  claim if @reserved is some(top) { result[0] == top.job }
  claim every at in first_ranked + 1..result.size {
    not outranks(@cluster, result[at], result[at - 1])
  }

  var line = ranked(@cluster, @queue)
  if @reserved is some(top) { line.insert(0, top.job) }
  line
}

// How many jobs are waiting, leaving out those that need more machines than are in service.
pub fn Scheduler.contender_count(self) -> Int {
  in_service = @cluster.in_service()
  @queue.count(job => job.width <= in_service) + Int(@reserved is not none)
}

// The scheduler as a change would leave it. This one stays as it is.
pub fn Scheduler.what_if(self, change: fn(edit Scheduler)) -> Scheduler {
  var changed = copy self
  change(edit changed)
  changed
}

// The waiting jobs that a change starts, in the order that they had in the queue.
pub fn started_jobs(before: Scheduler, after: Scheduler) -> List<Job> {
  claim every job in result { before.is_waiting(job) and after.cluster.is_running(job.id) }
  claim every job: Job {
    if before.is_waiting(job) and after.cluster.is_running(job.id) { result.has(job) }
  }

  before.waiting().filter(job => after.cluster.is_running(job.id))
}

pub spec fn Scheduler.does_not_delay(self, before: Scheduler) -> Bool {
  if before.reserved is some(top) { is_honored(top, @cluster, @reserved) } else { true }
}

// Whatever the administrator does, an unboosted top job that still fits only loses the reservation
// to a boosted job, or to one that had it earlier and that was too wide until now.
spec fn Scheduler.is_only_overtaken_fairly(self, before: Scheduler) -> Bool {
  held = before.reserved else return true
  held.job.is_boosted() or every job in @queue {
    job.id != held.job.id
      or is_too_wide(@cluster, job)
      or (@reserved is some(top)
        and (top.job.boost > job.boost
          or (gave_up_first(top.job, held.job) and is_too_wide(before.cluster, top.job))))
  }
}

pub fn Scheduler.submit(edit self, take job: Job) {
  proved require job.id >= @next_id and job.boost == 0 and job.displaced == 0
  claim @accepted == old @accepted + [old job.id]
  claim @does_not_delay(old self)

  @next_id = job.id + 1
  @accepted = proof_only(@accepted + [job.id])
  @queue.push(job)
  @reserved = schedule(edit @cluster, edit @queue, @reserved)
}

// Lets one minute pass, or up to `most` for as long as nothing happens.
pub fn Scheduler.tick(edit self, most: Int = 1) {
  require most >= 1
  claim old @cluster.now < @cluster.now <= old @cluster.now + most
  claim @does_not_delay(old self)

  // Until something ends, the gaps only shrink, so there's nothing new to start.
  limit = if @reserved is some(top) { min(most, top.start - @cluster.now) } else { most }
  has_released = @cluster.tick(most: limit)
  prove has_released or is_quiet_time(old @cluster, @cluster)
  proof gaps_only_shrink(old @cluster, @cluster)
  if @reserved is some(top) {
    proof room.room_needs_freeing(old @cluster, @cluster, top.job)
    prove top.can_be_kept(@cluster)
    prove has_released or top.spares_the_best(@cluster) by {
      quiet_time_changes_no_choice(old @cluster, @cluster, top)
    }
  }

  if has_released or @reserved?.start == @cluster.now {
    @reserved = schedule(edit @cluster, edit @queue, @reserved)
  }
}

// The top job isn't in its own way.
pub spec fn Scheduler.reserved_against(self, job: Job) -> Reservation? {
  if @reserved?.job.id == job.id { none } else { @reserved }
}

// The machines that a waiting job could start on this minute.
pub fn Scheduler.open_to(self, job: Job) -> List<Machine> {
  span = job.span_from(@cluster.now)
  if @reserved is some(top) and top.job.id != job.id { return room.gap(@cluster, top, span) }
  room.free_machines(@cluster, span)
}

// Whether a waiting job would start this minute if it asked for this long. With no reservation,
// the only jobs that wait are those that can never fit.
pub fn Scheduler.can_start_now(self, job: Job, requested: Request) -> Bool {
  claim if @is_waiting(job) {
    result == fits_now(@cluster, @reserved_against(job), Job { ..job, requested })
  }

  proof open_to_is_what_is_open(self, Job { ..job, requested })
  @reserved is not none and @open_to(Job { ..job, requested }).size >= job.width
}

// The machines that it would then get.
pub fn Scheduler.placement(self, job: Job, requested: Request) -> List<Machine>? {
  (top, shortened) = (try @reserved, Job { ..job, requested })
  if top.job.id != job.id { return room.place_in_gap(@cluster, top, shortened) }
  if not room.has_room(@cluster, shortened, @cluster.now) { return none }
  room.reserve(@cluster, shortened, @cluster.now).machines
}

// Starts a waiting job with a new request. If there's no room for that, it changes nothing and
// returns false.
pub fn Scheduler.start_now(edit self, job: Job, requested: Request) -> Bool {
  claim result == old (@is_waiting(job) and @can_start_now(job, requested))
  claim if not result { identical(self, old self) }
  claim if result {
    any run in @cluster.running { run.job == Job { ..job, requested } }
  }

  claim if old @reserved?.job.id != job.id { @does_not_delay(old self) }

  if not (@is_waiting(job) and @can_start_now(job, requested)) { return false }
  shortened = Job { ..job, requested }
  var top = @reserved.take() else panic("no job can start without a reservation")
  prove places(job.id, @cluster, @queue, top) <= 1
  if top.job.id == job.id {
    prove top.job == job
    top = room.reserve(@cluster, shortened, @cluster.now)
  } else {
    prove @queue.count(other => other.id == job.id) == 1
    proof removal_leaves_the_rest(@queue, job.id)
    @queue.retain(other => other.id != job.id)
    _ = slip_in(edit @cluster, top, shortened)
  }

  prove every id: Int { places(id, @cluster, @queue, top) == Int(@accepted.has(id)) }
  @reserved = schedule(edit @cluster, edit @queue, top)
  true
}

// Gives a waiting job a shorter request, with which it keeps its place. If the job isn't waiting or
// the request isn't shorter, it changes nothing and returns false.
pub fn Scheduler.wait_less(edit self, job: Job, requested: Request) -> Bool {
  spec shortened = Job { ..job, requested }
  claim result == (old @is_waiting(job) and requested < job.requested)
  claim if not result { identical(self, old self) }

  // The top job's reserved start is never delayed, whether it's this job or another.
  claim if old @reserved?.job != job { @does_not_delay(old self) }
  claim if result and old @reserved is some(top) and top.job == job {
    is_honored(Reservation { ..top, job: shortened }, @cluster, @reserved)
  }

  // Nothing but its request has changed, and no other waiting job has changed at all.
  claim if result {
    every other in @queue {
      other == shortened or (other.id != job.id and (old @queue).has(other))
    }
  }

  if not @is_waiting(job) or requested >= job.requested { return false }
  prove places(job.id, @cluster, @queue, @reserved) <= 1
  if @reserved is some(top) {
    proof room.kept_reservation_fits(@cluster, top)
  }

  if @reserved is some(top) and top.job == job {
    @reserved = Reservation { ..top, job: Job { ..job, requested } }
  } else {
    @queue = @queue.map(other => if other == job { Job { ..job, requested } } else { other })
    proof same_ids_count_alike(@queue, old @queue)
  }

  @reserved = schedule(edit @cluster, edit @queue, @reserved)
  true
}

pub fn Scheduler.is_waiting(self, job: Job) -> Bool { @reserved?.job == job or @queue.has(job) }

// What keeps a running job from having more time.
pub type Limit = longest_request | maintenance(Maintenance) | reservation(job: Int, start: Int)

// What each limit tells the researcher. None of this mentions how long a job really takes.
spec fn Limit.is_true(self, scheduler: Scheduler, run: Run) -> Bool {
  match self {
    :longest_request => run.job.requested == 24 * 60
    :maintenance(booking) =>
      scheduler.cluster.maintenance.has(booking) and more_would_cross(run, booking)
    :reservation(id, start) => scheduler.reserved is some(top)
      and top.job.id == id
      and top.start == start
      and more_would_delay(scheduler.cluster, run, top)
  }
}

spec fn more_would_cross(run: Run, booking: Maintenance) -> Bool {
  run.start < booking.span.to
    and booking.span.from < run.start + run.job.requested + 15
    and any machine in run.machines { booking.machines.first <= machine <= booking.machines.last }
}

// The job would still be running at the reserved start, and too few other machines would be free.
spec fn more_would_delay(cluster: Cluster, run: Run, top: Reservation) -> Bool {
  others = all_machines()
    .count(machine => cluster.is_free(machine, top.span()) and not run.machines.has(machine))
  top.start < run.start + run.job.requested + 15 and others < top.job.width
}

// This is none if the job can have one step more.
pub fn Scheduler.limit_on(self, run: Run) -> Limit? {
  claim if result is some(limit) { limit.is_true(self, run) }
  claim every limit: Limit {
    if limit.is_true(self, run) { result is not none }
  }

  claim never uses Work.minutes

  longer = run.extended() else return :longest_request
  in_the_way = @cluster.maintenance.filter(booking => booking.crosses(longer))
  if in_the_way.min_by(booking => booking.span.from) is some(booking) {
    return :maintenance(booking)
  }

  top = try @reserved
  proof room.kept_reservation_has_room(@cluster, top)
  if room.leaves_room(@cluster, top, longer) { none } else { :reservation(top.job.id, top.start) }
}

// Adds a step to a running job's request. If the job isn't running or can't have more, it changes
// nothing and returns false.
pub fn Scheduler.extend(edit self, run: Run) -> Bool {
  claim result == old (@cluster.running.has(run) and @limit_on(run) is none)
  claim if not result { identical(self, old self) }
  claim never uses Work.minutes

  // Nothing has changed about the job but its request, and no other job has changed or started.
  claim @cluster.running.size == old @cluster.running.size and @queue == old @queue
  claim every at, was in old @cluster.running {
    requested = @cluster.running[at].job.requested
    @cluster.running[at] == Run { ..was, job: Job { ..was.job, requested } }
      and requested == was.job.requested + if result and was == run { 15 } else { 0 }
  }

  // The top job keeps its reserved start, maintenance keeps its time, and asking costs nothing.
  claim @reserved?.job == old @reserved?.job and @reserved?.start == old @reserved?.start
  claim @cluster.maintenance == old @cluster.maintenance
  claim every lab: Lab { @cluster.charged(lab) == (old @cluster).charged(lab) }

  if not @cluster.running.has(run) or @limit_on(run) is not none { return false }
  longer = run.extended() else panic("the longest request is a limit")
  @cluster.extend(run, longer)

  // More time frees no room, so there's nothing to start. But the top job may need other machines.
  if @reserved is some(top) {
    proof room.room_is_left(old @cluster, @cluster, top, longer)
    proof room.room_needs_freeing(old @cluster, @cluster, top.job)
    moved = room.reserve(@cluster, top.job, top.start)
    proof room.moving_makes_no_gap(old @cluster, top, @cluster, moved)
    @reserved = moved
  }

  true
}

// This is for forecasts, which mustn't know how long the jobs really take.
pub fn Scheduler.assume(edit self, guess: Guess) {
  claim every run in @cluster.running {
    run.job.needed == guess.work(run.job.requested, @cluster.now - run.start)
  }

  claim every job: Job {
    if @is_waiting(job) { job.needed == guess.work(job.requested, 0) }
  }

  @cluster.assume(guess)
  @queue = @queue.map(job => job.assuming(guess))
  @reserved = @reserved.map(top => Reservation { ..top, job: top.job.assuming(guess) })
  proof work_makes_no_room(guess, old @cluster, old @reserved, @cluster, @reserved)
  if @reserved is some(top) {
    proof room.room_needs_freeing(old @cluster, @cluster, top.job)
  }
}

// The rest is what the administrator can do. Unlike a job in a gap, she may delay the top job, but
// only by a drain, maintenance or a boost.

pub fn Scheduler.set_drained(edit self, machine: Machine, is_drained: Bool) {
  claim every other: Machine {
    @cluster.is_drained[other]
      == if other == machine { is_drained } else { old @cluster.is_drained[other] }
  }

  // A machine's return can only cost the top job by making room for one that goes before it.
  claim if not is_drained and is_rightly_held(@cluster, old @queue, old @reserved) {
    @does_not_delay(old self)
  }

  claim @is_only_overtaken_fairly(old self)

  if @reserved is some(top) {
    prove places(top.job.id, @cluster, @queue, top) == 1
    proof room.kept_reservation_fits(@cluster, top)
  }

  @cluster.set_drained(machine, is_drained)
  @reserved = replan(edit @cluster, edit @queue, @reserved)
}

// Refuses, and returns false, if a running job was given some of that time.
pub fn Scheduler.book(edit self, booking: Maintenance) -> Bool {
  claim result == not (old @cluster.running).any(run => booking.crosses(run))
  claim if result { @cluster.maintenance == old @cluster.maintenance + [booking] }
  claim if not result { identical(self, old self) }
  claim @is_only_overtaken_fairly(old self)

  if @reserved is some(top) {
    prove places(top.job.id, @cluster, @queue, top) == 1
  }

  if not @cluster.book(booking) { return false }
  @reserved = replan(edit @cluster, edit @queue, @reserved)
  true
}

pub fn Scheduler.cancel(edit self, booking: Maintenance) {
  claim @does_not_delay(old self)
  claim every other in old @cluster.maintenance {
    other == booking or @cluster.maintenance.has(other)
  }

  claim if booking.span.from >= @cluster.now {
    @cluster.maintenance == (old @cluster.maintenance).filter(other => other != booking)
  }

  // The past stays as it was, and from now on only the other bookings hold machines.
  claim every machine: Machine {
    every minute: Int {
      @cluster.is_booked_at(machine, minute) == any other in old @cluster.maintenance {
        other.machines.has(machine)
          and other.span.has(minute)
          and (minute < @cluster.now or other != booking)
      }
    }
  }

  @cluster.cancel(booking)
  @reserved = schedule(edit @cluster, edit @queue, @reserved)
}

pub fn Scheduler.set_boosted(edit self, id: Int, is_boosted: Bool) {
  claim @is_only_overtaken_fairly(old self)

  if @reserved is some(top) {
    prove places(top.job.id, @cluster, @queue, top) == 1
  }

  latest = @waiting().map(job => job.boost).max() else 0
  boost = if is_boosted { latest + 1 } else { 0 }
  if @reserved is some(top) and top.job.id == id {
    requeue(edit @queue, top.job)
    @reserved = none
  }

  spec unboosted = @queue
  @queue = @queue.map(job => if job.id == id { Job { ..job, boost } } else { job })
  proof same_ids_count_alike(@queue, unboosted)
  prove has_no_ties(unboosted, @reserved)
  prove boost >= 0 and every job in unboosted { job.boost <= latest }
  prove has_no_ties(@queue, @reserved)

  spec line = @queue
  @reserved = replan(edit @cluster, edit @queue, @reserved)
  proof boosts_overtake_fairly(old self, line, self)
}

pub fn Scheduler.withdraw(edit self, id: Int) {
  claim if old @reserved?.job.id != id { @does_not_delay(old self) }
  claim every other in old @accepted { other == id or @accepted.has(other) }
  claim @accepted.has(id) == ((old @cluster).times_started(id) > 0)

  if @reserved?.job.id == id { @reserved = none }
  @queue.retain(job => job.id != id)
  @accepted = proof_only(@accepted.filter(other => other != id or @cluster.times_started(id) > 0))
  @reserved = schedule(edit @cluster, edit @queue, @reserved)
}

pub fn Scheduler.can_ever_fit(self, job: Job) -> Bool { job.width <= @cluster.in_service() }

// The promise from the top job's side, without the helpers that the scheduler itself uses: any job
// that's on one of its machines will have been stopped by its reserved start.
pub proof fn reserved_machines_clear_in_time(scheduler: Scheduler) {
  claim if scheduler.reserved is some(top) {
    every run in scheduler.cluster.running {
      every machine in top.machines {
        if run.machines.has(machine) { run.start + run.job.requested <= top.start }
      }
    }
  }
}

// The promise from the other jobs' side: the reservation only keeps a job out, or shortens its
// offer, if there's no way to run it and still start the top job in time.
pub proof fn reservation_wastes_no_room(scheduler: Scheduler, job: Job) {
  claim if scheduler.reserved is some(top) and is_room_for_both(scheduler.cluster, top, job) {
    fits_now(scheduler.cluster, top, job)
  }

  if scheduler.reserved is some(top) { room.spare_machines_suffice(scheduler.cluster, top, job) }
}

// A drain that starts no job can be taken back: if the machine is returned before anything else
// happens, the same job has the reservation, for the same start. This is only here to be proved.
pub fn return_undoes_drain(before: Scheduler, machine: Machine) -> Bool {
  claim result

  if before.cluster.is_drained[machine] { return true }
  var after = copy before
  after.set_drained(machine, true)
  if after.cluster.running.size != before.cluster.running.size { return true }
  spec drained = after
  prove if before.reserved is some(top) {
    pass.is_first(top.job, before.cluster.in_service(), drained.queue, drained.reserved)
  }

  proof no_fewer_machines(
    other => not drained.cluster.is_drained[other],
    other => not before.cluster.is_drained[other],
  )

  after.set_drained(machine, false)
  prove after.cluster.is_drained == before.cluster.is_drained
  prove if before.reserved is none { after.reserved is none } by {
    if after.reserved is some(top) { room.kept_reservation_fits(after.cluster, top) }
  }

  prove if before.reserved is some(top) {
    pass.is_reserved_first(top.job, before.cluster, after.reserved)
  }

  if before.reserved is some(held) and after.reserved is some(top) {
    proof room.kept_reservation_has_room(before.cluster, held)
    proof room.kept_reservation_has_room(before.cluster, top)
    prove room.fits_at(before.cluster, held.job, top.start)
      and room.fits_at(before.cluster, top.job, held.start)
  }

  after.reserved?.job.id == before.reserved?.job.id
    and after.reserved?.start == before.reserved?.start
}
