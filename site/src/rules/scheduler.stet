// The queue and the top job's reservation, as jobs arrive and time passes. The parts in scheduler/
// have the other things that can change them.
import ./cluster { Cluster, Maintenance }
import ./jobs { Guess, Job, Lab, Request, Run }
import ./machines { Machine, all_machines, no_fewer_machines }
import ./minutes { Minute, Span }
import ./pass {
  has_no_ties, is_honored, is_rightly_held, is_settled, places, replan, requeue, schedule, slip_in,
}
import ./ranking { gave_up_first, outranks, ranked }
import ./room { Reservation, fits_now, is_open, is_room_for_both, is_too_wide }
import ./work { Work }

part scheduler/shorter_requests, scheduler/more_time, scheduler/administrator
part scheduler/theorems, lemmas/scheduler

pub type Scheduler {
  pub readonly cluster: Cluster = Cluster(),
  pub readonly reserved: Reservation? = none,
  // The waiting jobs, apart from the one that has the reservation.
  queue: List<Job> = [],
  // Ids rise as jobs are submitted, so the older of two jobs has the lower one.
  pub readonly next_id: Int = 0,
  // Every job that has been submitted and not withdrawn, which only the proofs need.
  accepted: ProofOnly<List<Int>> = proof_only([]),
}
  // Whatever has been started, the top job's machines will all be free at its reserved start.
  claim if @reserved is some(top) { top.can_be_kept(@cluster) and @cluster.now < top.start }
  // It has no room to start any sooner.
  claim if @reserved is some(top) { top.is_earliest(@cluster) }
  // No other choice of its machines would leave more room.
  claim if @reserved is some(top) { top.spares_the_best(@cluster) }
  // No job waits while there's a gap that would hold it.
  claim is_settled(@cluster, @queue, @reserved)
  // A job with a later boost, or that gave up the reservation first, has it as soon as it fits.
  claim is_rightly_held(@cluster, @queue, @reserved)
  // Boosts, and places among the jobs that gave up the reservation, are never tied.
  claim has_no_ties(@queue, @reserved)
  // No job is lost or starts twice: each is either waiting, or has started just once.
  claim every id: Int {
    places(id, @cluster, @queue, @reserved) == Int(@accepted.has(id))
  }
  claim every id in @accepted { id < @next_id }

pub fn Scheduler.new() -> Scheduler { Scheduler {} }

// Every waiting job, in the order of their turns.
pub fn Scheduler.waiting(self) -> List<Job> {
  spec first_ranked = Int(@reserved is not none)
  claim result.size == first_ranked + @queue.size and is_permutation(result[first_ranked..], @queue)
  claim if @reserved is some(top) { result[0] == top.job }
  claim every at in first_ranked + 1..result.size {
    not outranks(@cluster, result[at], result[at - 1])
  }

  var line = ranked(@cluster, @queue)
  if @reserved is some(top) { line.insert(0, top.job) }
  line
}

// How many jobs are waiting, leaving out those that need more machines than are in service.
pub fn Scheduler.contender_count(self) -> Int {
  in_service = @cluster.in_service()
  @queue.count(job => job.width <= in_service) + Int(@reserved is not none)
}

pub fn Scheduler.is_waiting(self, job: Job) -> Bool { @reserved?.job == job or @queue.has(job) }

// Whether this is the top job, which is the one that has the reservation. The claims spell that out
// for themselves, so that they check this too.
pub fn Scheduler.is_top(self, id: Int) -> Bool { @reserved?.job.id == id }

// This is none for any job but the top one.
pub fn Scheduler.reserved_start(self, id: Int) -> Minute? {
  if @is_top(id) { @reserved?.start } else { none }
}

pub fn Scheduler.can_ever_fit(self, job: Job) -> Bool { job.width <= @cluster.in_service() }

// The top job isn't in its own way.
pub spec fn Scheduler.reserved_against(self, job: Job) -> Reservation? {
  if @reserved?.job.id == job.id { none } else { @reserved }
}

// The machines that a waiting job could start on this minute.
pub fn Scheduler.open_to(self, job: Job) -> List<Machine> {
  span = job.span_from(@cluster.now)
  if @reserved is some(top) and not @is_top(job.id) { return room.gap(@cluster, top, span) }
  room.free_machines(@cluster, span)
}

pub spec fn Scheduler.does_not_delay(self, before: Scheduler) -> Bool {
  if before.reserved is some(top) { is_honored(top, @cluster, @reserved) } else { true }
}

pub fn Scheduler.submit(edit self, take job: Job) {
  proved require job.id >= @next_id and job.boost == 0 and job.displaced == 0
  claim @accepted == old @accepted + [old job.id]
  claim @does_not_delay(old self)

  @next_id = job.id + 1
  @accepted = proof_only(@accepted + [job.id])
  @queue.push(job)
  @reserved = schedule(edit @cluster, edit @queue, @reserved)
}

// Lets one minute pass, or up to `most` for as long as nothing happens.
pub fn Scheduler.tick(edit self, most: Int = 1) {
  require most >= 1
  claim old @cluster.now < @cluster.now <= old @cluster.now + most
  claim @does_not_delay(old self)

  // Until something ends, the gaps only shrink, so there's nothing new to start.
  limit = if @reserved is some(top) { min(most, top.start - @cluster.now) } else { most }
  has_released = @cluster.tick(most: limit)
  prove has_released or is_quiet_time(old @cluster, @cluster)
  proof gaps_only_shrink(old @cluster, @cluster)
  if @reserved is some(top) {
    proof room.room_needs_freeing(old @cluster, @cluster, top.job)
    prove top.can_be_kept(@cluster)
    prove has_released or top.spares_the_best(@cluster) by {
      quiet_time_changes_no_choice(old @cluster, @cluster, top)
    }
  }

  if has_released or @reserved?.start == @cluster.now {
    @reserved = schedule(edit @cluster, edit @queue, @reserved)
  }
}

// This is for forecasts, which mustn't know how long the jobs really take.
pub fn Scheduler.assume(edit self, guess: Guess) {
  claim every run in @cluster.running {
    run.job.needed == guess.work(run.job.requested, @cluster.now - run.start)
  }

  claim every job: Job {
    if @is_waiting(job) { job.needed == guess.work(job.requested, 0) }
  }

  @cluster.assume(guess)
  @queue = @queue.map(job => job.assuming(guess))
  @reserved = @reserved.map(top => Reservation { ..top, job: top.job.assuming(guess) })
  proof work_makes_no_room(guess, old @cluster, old @reserved, @cluster, @reserved)
  if @reserved is some(top) {
    proof room.room_needs_freeing(old @cluster, @cluster, top.job)
  }
}

// The scheduler as a change would leave it. This one stays as it is.
pub fn Scheduler.what_if(self, change: fn(edit Scheduler)) -> Scheduler {
  var changed = copy self
  change(edit changed)
  changed
}

// The waiting jobs that a change starts, in the order that they had in the queue.
pub fn started_jobs(before: Scheduler, after: Scheduler) -> List<Job> {
  claim every job in result { before.is_waiting(job) and after.cluster.is_running(job.id) }
  claim every job: Job {
    if before.is_waiting(job) and after.cluster.is_running(job.id) { result.has(job) }
  }

  before.waiting().filter(job => after.cluster.is_running(job.id))
}
