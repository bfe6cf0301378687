// The queue, the top job's reservation, and everything that can change them.
import ./cluster { Cluster }
import ./jobs { Job }
import ./pass { is_honored, schedule }
import ./ranking { ranked }
import ./room { Reservation }

pub type Scheduler {
  pub readonly cluster: Cluster = Cluster(),
  pub readonly reserved: Reservation? = none,
  // The waiting jobs, apart from the one that has the reservation.
  queue: List<Job> = [],
}
  // Whatever has been started, the top job's machines will all be free at its reserved start.
  claim if @reserved is some(top) { top.can_be_kept(@cluster) and @cluster.now < top.start }

pub fn Scheduler.new() -> Scheduler { Scheduler {} }

// Every waiting job, in the order of their turns.
pub fn Scheduler.waiting(self) -> List<Job> {
  var line = ranked(@cluster, @queue)
  if @reserved is some(top) { line.insert(0, top.job) }
  line
}

pub spec fn Scheduler.does_not_delay(self, before: Scheduler) -> Bool {
  if before.reserved is some(top) { is_honored(top, @cluster, @reserved) } else { true }
}

pub fn Scheduler.submit(edit self, take job: Job) {
  claim @does_not_delay(old self)

  @queue.push(job)
  @reserved = schedule(edit @cluster, edit @queue, @reserved)
}

// Lets one minute pass.
pub fn Scheduler.tick(edit self) {
  claim @cluster.now == old @cluster.now + 1
  claim @does_not_delay(old self)

  // Until something ends, the gaps only shrink, so there's nothing new to start.
  has_released = @cluster.tick()
  if has_released or @reserved?.start == @cluster.now {
    @reserved = schedule(edit @cluster, edit @queue, @reserved)
  }
}
