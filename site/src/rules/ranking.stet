// Fair share: the less a lab has used lately, the sooner its jobs get their turn.
import ./cluster { Cluster }
import ./jobs { Job }

// Between labs that have used the same, the older job comes first.
fn priority(cluster: Cluster, job: Job) -> ((Int, Bool, Int), Int, Int) {
  (job.precedence(), cluster.recent_usage(job.lab), job.id)
}

// The rule as README.md gives it. The older of two jobs has the lower id (scheduler.stet).
pub spec fn outranks(cluster: Cluster, job: Job, other: Job) -> Bool {
  if job.boost != other.boost or job.displaced != other.displaced { return goes_before(job, other) }
  (used, other_used) = (cluster.used_in_last_day(job.lab), cluster.used_in_last_day(other.lab))
  if used != other_used { used < other_used } else { job.id < other.id }
}

// Whatever their labs have used, the job is ahead of the other.
pub spec fn goes_before(job: Job, other: Job) -> Bool {
  if job.boost != other.boost { job.boost > other.boost } else { gave_up_first(job, other) }
}

// The job has had to give up the reservation, and the other did so later or never has.
pub spec fn gave_up_first(job: Job, other: Job) -> Bool {
  job.displaced != 0 and (other.displaced == 0 or job.displaced < other.displaced)
}

pub fn ranked(cluster: Cluster, queue: [Job]) -> List<Job> {
  claim is_permutation(result, queue)
  claim every later in 0..result.size {
    every earlier in 0..later { not outranks(cluster, result[later], result[earlier]) }
  }

  queue.sorted_by(job => priority(cluster, job))
}
