// Fair share: the less a lab has used lately, the sooner its jobs get their turn.
import ./cluster { Cluster }
import ./jobs { Job }

// The latest boost comes first. Between labs that have used the same, the older job does.
fn priority(cluster: Cluster, job: Job) -> (Int, Int, Int) {
  (-job.boost, cluster.recent_usage(job.lab), job.id)
}

pub fn ranked(cluster: Cluster, queue: [Job]) -> List<Job> {
  claim is_permutation(result, queue)
  claim every i in 1..result.size {
    (ahead, behind) = (result[i - 1], result[i])
    ahead.boost > behind.boost
      or (ahead.boost == behind.boost
        and cluster.recent_usage(ahead.lab) <= cluster.recent_usage(behind.lab))
  }

  queue.sorted_by(job => priority(cluster, job))
}
