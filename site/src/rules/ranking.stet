// Fair share: the less a lab has used lately, the sooner its jobs get their turn.
import ./cluster { Cluster }
import ./jobs { Job }

// The latest boost comes first. Between labs that have used the same, the older job does.
fn priority(cluster: Cluster, job: Job) -> (Int, Int, Int) {
  (-job.boost, cluster.recent_usage(job.lab), job.id)
}

pub fn ranked(cluster: Cluster, queue: [Job]) -> List<Job> {
  claim is_permutation(result, queue)

  queue.sorted_by(job => priority(cluster, job))
}
