// Estimates when a waiting job will start, by running a copy of the scheduler ahead.
import ./jobs { Job }
import ./minutes { Minute }
import ./scheduler { Scheduler }

// Supposes that no other job arrives, and that each uses all the time that it asked for. Returns
// none for a job that would wait forever.
pub fn expected_start(scheduler: Scheduler, job: Job) -> Minute? {
  claim (result is none) == not (scheduler.is_waiting(job) and scheduler.can_ever_fit(job))
  claim before Scheduler.tick(_) { Scheduler.assume_full_requests called }

  if not scheduler.is_waiting(job) or not scheduler.can_ever_fit(job) { return none }

  var ahead = copy scheduler
  ahead.assume_full_requests()
  loop {
    ahead.tick()
    if ahead.cluster.is_running(job.id) { return ahead.cluster.now }
  }
}
