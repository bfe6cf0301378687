// Finds where the selected job has got to.
import ./rules/explain { Explanation, explain }
import ./rules/jobs { Job }
import ./rules/scheduler { Scheduler }

pub type Selection = nothing | waiting(Job, Explanation)

pub fn look_up(scheduler: Scheduler, id: Int?) -> Selection {
  if scheduler.waiting().first_where(job => job.id == id) is some(job) {
    return :waiting(job, explain(scheduler, job))
  }

  :nothing
}
