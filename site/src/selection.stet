// Finds where the selected job has got to.
import ./rules/explain { Explanation, explain }
import ./rules/jobs { Finished, Job, Run }
import ./rules/scheduler { Scheduler }

pub type Selection = nothing | waiting(Job, Explanation) | running(Run) | finished(Finished)

pub fn look_up(scheduler: Scheduler, id: Int?) -> Selection {
  if scheduler.waiting().first_where(job => job.id == id) is some(job) {
    return :waiting(job, explain(scheduler, job))
  }

  cluster = scheduler.cluster
  if cluster.running.first_where(run => run.job.id == id) is some(run) { return :running(run) }
  done = cluster.finished.first_where(done => done.run.job.id == id) else return :nothing
  :finished(done)
}
