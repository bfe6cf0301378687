// The selected job, where it has got to, and the shorter request that's being tried out for it.
import ./clock
import ./rules/explain { Explanation, explain }
import ./rules/jobs { Finished, Job, Request, Run }
import ./rules/scheduler { Scheduler }
import ./session
import ./simulation/opening

pub type Selection = nothing | waiting(Job, Explanation) | running(Run) | finished(Finished)

pub var selected: Int? = opening.featured_job

// This is none until the slider is moved.
pub var tried: Request? = none

pub live inspected = look_up(session.scheduler, @selected)

// This pauses the clock, so that the job's explanation holds still while it's read.
pub fn select(id: Int) {
  (@selected, @tried) = (id, none)
  clock.pause()
  Window.scroll_into_view("inspector")
}

// Goes round the queue, or to its top if the selected job isn't in it.
pub fn select_neighbor(offset: Int) {
  place = session.waiting.find_where(job => job.id == @selected)
  next = place.map(at => (at + offset).floor_mod(session.waiting.size)) else 0
  if session.waiting.get(next) is some(job) { select(job.id) }
}

pub fn start_over() { (@selected, @tried) = (opening.featured_job, none) }

pub fn try_request(requested: Request) {
  @tried = requested
  clock.pause()
}

pub fn reset_slider() { @tried = none }

fn look_up(scheduler: Scheduler, id: Int?) -> Selection {
  if scheduler.waiting().first_where(job => job.id == id) is some(job) {
    return :waiting(job, explain(scheduler, job))
  }

  cluster = scheduler.cluster
  if cluster.running.first_where(run => run.job.id == id) is some(run) { return :running(run) }
  done = cluster.finished.first_where(done => done.run.job.id == id) else return :nothing
  :finished(done)
}
