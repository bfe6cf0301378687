import ./cluster { Cluster, Maintenance }
import ./jobs { Job, Lab, Run, Width }
import ./machines { Machine, Stretch }
import ./minutes { Span, hour }
import ./scheduler { Scheduler }
import ./work { Work }

// A job that uses all the hours that it asks for, unless it's told how many minutes it needs.
pub fn job(id: Int, width: Width, hours: Int, lab: Lab = :climate, needed: Int? = none) -> Job {
  requested = hours * hour
  Job {
    id,
    title: "job",
    researcher: "Ada",
    lab,
    width,
    requested,
    needed: Work(needed else requested),
    submitted: 0,
  }
}

pub fn maintenance(first: Machine, last: Machine, from: Int, to: Int) -> Maintenance {
  Maintenance { machines: Stretch { first, last }, span: Span { from, to } }
}

pub fn start_on(edit cluster: Cluster, started: Job, machines: List<Machine>) {
  run = Run { job: started, machines, start: cluster.now, entry: :top }
  cluster.start(run)
}

// Job 1 has twelve machines until 04:00, when job 2 has reserved them all. B5 to B8 are idle.
pub fn with_a_gap() -> Scheduler {
  var scheduler = Scheduler()
  scheduler.submit(job(1, 12, 4))
  scheduler.submit(job(2, 16, 2, lab: :genomics))
  scheduler
}

pub fn pass_time(edit scheduler: Scheduler, count: Int) {
  for _ in 0..count { scheduler.tick() }
}

pub fn started_at(scheduler: Scheduler, id: Int) -> Int? {
  scheduler.cluster.running.first_where(run => run.job.id == id)?.start
}
