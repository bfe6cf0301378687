import ./cluster { Cluster, Maintenance }
import ./jobs { Job, Lab, Run, Width }
import ./machines { Machine, Stretch }
import ./minutes { Span, hour }

// A job that uses all the hours that it asks for, unless it's told how many minutes it needs.
pub fn job(id: Int, width: Width, hours: Int, lab: Lab = :climate, needed: Int? = none) -> Job {
  requested = hours * hour
  Job {
    id,
    title: "job",
    researcher: "Ada",
    lab,
    width,
    requested,
    needed: needed else requested,
    submitted: 0,
  }
}

pub fn maintenance(first: Machine, last: Machine, from: Int, to: Int) -> Maintenance {
  Maintenance { machines: Stretch { first, last }, span: Span { from, to } }
}

pub fn start_on(edit cluster: Cluster, started: Job, machines: List<Machine>) {
  run = Run { job: started, machines, start: cluster.now, entry: :top(cluster.now) }
  cluster.start(run)
}
