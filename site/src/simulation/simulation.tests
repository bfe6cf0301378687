import ../rules/explain { explain }
import ../rules/jobs { Job, Lab }
import ../rules/machines { Machine, machine_count }
import ../rules/minutes { day, hour }

test "the page opens with a job waiting for each of the usual reasons" {
  scheduler = Simulation(1).scheduler
  expect scheduler.reserved?.start == 13 * hour + 40
  expect scheduler.waiting().map(job => (job.id, explain(scheduler, job).reason)) == [
    (107, :too_few_idle),
    (111, :crosses_maintenance),
    (110, :would_delay_top),
    (113, :too_few_idle),
    (112, :too_few_idle),
  ]
}

test "a week keeps the machines busy, and most jobs ask for more than they need" {
  var simulation = Simulation(each(1..=4))
  simulation.advance(7 * day)
  cluster = simulation.scheduler.cluster
  expect Lab.all.sum(lab => cluster.charged(lab)) * 100 / (cluster.now * machine_count) >= 70
  padded = cluster.finished.count(done => done.run.job.needed.minutes() < done.run.job.requested)
  expect padded * 100 / cluster.finished.size >= 80
}

// The jobs that the researchers submit in this many minutes.
fn arrivals(edit simulation: Simulation, minutes: Int) -> List<Job> {
  var found = List<Job>()
  for _ in 0..minutes {
    id = simulation.scheduler.next_id
    simulation.advance(1)
    if simulation.scheduler.next_id == id { continue }
    jobs = simulation.scheduler.waiting() + simulation.scheduler.cluster.running.map(run => run.job)
    found.extend(jobs.filter(job => job.id == id))
  }

  found
}

test "with one machine drained for a week, large jobs that fit keep arriving" {
  var simulation = Simulation(each(1..=4))
  simulation.scheduler.set_drained(0, true)
  jobs = arrivals(edit simulation, 7 * day)
  expect jobs.any(job => job.submitted >= 6 * day + 9 * hour and 4 <= job.width <= 14)
  expect jobs.all(job => job.width < 16)
}

test "researchers submit only jobs that fit, and take no notice of waiting jobs that don't" (
  seed: u32,
  last_drained: Machine,
) {
  set_time_limit(120s)
  var quiet = Simulation(seed)
  quiet.advance(hour)
  for machine in 0..=last_drained { quiet.scheduler.set_drained(machine, true) }

  var crowded = copy quiet
  width = machine_count - last_drained
  for _ in 0..14 {
    _ = crowded.submit(Submission {
      lab: :climate,
      title: "wide",
      width,
      requested: 60,
      needed: 60,
    })
  }

  jobs = arrivals(edit quiet, day)
  expect jobs.all(job => job.width < width)
  expect arrivals(edit crowded, day).map(job => (job.submitted, job.width))
    == jobs.map(job => (job.submitted, job.width))
}

// These figures are from before the researchers took any notice of drains.
test "with nothing drained, a seed gives the week that it always has" {
  (seed, next_id, charge) = each((1, 380, 33654), (2, 417, 38429))
  var simulation = Simulation(seed)
  simulation.advance(7 * day)
  expect simulation.scheduler.next_id == next_id
  expect simulation.scheduler.cluster.charged(:climate) == charge
}

test "the queue stops growing when every machine is drained" {
  var simulation = Simulation(1)
  for machine in 0..machine_count { simulation.scheduler.set_drained(machine, true) }
  simulation.advance(7 * day)

  // That's the five that were waiting, and the last of the scripted morning.
  expect simulation.scheduler.waiting().size == 6
}

test "a visitor can often find a job that a shorter request would start" {
  var simulation = Simulation(each(1..=4)), hours_with_an_offer = 0
  for _ in 0..200 {
    simulation.advance(hour)
    scheduler = simulation.scheduler
    if scheduler.waiting().any(job => explain(scheduler, job).start_now_offer is not none) {
      hours_with_an_offer += 1
    }
  }

  expect hours_with_an_offer >= 60
}
