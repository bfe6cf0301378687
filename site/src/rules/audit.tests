// An auditor watches random days on the cluster. It keeps its own books, machine by machine and
// minute by minute, and shares none of the scheduler's arithmetic.
import random
import ./explain { explain }
import ./helpers { job, maintenance }
import ./jobs { Job, Lab }
import ./machines { machine_count }
import ./scheduler { Scheduler }

data Books { submitted: List<Int> = [], used: Map<Lab, Int> = Map() }

test "the books balance through a day of random jobs and meddling" (seed: u32) {
  set_time_limit(120s)
  var rng = random.new(seed), scheduler = Scheduler(), books = Books {}
  for id in 0..30 {
    act_at_random(edit scheduler, edit books, edit rng, id)
    audit(scheduler, books)
    for _ in 0..rng.below(30) { watch_a_minute(edit scheduler, edit books) }
    audit(scheduler, books)
  }
}

fn act_at_random(edit scheduler: Scheduler, edit books: Books, edit rng: random.Rng, id: Int) {
  someone = rng.choice(scheduler.waiting())?.id else -1
  match rng.below(16) {
    0 | 1 => scheduler.set_drained(rng.below(4), rng.chance(0.6))
    2 | 3 => {
      (first, from) = (rng.below(machine_count), scheduler.cluster.now + rng.below(200))
      _ = scheduler.book(
        maintenance(first, rng.between(first, 15), from, from + rng.between(1, 90))
      )
    }
    4 => if rng.choice(scheduler.cluster.maintenance) is some(booking) { scheduler.cancel(booking) }
    5 => scheduler.set_boosted(someone, rng.chance(0.7))
    6 => {
      scheduler.withdraw(someone)
      books.submitted.retain(other => other != someone)
    }
    7 => take_an_offer(edit scheduler)
    else => {
      width = rng.between(1, if rng.chance(0.4) { machine_count } else { 3 })
      lab = Lab.all[rng.below(Lab.all.size)]
      scheduler.submit(job(id, width, rng.between(1, 4), lab: lab, needed: rng.between(1, 200)))
      books.submitted.push(id)
    }
  }
}

fn take_an_offer(edit scheduler: Scheduler) {
  for waiter in scheduler.waiting() {
    offer = explain(scheduler, waiter).shorter else continue
    shown = scheduler.placement(waiter, offer)
    expect scheduler.start_shortened(waiter, offer)
    expect scheduler.cluster.running.first_where(run => run.job.id == waiter.id)?.machines == shown
    return
  }
}

fn watch_a_minute(edit scheduler: Scheduler, edit books: Books) {
  for machine in 0..machine_count {
    if scheduler.cluster.run_on(machine) is some(run) {
      books.used.get_or_insert(run.job.lab, 0) += 1
    }
  }

  scheduler.tick()
}

fn audit(scheduler: Scheduler, books: Books) {
  cluster = scheduler.cluster
  for lab in Lab.all {
    expect cluster.charged(lab) == (books.used.get(lab) else 0)
    expect cluster.recent_usage(lab) == (books.used.get(lab) else 0)
  }

  // No job is lost, or is in two places.
  ids = scheduler.waiting().map(waiter => waiter.id)
    + cluster.running.map(run => run.job.id)
    + cluster.finished.map(done => done.run.job.id)
  expect ids.sorted() == books.submitted

  // No job waits while there's a gap that would hold it.
  for waiter in scheduler.waiting() {
    expect usable_machines(scheduler, waiter) < waiter.width
    expect scheduler.reserved is not none or waiter.width > cluster.in_service()
  }
}

fn usable_machines(scheduler: Scheduler, waiter: Job) -> Int {
  end = scheduler.cluster.now + waiter.requested
  var is_taken = copy scheduler.cluster.is_drained
  for run in scheduler.cluster.running {
    for machine in run.machines { is_taken[machine] = true }
  }

  for booking in scheduler.cluster.maintenance {
    if booking.span.from >= end or booking.span.to <= scheduler.cluster.now { continue }
    for machine in booking.machines.first..=booking.machines.last { is_taken[machine] = true }
  }

  if scheduler.reserved is some(top) and top.start < end {
    for machine in top.machines { is_taken[machine] = true }
  }

  is_taken.count(taken => not taken)
}
