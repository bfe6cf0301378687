// Random things that can happen to a scheduler, for the tests that watch one over time.
import random { Rng }
import ./cluster { Cluster, Maintenance }
import ./explain { explain }
import ./helpers { job, maintenance }
import ./jobs { Job, Lab, Request }
import ./machines { Machine, Stretch, machine_count, rack_size }
import ./minutes { day, hour }
import ./scheduler { Scheduler }

pub type Event =
  | minute
  | submit(Job)
  | start_now(Job, Request)
  | wait_less(Job, Request)
  | ask_for_more(Int)
  | drain(Machine, Bool)
  | book(Maintenance)
  | cancel(Maintenance)
  | boost(Int, Bool)
  | withdraw(Int)

// A run has `acts` events that people cause, with up to `pause` minutes after each. Its times are
// multiples of `grain`, so with a coarse one, things often end just as others begin, and labs tie.
pub table Pace | acts: Int | pause: Int | longest: Int | grain: Int {
  hectic       | 60        | 30         | 4 * hour     | 1
  on_the_hour  | 60        | hour       | 4 * hour     | hour
  days_long    | 100       | 3 * hour   | day          | 1
  many_drains  | 100       | 10         | 4 * hour     | 1
}

pub fn Pace.draw(self, edit rng: Rng, least: Int, most: Int) -> Int {
  rng.between(least.ceil_div(@grain), most / @grain) * @grain
}

pub fn apply(edit scheduler: Scheduler, event: Event) {
  match event {
    :minute => scheduler.tick()
    :submit(arrival) => scheduler.submit(arrival)
    :start_now(waiter, requested) => {
      shown = scheduler.placement(waiter, requested)
      expect scheduler.start_now(waiter, requested)
      expect scheduler.cluster.running.first_where(run => run.job.id == waiter.id)?.machines
        == shown
    }
    :wait_less(waiter, requested) => expect scheduler.wait_less(waiter, requested)
    :ask_for_more(id) => {
      run = scheduler.cluster.running.first_where(run => run.job.id == id)
      _ = scheduler.extend(run else panic("only a running job asks for more"))
    }
    :drain(machine, is_drained) => scheduler.set_drained(machine, is_drained)
    :book(booking) => _ = scheduler.book(booking)
    :cancel(booking) => scheduler.cancel(booking)
    :boost(id, is_boosted) => scheduler.set_boosted(id, is_boosted)
    :withdraw(id) => scheduler.withdraw(id)
  }
}

// If it's a new job, that gets this `id`.
pub fn random_act(scheduler: Scheduler, edit rng: Rng, pace: Pace, id: Int) -> Event {
  // These leave one top job after another too wide, and then make room for them again.
  if pace == :many_drains and rng.chance(0.5) {
    return :drain(rng.below(rack_size), rng.chance(0.5))
  }

  // Now and then this is a job that has started or gone, or never was.
  someone = if rng.chance(0.1) {
    rng.below(id + 1)
  } else {
    rng.choice(scheduler.waiting())?.id else -1
  }

  match rng.below(22) {
    0 | 1 => :drain(rng.below(4), rng.chance(0.6))
    2 | 3 => :book(random_booking(edit rng, pace, scheduler.cluster))
    4 => :cancel(rng.choice(scheduler.cluster.maintenance) else maintenance(0, 0, 0, 1))
    5 | 6 => :boost(someone, rng.chance(0.7))
    7 => :withdraw(someone)
    8 => random_start_now(scheduler, edit rng) else :minute
    9 => random_wait_less(scheduler, edit rng) else :minute
    10 | 11 =>
      rng.choice(scheduler.cluster.running).map(run => Event.ask_for_more(run.job.id)) else :minute
    else => :submit(random_job(edit rng, pace, id, scheduler.cluster.now))
  }
}

// On a busy cluster most would be refused, so some are moved past the running jobs.
fn random_booking(edit rng: Rng, pace: Pace, cluster: Cluster) -> Maintenance {
  first = rng.below(machine_count)
  last = rng.between(first, machine_count - 1)
  var from = cluster.now + pace.draw(edit rng, 0, pace.longest)
  if rng.chance(0.5) {
    from = max(from, cluster.first_empty(Stretch { first, last }))
  }

  maintenance(first, last, from, from + pace.draw(edit rng, 1, pace.longest / 2))
}

fn random_start_now(scheduler: Scheduler, edit rng: Rng) -> Event? {
  offers = scheduler.waiting()
    .filter_map(waiter => { (waiter, try explain(scheduler, waiter).start_now_offer) })

  (waiter, longest) = try rng.choice(offers)
  :start_now(waiter, if rng.chance(0.5) { longest } else { rng.between(1, longest / 15) * 15 })
}

// This may be any shorter request, and not just one that's offered.
fn random_wait_less(scheduler: Scheduler, edit rng: Rng) -> Event? {
  waiter = try rng.choice(scheduler.waiting().filter(other => other.requested > 15))
  :wait_less(waiter, rng.between(1, waiter.requested / 15 - 1) * 15)
}

fn random_job(edit rng: Rng, pace: Pace, id: Int, now: Int) -> Job {
  width = rng.between(1, if rng.chance(0.4) { machine_count } else { 3 })
  lab = Lab.all[rng.below(Lab.all.size)]
  requested = pace.draw(edit rng, 1, pace.longest).round_up(15)
  needed = pace.draw(edit rng, 1, pace.longest)
  Job { ..job(id, width, 1, lab: lab, needed: needed), requested, submitted: now }
}
