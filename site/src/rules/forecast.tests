import random
import ./audit { watch_with }
import ./events { Pace, apply, random_act }
import ./helpers { job, maintenance, pass_time, started_at, with_a_gap }
import ./machines { Machine }
import ./work { Work }

test "the forecast goes by what jobs ask for, and can't see what they need" {
  var scheduler = Scheduler()
  scheduler.submit(job(1, 16, 4, needed: 10))
  scheduler.submit(job(2, 16, 2, needed: 10))
  scheduler.submit(job(3, 1, 1))
  expect forecast_start(scheduler, job(3, 1, 1)) == 360
}

test "there's no forecast for a job that can never fit, or isn't waiting" {
  var scheduler = with_a_gap()
  expect forecast_start(scheduler, job(9, 1, 1)) is none
  scheduler.set_drained(0, true)
  expect forecast_start(scheduler, scheduler.waiting()[0]) is none
}

// A scheduler after some random acts, none of whose jobs will end early.
fn with_no_early_ends(seed: Int, pace: Pace) -> Scheduler {
  after_random_acts(seed, pace, _ => 9999)
}

fn after_random_acts(seed: Int, pace: Pace, work_for: fn(Job) -> Int) -> Scheduler {
  var rng = random.new(seed), scheduler = Scheduler()
  for id in 0..30 {
    apply(edit scheduler, match random_act(scheduler, edit rng, pace, id) {
      :submit(arrival) => :submit(Job { ..arrival, needed: Work(work_for(arrival)) })
      other => other
    })

    pass_time(edit scheduler, pace.draw(edit rng, 0, pace.pause))
  }

  scheduler
}

test "every forecast comes true if no job arrives and none ends early" (seed: u32, pace: Pace) {
  set_time_limit(120s)
  var scheduler = with_no_early_ends(seed, pace)
  forecasts = scheduler.waiting().map(waiter => (waiter, forecast_start(scheduler, waiter)))
  for (waiter, forecast) in forecasts.sorted_by(entry => entry.1 else 0) {
    expect (forecast is none) == (waiter.width > scheduler.cluster.in_service())
    start = forecast else continue
    pass_time(edit scheduler, start - scheduler.cluster.now)
    expect started_at(scheduler, waiter.id) == start
  }
}

fn when_and_where(runs: [Run]) -> List<(Int, Int, List<Machine>)> {
  runs.map(run => (run.job.id, run.start, run.machines))
}

// Lets the minutes pass one by one, until every waiting job that fits has started.
fn play_out(take scheduler: Scheduler) -> List<Run> {
  var runs = copy scheduler.cluster.running
  while scheduler.contender_count() > 0 {
    scheduler.tick()
    for run in scheduler.cluster.running {
      if not runs.any(seen => seen.job.id == run.job.id) { runs.push(run) }
    }
  }

  runs
}

test "every job then starts just when and where it was forecast to" (seed: u32, pace: Pace) {
  set_time_limit(120s)
  scheduler = with_no_early_ends(seed, pace)
  expect when_and_where(Forecast(scheduler).runs) == when_and_where(play_out(scheduler))
}

test "a forecast has each job that fits, and never two things on a machine" (
  seed: u32,
  pace: Pace,
) {
  set_time_limit(120s)
  _ = watch_with(seed, pace, (scheduler, books) => {
    forecast = Forecast(scheduler)
    for waiter in scheduler.waiting() {
      run = forecast.run_of(waiter.id)
      expect (run is none) == (waiter.width > books.in_service())
      expect run?.start == forecast_start(scheduler, waiter)
      if run is some(it) {
        expect it.machines.all(machine => not books.is_drained[machine])
      }
    }

    if books.reserved is some(top) { expect forecast.run_of(top.job.id)?.start == top.start }
    for at, run in forecast.runs {
      before = forecast.runs[..at].filter(other => other.start + other.job.requested > run.start)
      for machine in run.machines {
        expect not books.is_booked(machine, run.start, run.job.requested)
        expect not before.any(other => other.machines.has(machine))
      }
    }
  })
}

test "the likely start halves the time that each job has left, and rounds up" {
  var scheduler = Scheduler()
  scheduler.submit(job(1, 16, 4, needed: 200))
  scheduler.submit(Job { ..job(2, 16, 1), requested: 45 })
  scheduler.submit(job(3, 16, 1))
  pass_time(edit scheduler, 99)
  likely = likely_starts(scheduler, Forecast(scheduler))
  expect likely.get(2) == 99 + 71 and likely.get(3) == 99 + 71 + 23
}

// The first run shows when each job starts. In the second, each ends halfway through what it has
// left when the guess is made. Until then the two are the same.
test "the likely start is when the job would start if that guess came true, or else the forecast" (
  seed: u32,
  pace: Pace,
) {
  set_time_limit(120s)
  slow = with_no_early_ends(seed, pace)
  now = slow.cluster.now
  quick = after_random_acts(seed, pace, arrival => {
    running = slow.cluster.running.first_where(run => run.job.id == arrival.id)
    if running is some(run) { return now - run.start + (run.span().to - now + 1) / 2 }
    waiter = slow.waiting().first_where(other => other.id == arrival.id) else return 9999
    (waiter.requested + 1) / 2
  })

  (likely, latest) = (likely_starts(slow, Forecast(slow)), play_out(slow))
  expect likely.size == latest.size
  for run in play_out(quick) {
    forecast = latest.first_where(other => other.job.id == run.job.id) else panic("it never starts")
    expect likely.get(run.job.id) == min(run.start, forecast.start)
  }
}

test "of two jobs that would end together, the lower number is named first" {
  var scheduler = with_a_gap()
  scheduler.submit(job(3, 2, 4))
  scheduler.submit(job(4, 2, 1))
  forecast = Forecast(scheduler)
  top = forecast.run_of(2) else panic("the top job has a forecast")
  expect forecast.runs_before(top).map(run => run.job.id) == [4, 1, 3]
}

test "only maintenance on a job's own machines, between now and its start, comes before it" {
  (from, to, is_before) = each((0, 10, false), (0, 11, true), (239, 240, true), (360, 400, false))
  var scheduler = with_a_gap()
  expect scheduler.book(maintenance(15, 15, from, to))
  pass_time(edit scheduler, 10)
  top = Forecast(scheduler).run_of(2) else panic("the top job has a forecast")
  expect follows_maintenance(scheduler.cluster, top) == is_before
  expect not follows_maintenance(scheduler.cluster, Run { ..top, machines: [14] })
}

test "the offer to wait less is the longest request with an earlier forecast, as all below it have" (
  seed: u32,
  pace: Pace,
) {
  set_time_limit(120s)
  scheduler = with_no_early_ends(seed, pace)
  for waiter in scheduler.waiting() {
    (was, offer) =
      (Forecast(scheduler).run_of(waiter.id)?.start, wait_less_offer(scheduler, waiter))
    if offer is some(it) { expect it.instead_of == was }
    for requested in 15..waiter.requested by 15 {
      var changed = copy scheduler
      expect changed.wait_less(waiter, requested)
      start = Forecast(changed).run_of(waiter.id)?.start
      expect wait_less_start(scheduler, waiter, requested) == start
      expect (start is none) == (was is none) and (start else 0) <= (was else 0)
      expect (start != was) == (requested <= (offer?.requested else 0))
      if offer is some(it) and it.requested == requested { expect start == it.start }
    }
  }
}

test "a job that takes the offer to wait less starts when it was told, and the top job no later" (
  seed: u32,
  pace: Pace,
) {
  set_time_limit(120s)
  scheduler = with_no_early_ends(seed, pace)
  for waiter in scheduler.waiting() {
    offer = wait_less_offer(scheduler, waiter) else continue
    top = scheduler.reserved else panic("a job that fits is waiting")
    var changed = copy scheduler
    expect changed.wait_less(waiter, offer.requested)
    runs = play_out(changed)
    expect runs.any(run => run.job.id == waiter.id and run.start == offer.start)
    expect runs.any(run => run.job.id == top.job.id and run.start <= top.start)
  }
}

test "a boost starts its job when the preview said, and delays or starts just the jobs that it named" (
  seed: u32,
  pace: Pace,
) {
  set_time_limit(120s)
  scheduler = with_no_early_ends(seed, pace)
  unboosted = play_out(scheduler)
  for waiter in scheduler.waiting() {
    preview = boost_effect(scheduler, Forecast(scheduler), waiter)
    expect (preview is none) == (waiter.boost > 0 or waiter.width > scheduler.cluster.in_service())
    effect = preview else continue
    var changed = copy scheduler
    changed.set_boosted(waiter.id, true)
    starts = Map.of(play_out(changed), run => (run.job.id, run.start))
    expect starts.get(waiter.id) == effect.start
    expect effect.delayed == scheduler.waiting().filter(other => {
      unboosted.any(run => run.job.id == other.id and run.start < starts[other.id])
    })

    expect effect.also_started == scheduler.waiting().filter(other => {
      other != waiter and starts.get(other.id) == scheduler.cluster.now
    })
  }
}
