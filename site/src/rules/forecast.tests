import random
import ./events { Pace, apply, random_act }
import ./helpers { job, pass_time, started_at, with_a_gap }
import ./work { Work }

test "the forecast goes by what jobs ask for, and can't see what they need" {
  var scheduler = Scheduler()
  scheduler.submit(job(1, 16, 4, needed: 10))
  scheduler.submit(job(2, 16, 2, needed: 10))
  scheduler.submit(job(3, 1, 1))
  expect expected_start(scheduler, job(3, 1, 1)) == 360
}

test "there's no forecast for a job that can never fit, or isn't waiting" {
  var scheduler = with_a_gap()
  expect expected_start(scheduler, job(9, 1, 1)) is none
  scheduler.set_drained(0, true)
  expect expected_start(scheduler, scheduler.waiting()[0]) is none
}

test "every forecast comes true if no job arrives and none ends early" (seed: u32, pace: Pace) {
  set_time_limit(120s)
  var rng = random.new(seed), scheduler = Scheduler()
  for id in 0..30 {
    apply(edit scheduler, match random_act(scheduler, edit rng, pace, id) {
      :submit(arrival) => :submit(Job { ..arrival, needed: Work(9999) })
      other => other
    })

    pass_time(edit scheduler, pace.draw(edit rng, 0, pace.pause))
  }

  forecasts = scheduler.waiting().map(waiter => (waiter, expected_start(scheduler, waiter)))
  for (waiter, forecast) in forecasts.sorted_by(entry => entry.1 else 0) {
    expect (forecast is none) == (waiter.width > scheduler.cluster.in_service())
    start = forecast else continue
    pass_time(edit scheduler, start - scheduler.cluster.now)
    expect started_at(scheduler, waiter.id) == start
  }
}
