import ./helpers { job, maintenance, pass_time, started_at, with_a_gap }

test "a job that's too long for the gap is offered all of the gap, in whole quarters" {
  var scheduler = with_a_gap()
  pass_time(edit scheduler, 1)
  waiter = job(3, 4, 9)
  scheduler.submit(waiter)
  why = explain(scheduler, waiter)
  expect why.reason == :would_delay_top and why.idle == 4 and why.start_now_offer == 225
  expect why.obstacles[11] == :busy(1) and why.obstacles[12] == :reservation_ahead(240)

  expect not scheduler.start_now(waiter, 240)
  expect scheduler.start_now(waiter, 225)
  expect started_at(scheduler, 3) == 1 and scheduler.reserved?.start == 240
}

test "an offer to start now can't be taken twice" {
  var scheduler = with_a_gap()
  scheduler.submit(job(3, 1, 9))
  expect scheduler.start_now(job(3, 1, 9), 60)
  expect not scheduler.start_now(job(3, 1, 9), 60)
}

test "no request helps a job that needs more machines than are idle, or in service" {
  var scheduler = with_a_gap()
  expect explain(scheduler, job(3, 5, 9))
    is Explanation { reason: :too_few_idle, start_now_offer: none, .. }
  scheduler.set_drained(0, true)
  why = explain(scheduler, scheduler.waiting()[0])
  expect why.reason == :too_wide and why.start_now_offer is none and why.obstacles[0] == :drained
}

test "the top job is offered the time before maintenance, and isn't in its own way" {
  var scheduler = Scheduler()
  expect scheduler.book(maintenance(0, 7, 100, 130))
  scheduler.submit(job(1, 12, 4))
  waiter = scheduler.waiting()[0]
  why = explain(scheduler, waiter)
  expect why.reason == :crosses_maintenance and why.start_now_offer == 90
  expect why.obstacles[7] == :maintenance_ahead(100) and why.obstacles[8] == :nothing
  expect scheduler.start_now(waiter, 90) and scheduler.reserved is none
}

test "each machine shows the obstacle that comes first" {
  var scheduler = with_a_gap()
  expect scheduler.book(maintenance(12, 12, 0, 30))
  expect scheduler.book(maintenance(13, 13, 60, 90))
  expect scheduler.book(maintenance(14, 14, 400, 500))
  why = explain(scheduler, job(3, 3, 9))
  expect why.obstacles[12..15]
    == [:under_maintenance(30), :maintenance_ahead(60), :reservation_ahead(240)]
  expect why.idle == 3 and why.start_now_offer == 60
}

test "a machine is in maintenance until the last of the bookings that run together" {
  var scheduler = with_a_gap()
  for (from, to) in [(90, 120), (0, 60), (30, 90), (121, 150)] {
    expect scheduler.book(maintenance(12, 12, from, to))
  }

  expect scheduler.book(maintenance(13, 13, 0, 200))
  expect explain(scheduler, job(3, 3, 9)).obstacles[12] == :under_maintenance(120)
}
