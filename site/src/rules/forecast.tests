import ./helpers { job, with_a_gap }

test "the forecast goes by what jobs ask for, and can't see what they need" {
  var scheduler = Scheduler()
  scheduler.submit(job(1, 16, 4, needed: 10))
  scheduler.submit(job(2, 16, 2, needed: 10))
  scheduler.submit(job(3, 1, 1))
  expect expected_start(scheduler, job(3, 1, 1)) == 360
}

test "there's no forecast for a job that can never fit, or isn't waiting" {
  var scheduler = with_a_gap()
  expect expected_start(scheduler, job(9, 1, 1)) is none
  scheduler.set_drained(0, true)
  expect expected_start(scheduler, scheduler.waiting()[0]) is none
}
