import ./rules/helpers { job, with_a_gap }

test "asking to start now says nothing, unless the gap has closed or the job has started" {
  var scheduler = with_a_gap()
  scheduler.submit(job(3, 4, 9))
  change = Change.start_now(job(3, 4, 9), 240)
  started = scheduler.what_if((edit it) => change.apply(edit it))
  expect started.cluster.is_running(3) and change.message(scheduler, started) is none

  scheduler.tick()
  for before in [scheduler, started] {
    after = before.what_if((edit it) => change.apply(edit it))
    expect after.cluster.running == before.cluster.running and after.waiting() == before.waiting()
    expect change.message(before, after)
      == Message { text: "That gap has just closed.", is_warning: true }
  }
}
