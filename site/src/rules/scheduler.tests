import ./helpers { job, pass_time, started_at, with_a_gap }

fn line(scheduler: Scheduler) -> List<Int> { scheduler.waiting().map(waiter => waiter.id) }

test "a job slips into the gap if it ends by the reserved start, and not a minute later" {
  var on_time = with_a_gap()
  on_time.submit(job(3, 4, 4))
  expect on_time.cluster.running[1].entry == :gap(2)

  var late = with_a_gap()
  late.tick()
  late.submit(job(3, 4, 4, needed: 5))
  expect line(late) == [2, 3]
}

test "the top job starts at its reserved minute though the gap is full" {
  var scheduler = with_a_gap()
  scheduler.submit(job(3, 4, 4, needed: 999))
  pass_time(edit scheduler, 240)
  expect started_at(scheduler, 2) == 240
}

test "the reservation moves up when a job ends early, and remembers its promise" {
  var scheduler = Scheduler()
  scheduler.submit(job(1, 8, 6, needed: 30))
  scheduler.submit(job(2, 8, 2))
  scheduler.submit(job(3, 16, 1))
  pass_time(edit scheduler, 30)
  expect scheduler.reserved?.start == 120 and scheduler.reserved?.promised == 360
}

test "the lab that has used least goes first, and the older job wins a tie" {
  var scheduler = with_a_gap()
  scheduler.tick()
  scheduler.submit(job(3, 8, 1, lab: :climate))
  scheduler.submit(job(4, 8, 1, lab: :materials))
  scheduler.submit(job(5, 8, 1, lab: :astronomy))
  expect line(scheduler) == [2, 4, 5, 3]
  pass_time(edit scheduler, 359)
  expect line(scheduler) == [3]
}

test "a gap job from the top job's own lab can't cost it its place" {
  var scheduler = with_a_gap()
  scheduler.submit(job(3, 4, 1, lab: :genomics))
  scheduler.submit(job(4, 4, 12, lab: :astronomy))
  pass_time(edit scheduler, 240)
  expect started_at(scheduler, 2) == 240
}
