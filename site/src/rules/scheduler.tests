import random
import ./audit { watch_with }
import ./events { Pace }
import ./helpers { job, maintenance, pass_time, started_at, with_a_gap }
import ./jobs { Job, Lab }

fn line(scheduler: Scheduler) -> List<Int> { scheduler.waiting().map(waiter => waiter.id) }

test "a job slips into the gap if it ends by the reserved start, and not a minute later" {
  var on_time = with_a_gap()
  on_time.submit(job(3, 4, 4))
  expect on_time.cluster.running[1].entry == :gap(2)

  var late = with_a_gap()
  late.tick()
  late.submit(job(3, 4, 4, needed: 5))
  expect line(late) == [2, 3]
}

test "the top job starts at its reserved minute though the gap is full" {
  var scheduler = with_a_gap()
  scheduler.submit(job(3, 4, 4, needed: 999))
  pass_time(edit scheduler, 240)
  expect started_at(scheduler, 2) == 240
}

test "the reservation moves up when a job ends early, and remembers its promise" {
  var scheduler = Scheduler()
  scheduler.submit(job(1, 8, 6, needed: 30))
  scheduler.submit(job(2, 8, 2))
  scheduler.submit(job(3, 16, 1))
  pass_time(edit scheduler, 30)
  expect scheduler.reserved?.start == 120 and scheduler.reserved?.job.promised == 360
}

test "the lab that has used least goes first, and the older job wins a tie" {
  var scheduler = with_a_gap()
  scheduler.tick()
  scheduler.submit(job(3, 8, 1, lab: :climate))
  scheduler.submit(job(4, 8, 1, lab: :materials))
  scheduler.submit(job(5, 8, 1, lab: :astronomy))
  expect line(scheduler) == [2, 4, 5, 3]
  pass_time(edit scheduler, 359)
  expect line(scheduler) == [3]
}

test "a gap job from the top job's own lab can't cost it its place" {
  var scheduler = with_a_gap()
  scheduler.submit(job(3, 4, 1, lab: :genomics))
  scheduler.submit(job(4, 4, 12, lab: :astronomy))
  pass_time(edit scheduler, 240)
  expect started_at(scheduler, 2) == 240
}

// Job 2 still has the reservation, but its lab's gap job has put its rank below job 4's.
fn with_usage_shifted() -> Scheduler {
  var scheduler = with_a_gap()
  scheduler.submit(job(3, 2, 1, lab: :genomics))
  scheduler.submit(job(4, 12, 12, lab: :astronomy))
  scheduler.tick()
  scheduler
}

test "a boosted job that starts at once doesn't hand the reservation to a third job" {
  var scheduler = with_usage_shifted()
  scheduler.submit(job(5, 1, 4))
  scheduler.set_boosted(5, true)
  expect started_at(scheduler, 5) == 1
  expect scheduler.reserved?.job.id == 2 and scheduler.reserved?.start == 241
}

test "the top job is next after a boosted job that took its reservation" {
  var scheduler = with_usage_shifted()
  scheduler.submit(job(5, 16, 1))
  scheduler.set_boosted(5, true)
  pass_time(edit scheduler, 299)
  expect started_at(scheduler, 2) == 300
}

test "a boost that's given and removed leaves the top job where it was" {
  var scheduler = with_usage_shifted()
  scheduler.submit(job(5, 16, 1))
  boosted = each(2, 4, 5)
  scheduler.set_boosted(boosted, true)
  scheduler.set_boosted(boosted, false)
  expect line(scheduler) == [2, 4, 5] and scheduler.reserved?.start == 240
}

test "a top job that was passed over for a drain takes the reservation back on the return" {
  var scheduler = with_usage_shifted()
  scheduler.submit(job(5, 12, 1, lab: :materials))
  scheduler.set_drained(15, true)
  scheduler.set_drained(15, false)
  expect line(scheduler) == [2, 4, 5] and scheduler.reserved?.start == 240
}

test "jobs that have given up the reservation keep the order in which they first did" {
  var scheduler = with_a_gap()
  for (id, width) in [(3, 15), (4, 14)] { scheduler.submit(job(id, width, 1)) }
  for machine in [15, 14] { scheduler.set_drained(machine, true) }
  expect line(scheduler) == [4, 2, 3]
  scheduler.set_drained(14, false)
  expect line(scheduler) == [3, 2, 4]
  scheduler.set_drained(14, true)
  expect line(scheduler) == [4, 2, 3]
}

test "a job that only had the reservation by a boost doesn't take it back" {
  var scheduler = with_a_gap()
  scheduler.submit(job(3, 15, 1))
  scheduler.submit(job(4, 16, 1))
  scheduler.set_boosted(4, true)
  scheduler.withdraw(2)
  scheduler.set_drained(15, true)
  scheduler.set_boosted(4, false)
  scheduler.set_drained(15, false)
  expect line(scheduler) == [3, 4]
}

test "a job that drains leave too wide is passed over until a machine returns" {
  var scheduler = with_a_gap()
  scheduler.submit(job(3, 2, 9))
  scheduler.set_drained(15, true)
  expect scheduler.reserved is none and started_at(scheduler, 3) == 0
  scheduler.set_drained(15, false)
  expect scheduler.reserved?.job.id == 2 and scheduler.reserved?.start == 540
}

test "maintenance pushes the reservation back, and canceling it brings that forward" {
  var scheduler = with_a_gap()
  expect not scheduler.book(maintenance(0, 0, 239, 400))
  expect scheduler.reserved?.start == 240
  expect scheduler.book(maintenance(0, 0, 359, 400))
  expect scheduler.reserved?.start == 400
  scheduler.cancel(maintenance(0, 0, 359, 400))
  expect scheduler.reserved?.start == 240
}

test "the latest boost takes the reservation, and gives it back when it's removed" {
  var scheduler = with_a_gap()
  scheduler.submit(job(3, 16, 1))
  scheduler.submit(job(4, 16, 1))
  scheduler.set_boosted(3, true)
  scheduler.set_boosted(4, true)
  expect line(scheduler) == [4, 3, 2]
  scheduler.set_boosted(4, false)
  expect line(scheduler) == [3, 2, 4]
}

test "a boosted job takes the reservation only once it can fit" {
  var scheduler = Scheduler()
  scheduler.set_drained(15, true)
  for id, width in [12, 15, 16] { scheduler.submit(job(id, width, 1)) }
  scheduler.set_boosted(2, true)
  expect scheduler.reserved?.job.id == 1
  scheduler.set_drained(15, false)
  expect scheduler.reserved?.job.id == 2
}

test "withdrawing the top job frees the machines that were held for it" {
  var scheduler = with_a_gap()
  scheduler.submit(job(3, 4, 9))
  scheduler.withdraw(2)
  expect line(scheduler) == [] and started_at(scheduler, 3) == 0
}

test "a job that asks to wait less keeps its rank, its boost and its first promise" {
  var scheduler = with_a_gap()
  scheduler.submit(job(3, 16, 4))
  scheduler.set_boosted(3, true)
  (before, at) = (scheduler.waiting(), each(0, 1))
  expect scheduler.wait_less(before[at], 15)
  expect line(scheduler) == [3, 2] and scheduler.reserved?.start == 240
  expect scheduler.waiting()[at] == Job { ..before[at], requested: 15 }
}

test "only a waiting job can ask to wait less, and its request can't grow" {
  var scheduler = with_a_gap()
  expect not scheduler.wait_less(scheduler.waiting()[0], each(120, 135))
  expect not scheduler.wait_less(job(1, 12, 4), 15)
}

fn running(scheduler: Scheduler, id: Int) -> Run {
  scheduler.cluster.running.first_where(run => run.job.id == id) else panic("it isn't running")
}

fn ask_for_more(edit scheduler: Scheduler, id: Int) -> Bool {
  scheduler.extend(running(scheduler, id))
}

test "a job that asks for more ends with its work or its new request, and pays for what it ran" {
  (needed, end) = each((50, 50), (70, 70), (99, 75))
  var scheduler = Scheduler()
  scheduler.submit(job(1, 2, 1, needed: needed))
  pass_time(edit scheduler, 49)
  scheduler.set_drained(0, true)
  before = running(scheduler, 1)
  expect scheduler.extend(before)
  expect scheduler.cluster.running == [Run { ..before, job: Job { ..before.job, requested: 75 } }]
  pass_time(edit scheduler, 100)
  expect scheduler.cluster.finished[0].end == end and scheduler.cluster.charged(:climate) == 2 * end
}

test "only a running job can have more, and only up to 24 hours" {
  var scheduler = Scheduler()
  scheduler.submit(Job { ..job(1, 1, 1, needed: 5), requested: 1425 })
  scheduler.submit(job(2, 1, 1, needed: 1))
  ended = running(scheduler, 2)
  scheduler.tick()
  expect not scheduler.extend(ended)
  expect ask_for_more(edit scheduler, 1) and not ask_for_more(edit scheduler, 1)
  expect scheduler.limit_on(running(scheduler, 1)) == :longest_request
}

test "a job can have more up to maintenance on one of its machines, and not a minute into it" {
  (machine, from, is_allowed) = each((1, 75, true), (1, 74, false), (2, 60, true))
  var scheduler = Scheduler()
  scheduler.submit(job(1, 2, 1, needed: 5))
  expect scheduler.book(maintenance(machine, machine, from, 200))
  expect ask_for_more(edit scheduler, 1) == is_allowed
}

test "the soonest maintenance is the limit that's named, even if the top job is in the way too" {
  var scheduler = with_a_gap()
  for from in [250, 245, 248] { expect scheduler.book(maintenance(0, 0, from, 251)) }
  expect scheduler.reserved?.start == 251
  expect scheduler.limit_on(running(scheduler, 1)) == :maintenance(maintenance(0, 0, 245, 251))
}

test "a job can have more up to the reserved start, and not a minute past it" {
  (delay, is_allowed) = each((0, true), (1, false))
  var scheduler = with_a_gap()
  pass_time(edit scheduler, delay)
  scheduler.submit(Job { ..job(3, 1, 1, needed: 5), requested: 225 })
  expect ask_for_more(edit scheduler, 3) == is_allowed
  expect scheduler.limit_on(running(scheduler, each(1, 3))) == :reservation(2, 240)
  expect scheduler.reserved?.start == 240
}

test "a job can keep a reserved machine for as long as the top job can do with another" {
  var scheduler = Scheduler()
  for id, width in [1, 1, 12, 15] { scheduler.submit(job(id, width, 4)) }
  expect scheduler.reserved?.machines.has(0) == true and ask_for_more(edit scheduler, 0)
  expect scheduler.reserved?.machines.has(0) == false and scheduler.reserved?.start == 240
  expect not ask_for_more(edit scheduler, 1) and ask_for_more(edit scheduler, 0)
  pass_time(edit scheduler, 240)
  expect started_at(scheduler, 3) == 240
}

test "a long tick stops at the first end of a job or of maintenance" {
  var scheduler = with_a_gap()
  scheduler.submit(job(3, 1, 2, needed: 50))
  expect scheduler.book(maintenance(15, 15, 10, 70))
  for stop in [50, 70, 170, 240] {
    scheduler.tick(most: 100)
    expect scheduler.cluster.now == stop
  }

  expect started_at(scheduler, 2) == 240
}

test "a long tick does just what its minutes would do one by one" (seed: u32, pace: Pace) {
  set_time_limit(120s)
  var rng = random.new(seed)
  _ = watch_with(seed, pace, (scheduler, _) => {
    var leaping = copy scheduler, stepping = copy scheduler
    leaping.tick(most: rng.between(1, 2000))
    pass_time(edit stepping, leaping.cluster.now - scheduler.cluster.now)
    (leapt, stepped) = (leaping.cluster, stepping.cluster)
    expect leaping.waiting() == stepping.waiting() and leaping.reserved == stepping.reserved
    expect leapt.running == stepped.running and leapt.finished == stepped.finished
    expect leapt.maintenance == stepped.maintenance
    expect Lab.all.all(lab => leapt.charged(lab) == stepped.charged(lab))
  })
}
