part of cluster

// What the jobs had used a minute ago, and a minute more for each of their machines, is what has
// been used by those that end now and those that go on.
spec fn a_minute_adds_up(lab: Lab, running: [Run], now: Minute) -> Bool {
  running.sum(run => used_by(lab, run, now - 1)) + held_by(lab, running)
    == running.filter(run => run.is_over(now)).sum(run => used_by(lab, run, now))
      + running.filter(run => not run.is_over(now)).sum(run => used_by(lab, run, now))
}

proof fn minute_adds_up(lab: Lab, running: [Run], now: Minute) {
  claim a_minute_adds_up(lab, running, now)

  if running.size > 0 { minute_adds_up(lab, running[..running.size - 1], now) }
}

// Forgetting a minute at a time leaves the same jobs as forgetting all at once.
proof fn forgetting_adds_up(all: [Finished], now: Minute) {
  claim identical(
    all.filter(done => done.end > now - 1 - 24 * 60).filter(done => now - done.end < memory),
    all.filter(done => done.end > now - 24 * 60),
  )

  if all.size > 0 { forgetting_adds_up(all[..all.size - 1], now) }
}

proof fn each_ends_or_goes_on(running: [Run], now: Minute) {
  claim every id: Int {
    running.count(run => run.job.id == id)
      == running.filter(run => run.is_over(now)).count(run => run.job.id == id)
        + running.filter(run => not run.is_over(now)).count(run => run.job.id == id)
  }

  if running.size > 0 { each_ends_or_goes_on(running[..running.size - 1], now) }
}
