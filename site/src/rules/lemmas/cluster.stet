part of cluster

// What the jobs had used by `then`, and the minutes since for each of their machines, is what has
// been used by those that end now and those that go on.
spec fn the_minutes_add_up(lab: Lab, running: [Run], then: Minute, now: Minute) -> Bool {
  running.sum(run => used_by(lab, run, then)) + held_by(lab, running, now - then)
    == running.filter(run => run.is_over(now)).sum(run => used_by(lab, run, now))
      + running.filter(run => not run.is_over(now)).sum(run => used_by(lab, run, now))
}

proof fn minutes_add_up(lab: Lab, running: [Run], then: Minute, now: Minute) {
  claim the_minutes_add_up(lab, running, then, now)

  if running.size > 0 { minutes_add_up(lab, running[..running.size - 1], then, now) }
}

// Forgetting a step at a time leaves the same jobs as forgetting all at once.
proof fn forgetting_adds_up(all: [Finished], then: Minute, now: Minute) {
  require then <= now
  claim identical(
    all.filter(done => done.end > then - 24 * 60).filter(done => now - done.end < memory),
    all.filter(done => done.end > now - 24 * 60),
  )

  if all.size > 0 { forgetting_adds_up(all[..all.size - 1], then, now) }
}

proof fn each_ends_or_goes_on(running: [Run], now: Minute) {
  claim every id: Int {
    running.count(run => run.job.id == id)
      == running.filter(run => run.is_over(now)).count(run => run.job.id == id)
        + running.filter(run => not run.is_over(now)).count(run => run.job.id == id)
  }

  if running.size > 0 { each_ends_or_goes_on(running[..running.size - 1], now) }
}
