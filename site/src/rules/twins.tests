// The scheduler never goes by how long a job really takes. So two that are given the same events,
// but different amounts of work, have to agree until that makes a job end.
import random { Rng }
import ./audit { watch }
import ./books { Books, a_day }
import ./events { Event, Pace, apply }
import ./explain { explain }
import ./forecast { Forecast, boost_effect, forecast_start, likely_starts, wait_less_offer }
import ./jobs { Job }
import ./scheduler { Scheduler }
import ./work { Work }

test "twins that differ only in the work that's left make the same decisions" (
  seed: u32,
  pace: Pace,
) {
  set_time_limit(120s)
  books = watch(seed, pace)
  var rng = random.new(seed), first = Scheduler(), second = Scheduler()
  until = rng.between(0, books.now)
  for event in books.events {
    if event == :minute and first.cluster.now == until { break }
    apply(edit first, event)
    apply(edit second, match event {
      :submit(job) => :submit(Job { ..job, needed: Work(other_work(books, job, until, edit rng)) })
      :start_now(job, requested) => :start_now(twin_of(job, second), requested)
      :wait_less(job, requested) => :wait_less(twin_of(job, second), requested)
      else => event
    })

    compare_schedules(first, second)
    if event != :minute { compare_explanations(first, second) }
  }

  expect Forecast(first) == Forecast(second)
  expect likely_starts(first, Forecast(first)) == likely_starts(second, Forecast(second))
  for job in first.waiting() {
    expect forecast_start(first, job) == forecast_start(second, twin_of(job, second))
    expect wait_less_offer(first, job) == wait_less_offer(second, twin_of(job, second))
    expect boost_preview(first, job) == boost_preview(second, twin_of(job, second))
  }
}

fn boost_preview(scheduler: Scheduler, job: Job) -> (Int, List<Int>, List<Int>)? {
  effect = try boost_effect(scheduler, Forecast(scheduler), job)
  (effect.start, effect.delayed.map(other => other.id), effect.also_started.map(other => other.id))
}

// Any amount of work that can't have shown by `until`. Knowing how the run goes lets the twins stay
// together for days, where work that was drawn blindly would part them at the first job's end.
fn other_work(books: Books, job: Job, until: Int, edit rng: Rng) -> Int {
  done = books.finished.first_where(done => done.run.job.id == job.id)
  if done is some(ended) and ended.end <= until { return job.needed.minutes() }

  start =
    done?.run.start else books.running.first_where(run => run.job.id == job.id)?.start else until
  max(0, until - start) + if rng.chance(0.3) { 1 } else { rng.between(1, a_day) }
}

fn twin_of(job: Job, scheduler: Scheduler) -> Job {
  scheduler.waiting().first_where(other => other.id == job.id) else panic("its twin isn't waiting")
}

fn compare_schedules(first: Scheduler, second: Scheduler) {
  expect first.cluster.running.map(
    run => (run.job.id, run.machines, run.span(), run.entry, run.job.promised)
  )
    == second.cluster.running.map(
      run => (run.job.id, run.machines, run.span(), run.entry, run.job.promised)
    )
  expect first.reserved.map(top => (top.job.id, top.machines, top.start, top.job.promised))
    == second.reserved.map(top => (top.job.id, top.machines, top.start, top.job.promised))
}

fn compare_explanations(first: Scheduler, second: Scheduler) {
  expect first.cluster.running.map(run => first.limit_on(run))
    == second.cluster.running.map(run => second.limit_on(run))
  expect first.waiting().map(job => job.id) == second.waiting().map(job => job.id)
  for job in first.waiting() {
    (twin, why) = (twin_of(job, second), explain(first, job))
    expect why == explain(second, twin)
    if why.start_now_offer is some(offer) {
      expect first.placement(job, offer) == second.placement(twin, offer)
    }
  }
}
