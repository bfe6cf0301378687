// An auditor watches random runs of the cluster, and after every event and every minute it compares
// the scheduler with its own books.
import random
import ./books { Books, a_day }
import ./events { Event, Pace, apply, random_act }
import ./jobs { Job, Lab }
import ./scheduler { Scheduler }

test "the books balance through hours of random jobs and meddling" (seed: u32) {
  set_time_limit(120s)
  _ = watch(seed, :hectic)
}

test "the books balance when everything happens on the hour" (seed: u32) {
  set_time_limit(120s)
  _ = watch(seed, :on_the_hour)
}

test "the books balance over days, as usage ages and the past is forgotten" (seed: u32) {
  set_time_limit(120s)
  _ = watch(seed, :days_long)
}

test "the books balance as machines are drained and returned" (seed: u32) {
  set_time_limit(120s)
  _ = watch(seed, :many_drains)
}

test "returning a machine at once undoes any drain that started no job" (seed: u32, pace: Pace) {
  set_time_limit(120s)
  var rng = random.new(seed)
  _ = watch_with(seed, pace, (scheduler, _) => {
    machine = rng.below(16)
    if scheduler.cluster.is_drained[machine] { return }

    var changed = copy scheduler
    changed.set_drained(machine, true)
    if changed.cluster.running != scheduler.cluster.running { return }
    changed.set_drained(machine, false)
    expect changed.reserved.map(top => (top.job.id, top.start))
      == scheduler.reserved.map(top => (top.job.id, top.start))
  })
}

test "the last day's drained minutes are just those that the books have" (seed: u32, pace: Pace) {
  set_time_limit(120s)
  var rng = random.new(seed)
  _ = watch_with(seed, pace, (scheduler, books) => {
    machine = rng.below(8)
    var minutes = List<Int>(), in_the_books = List<Int>()
    for span in scheduler.cluster.stood_drained(machine) {
      for minute in span.from..span.to { minutes.push(minute) }
    }

    for minute in max(0, books.now - a_day)..books.now {
      if books.stood_drained[minute][machine] { in_the_books.push(minute) }
    }

    expect minutes == in_the_books
  })
}

// One quarter of an hour seldom reaches a limit, so here the jobs go on asking.
test "the books balance when every running job takes all the time that it can" (
  seed: u32,
  pace: Pace,
) {
  set_time_limit(120s)
  var rng = random.new(seed)
  _ = watch_with(seed, pace, (watched, its_books) => {
    if not rng.chance(0.02) { return }

    var scheduler = copy watched, books = copy its_books
    for run in watched.cluster.running {
      while books.may_have_more(run.job.id) {
        audit(edit scheduler, edit books, :ask_for_more(run.job.id))
      }

      audit(edit scheduler, edit books, :ask_for_more(run.job.id))
    }

    for _ in 0..pace.pause { audit(edit scheduler, edit books, :minute) }
  })
}

test "a long run goes on until jobs and maintenance have been over for a day" {
  books = watch(each(1..=5), :days_long)
  expect books.finished.any(done => done.end + a_day < books.now)
  expect books.bookings.any(booking => booking.span.to + a_day < books.now)
}

pub fn watch(seed: Int, pace: Pace) -> Books {
  watch_with(seed, pace, (_, _) => {})
}

// Calls `inspect` after each act, and again after the minutes that follow it.
pub fn watch_with(seed: Int, pace: Pace, inspect: fn(Scheduler, Books)) -> Books {
  var rng = random.new(seed), scheduler = Scheduler(), books = Books {}
  for id in 0..pace.acts {
    audit(edit scheduler, edit books, random_act(scheduler, edit rng, pace, id))
    inspect(scheduler, books)
    for _ in 0..pace.draw(edit rng, 0, pace.pause) { audit(edit scheduler, edit books, :minute) }
    inspect(scheduler, books)
  }

  books
}

fn audit(edit scheduler: Scheduler, edit books: Books, event: Event) {
  bookings = books.bookings.size
  apply(edit scheduler, event)
  books.record(event)
  held = books.reserved.take()

  var line = books.ranking()
  if held is some(top) and keeps_its_place(books, top.job, event) { put_first(edit line, top.job) }
  is_protected = held is some(top) and not may_delay(books, top.job, event)
  for job in line { audit_turn(scheduler, edit books, job) }

  if event is :book(_) and books.bookings.size == bookings { expect scheduler.reserved == held }
  if is_protected and held is some(top) {
    expect books.running.any(run => run.job.id == top.job.id)
      or (books.reserved is some(kept) and kept.job.id == top.job.id and kept.start <= top.start)
  }

  if held is some(top) { audit_loss(books, top.job, event) }
  audit_records(scheduler, books)
}

// An unboosted top job that still fits only loses the reservation to a boosted job, or to one that
// had it earlier and that a machine's return has just made room for.
fn audit_loss(books: Books, loser: Job, event: Event) {
  if loser.is_boosted() or loser.width > books.in_service() { return }
  if not books.waiting.any(job => job.id == loser.id) { return }

  winner = books.reserved?.job else panic("a job that fits is waiting, so one has the reservation")
  if winner.id == loser.id or books.boost(winner) > 0 { return }
  expect event is :drain(_, false) and winner.width == books.in_service()
  expect books.standing(winner) > books.standing(loser)
}

fn put_first(edit line: List<Job>, first: Job) { line.sort_by(job => job.id != first.id) }

fn keeps_its_place(books: Books, top: Job, event: Event) -> Bool {
  is_outranked = books.waiting.any(job => {
    (books.boost(job), books.standing(job)) > (books.boost(top), books.standing(top))
      and job.width <= books.in_service()
  })

  not is_outranked and event != :boost(top.id, false)
}

fn may_delay(books: Books, top: Job, event: Event) -> Bool {
  match event {
    :drain(_, true) | :book(_) => true
    :drain(_, false) | :boost(_, _) => not keeps_its_place(books, top, event)
    :withdraw(id) => id == top.id
    :minute | :submit(_) | :start_now(_, _) | :wait_less(_, _) | :cancel(_) => false
    :ask_for_more(_) => false
  }
}

// When its turn comes, a job starts if there's room for it. The first that has to wait, and could
// ever fit, gets the reservation. Only the choice of machines is left to the scheduler.
fn audit_turn(scheduler: Scheduler, edit books: Books, job: Job) {
  open = books.open_to(job)
  started = scheduler.cluster.running.first_where(run => run.job.id == job.id)
  expect (started is not none) == (open.size >= job.width)
  expect (started is not none) == books.has_room_for(job)

  if started is some(run) {
    expect as_submitted(run.job) == job and run.start == books.now
    expect open.count(machine => run.machines.has(machine)) == job.width
    if books.reserved is some(top) {
      expect run.entry == :gap(top.job.id)
    } else {
      expect run.entry == :top
    }

    books.waiting.retain(other => other.id != job.id)
    books.running.push(run)
  } else if books.reserved is none and job.width <= books.in_service() {
    top = scheduler.reserved else panic("the top job has no reservation")
    expect as_submitted(top.job) == job
    expect books.free(top.start, job.requested).count(machine => top.machines.has(machine))
      == job.width
    expect books.free(top.start - 1, job.requested).size < job.width
    books.reserve(top)
  }
}

fn as_submitted(job: Job) -> Job { Job { ..job, boost: 0, displaced: 0, promised: none } }

fn audit_records(scheduler: Scheduler, books: Books) {
  cluster = scheduler.cluster
  for lab in Lab.all {
    expect cluster.charged(lab) == books.charged(lab)
    expect cluster.recent_usage(lab) == books.recent_usage(lab)
  }

  // No job is lost or is in two places, and the queue is shown in the order of its turns.
  var line = books.ranking()
  if books.reserved is some(top) { put_first(edit line, top.job) }
  expect scheduler.waiting().map(job => (job.id, job.is_boosted()))
    == line.map(job => (job.id, books.boost(job) > 0))
  expect scheduler.contender_count() == line.count(job => job.width <= books.in_service())
  expect scheduler.reserved == books.reserved
  expect cluster.running == books.running

  // What's over is listed for a day, to the minute.
  expect cluster.finished == books.finished.filter(done => done.end + a_day > books.now)
  expect cluster.maintenance
    == books.bookings.filter(booking => booking.span.to + a_day > books.now)
}
