// Through the auditor's random runs, everything that a waiting job is told is compared with what
// the auditor's own books say.
import ../rules/audit { watch_with }
import ../rules/books { Books }
import ../rules/events { Pace }
import ../rules/explain { explain }
import ../rules/helpers
import ../rules/machines

test "every reason that a job is given is true, and so is every number" (seed: u32, pace: Pace) {
  set_time_limit(120s)
  _ = watch_with(seed, pace, (scheduler, books) => {
    for job in scheduler.waiting() {
      why = explain(scheduler, job)
      audit_answer(books, job, headline(scheduler, job, why), detail(scheduler, job, why))
      audit_machines(books, job, groups(why, books.now))
      expect why.start_now_offer == longest_that_fits(books, job)
      expect place_in_line(scheduler, job) == who_is_ahead(books, job)
    }
  })
}

fn audit_answer(books: Books, job: Job, title: Str, sentences: Str) {
  (now, idle) = (books.now, books.free(books.now, 1))
  booked = idle.count(machine => books.is_booked(machine, now, job.requested))
  supply = "It needs {job.width.with_noun("machine", "machines")}, and"
  overrun = "{supply} {are(idle.size)} idle. But its {length(job.requested)} would last until {moment(now + job.requested, now)}, and"

  var reason = ""
  if books.in_service() < job.width {
    reason = "Too many machines are drained."
    expect sentences
      == "{supply} {are(books.in_service())} in service. It's passed over until enough return."
  } else if idle.size < job.width {
    reason = "Too few machines are idle."
    expect sentences == "{supply} {are(idle.size)} idle."
  } else if idle.size - booked < job.width {
    reason = "It would run into maintenance."
    expect sentences == "{overrun} maintenance takes {some_of(booked, idle.size)} before then."
  } else {
    reason = "It would delay the top job."
    top = books.reserved else panic("this job has no reason to wait")
    held = idle.count(machine => top.machines.has(machine))
    expect top.job.id != job.id and top.start < now + job.requested
    more = idle.count(
      machine => not top.machines.has(machine) and books.is_booked(machine, now, job.requested)
    )
    var expected = "{overrun} #{top.job.id} job has reserved {some_of(held, idle.size)} from {moment(top.start, now)}."
    if more > 0 {
      expected += " Maintenance takes {more} more before {moment(now + job.requested, now)}."
    }

    expect sentences == expected

    // A researcher who does the subtraction finds that too few machines are left.
    expect idle.size - held - more < job.width
  }

  if books.reserved is some(top) and top.job.id == job.id {
    reason = "It's the top job, with room reserved for {moment(top.start, now)}."
  }

  expect title == reason
}

fn are(count: Int) -> Text {
  if count == 0 { "none is" } else { count.with_noun("is", "are") }
}

fn some_of(count: Int, idle: Int) -> Text {
  expect 1 <= count <= idle
  if idle == 1 { "that one" } else if count == idle { "them" } else { "{count} of them" }
}

fn audit_machines(books: Books, job: Job, shown: [Group]) {
  expect shown.flat_map(group => group.machines).sorted() == all_machines()
  for group in shown {
    for machine in group.machines { expect group.words == state_of(books, job, machine) }
  }
}

// Goes through the job's request a minute at a time, until something takes the machine.
fn state_of(books: Books, job: Job, machine: Int) -> Text {
  now = books.now
  if books.is_drained[machine] { return "Drained" }
  if books.running.any(run => run.machines.has(machine)) { return "Running {in_the_way(books)}" }

  var back = now
  while books.is_booked(machine, back, 1) { back += 1 }
  if back > now { return "In maintenance until {moment(back, now)}" }

  for minute in now..now + job.requested {
    if books.is_booked(machine, minute, 1) {
      return "Idle until maintenance at {moment(minute, now)}"
    }

    if books.reserved is some(top)
        and top.start == minute
        and top.job.id != job.id
        and top.machines.has(machine) {
      return "Idle until the reservation at {moment(minute, now)}"
    }
  }

  "Free for this job"
}

// The jobs on machines that are in service, in the order of those machines.
fn in_the_way(books: Books) -> Text {
  places = books.running.filter_map(run => {
    (try run.machines.filter(machine => not books.is_drained[machine]).min(), run.job.id)
  })

  places.sorted().map(place => "#{place.1}").join(", ")
}

fn longest_that_fits(books: Books, job: Job) -> Int? {
  var longest: Int? = none
  for requested in 15..job.requested by 15 {
    if not books.has_room_for(Job { ..job, requested }) { break }
    longest = requested
  }

  longest
}

// Each job that's ahead is listed under what really put it there.
fn who_is_ahead(books: Books, job: Job) -> List<Text> {
  if books.reserved?.job.id == job.id { return [] }

  usage = books.recent_usage(job.lab)
  holders = books.waiting.filter(other => other.id == books.reserved?.job.id)
  rest = books.ranking().filter(other => other.id != books.reserved?.job.id)
  boosted = rest.filter(other => books.boost(other) > books.boost(job))
  level = rest.filter(other => books.boost(other) == books.boost(job))
  displaced = level.filter(other => books.standing(other) > books.standing(job))
  peers = level.filter(other => books.standing(other) == books.standing(job))
  lighter = peers.filter(other => books.recent_usage(other.lab) < usage)
  older = peers.filter(other => books.recent_usage(other.lab) == usage and other.id < job.id)
  listed("Holds the reservation", holders)
    + listed("Boosted by the administrator", boosted)
    + listed("Had to give up the reservation", displaced)
    + listed("From a lab that has used less than {job.lab.title}", lighter)
    + listed("Submitted earlier", older)
}

fn listed(reason: Str, ahead: [Job]) -> List<Text> {
  if ahead.is_empty() { [] } else { ["{reason}: {ahead.map(job => "#{job.id}").join(", ")}"] }
}

test "a boost's preview ends with the other jobs that it starts, in the order given" {
  others = [7, 3, 5, 1].map(id => helpers.job(id, 1, 1))
  expect boost_preview(BoostEffect { start: 0, delayed: [], also_started: others[..2] }, 0)
    == "A boost would start it now, and delay no job. #7 and #3 would start now."
  effect = BoostEffect { start: 60, delayed: others[3..], also_started: others[..3] }
  expect boost_preview(effect, 0)
    == "A boost would start it at 01:00, and delay #1. #7, #3 and #5 would start now."
}
