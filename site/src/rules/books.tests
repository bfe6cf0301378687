// The auditor's own record of the cluster, kept machine by machine and minute by minute. It's
// written from README.md, shares none of the scheduler's arithmetic, and never forgets anything.
import ./cluster { Maintenance }
import ./events { Event }
import ./jobs { Finished, Job, Lab, Run }
import ./room { Reservation }

pub const a_day = 1440

pub data Books {
  now: Int = 0,
  events: List<Event> = [],
  // The oldest is first.
  waiting: List<Job> = [],
  // The ids of boosted jobs. The latest is last.
  boosts: List<Int> = [],
  // The ids of jobs that have had the reservation without a boost, in the order that they first
  // did.
  holders: List<Int> = [],
  reserved: Reservation? = none,
  // For each job's id, the first start that was ever reserved for it.
  promises: Map<Int, Int> = Map(),
  running: List<Run> = [],
  finished: List<Finished> = [],
  bookings: List<Maintenance> = [],
  is_drained: [Bool; 16] = [false; 16],
  // For each minute that has passed, which machines were drained, with no job or maintenance.
  stood_drained: List<[Bool; 16]> = [],
  // For each minute, what each lab had used by then.
  totals: List<[Int; 5]> = [[0; 5]],
}

pub fn Books.record(edit self, event: Event) {
  @events.push(event)
  match event {
    :minute => @pass_a_minute()
    :submit(job) => @waiting.push(job)
    :start_now(job, requested) | :wait_less(job, requested) => for edit waiter in @waiting {
      if waiter.id == job.id { waiter.requested = requested }
    }
    :ask_for_more(id) => if @may_have_more(id) { @add_a_quarter(id) }
    :drain(machine, is_drained) => @is_drained[machine] = is_drained
    :book(booking) => if @may_book(booking) { @bookings.push(booking) }
    :cancel(booking) => @call_off(booking)
    :boost(id, is_boosted) => {
      @boosts.retain(other => other != id)
      if is_boosted and @waiting.any(job => job.id == id) { @boosts.push(id) }
    }
    :withdraw(id) => @waiting.retain(job => job.id != id)
  }
}

fn Books.pass_a_minute(edit self) {
  var used = @totals[@now], stood = [false; 16]
  for machine in 0..16 {
    if @running.find_where(run => run.machines.has(machine)) is some(at) {
      used[Int(@running[at].job.lab)] += 1
    } else {
      stood[machine] = @is_drained[machine] and not @is_booked(machine, @now, 1)
    }
  }

  @stood_drained.push(stood)
  @totals.push(used)
  @now += 1
  for run in take replace(edit @running, []) {
    age = @now - run.start
    if age == run.job.needed.minutes() or age == run.job.requested {
      @finished.push(Finished { run, end: @now })
    } else {
      @running.push(run)
    }
  }
}

// It loses its minutes from the last one back to the present, and goes if it has none left.
fn Books.call_off(edit self, booking: Maintenance) {
  for edit other in @bookings {
    if other != booking { continue }
    while other.span.to > max(@now, other.span.from) { other.span.to -= 1 }
  }

  @bookings.retain(other => other.span.from < other.span.to)
}

fn Books.add_a_quarter(edit self, id: Int) {
  for edit run in @running {
    if run.job.id == id { run.job.requested += 15 }
  }
}

pub fn Books.may_have_more(self, id: Int) -> Bool {
  run = @running.first_where(run => run.job.id == id) else return false
  if run.job.requested == a_day { return false }
  if run.machines.any(machine => @is_booked(machine, run.start + run.job.requested, 15)) {
    return false
  }

  top = @reserved else return true
  var tried = Books { running: @running, bookings: @bookings, is_drained: @is_drained }
  tried.add_a_quarter(id)
  tried.free(top.start, top.job.requested).size >= top.job.width
}

fn Books.may_book(self, booking: Maintenance) -> Bool {
  not @running.any(run => {
    run.machines.any(machine => is_in_the_way(booking, machine, run.start, run.job.requested))
  })
}

fn is_in_the_way(booking: Maintenance, machine: Int, from: Int, minutes: Int) -> Bool {
  booking.machines.first <= machine <= booking.machines.last
    and max(from, booking.span.from) < min(from + minutes, booking.span.to)
}

pub fn Books.is_booked(self, machine: Int, from: Int, minutes: Int) -> Bool {
  @bookings.any(booking => is_in_the_way(booking, machine, from, minutes))
}

// The machines that are sure to be free for that long, leaving aside any reservation.
pub fn Books.free(self, from: Int, minutes: Int) -> List<Int> {
  var is_taken = copy @is_drained
  for run in @running {
    if run.start + run.job.requested <= from { continue }
    for machine in run.machines { is_taken[machine] = true }
  }

  List
    .filled_by(16, machine => machine)
    .filter(machine => not is_taken[machine] and not @is_booked(machine, from, minutes))
}

pub fn Books.in_service(self) -> Int { 16 - @is_drained.count(is_drained => is_drained) }

pub fn Books.charged(self, lab: Lab) -> Int { @totals[@now][Int(lab)] }

pub fn Books.recent_usage(self, lab: Lab) -> Int {
  @charged(lab) - @totals[max(0, @now - a_day)][Int(lab)]
}

// This is 0 for a job with no boost, and highest for the one with the latest.
pub fn Books.boost(self, job: Job) -> Int { @boosts.find(job.id).map(at => Int(at) + 1) else 0 }

// This is 0 for a job that has never had the reservation without a boost, and highest for the
// first that did.
pub fn Books.standing(self, job: Job) -> Int {
  @holders.find(job.id).map(at => Int(@holders.size) - at) else 0
}

pub fn Books.reserve(edit self, top: Reservation) {
  @reserved = top
  if not @promises.has(top.job.id) { @promises[top.job.id] = top.start }
  if @boost(top.job) == 0 and not @holders.has(top.job.id) { @holders.push(top.job.id) }
}

// The sorts are stable, so the last one counts most, and the older job wins a tie.
pub fn Books.ranking(self) -> List<Job> {
  @waiting
    .sorted_by(job => @recent_usage(job.lab))
    .sorted_by(job => -@standing(job))
    .sorted_by(job => -@boost(job))
}

// Whether a job could start now, with the top job on any machines that still let it start in time.
pub fn Books.has_room_for(self, job: Job) -> Bool {
  free = @free(@now, job.requested)
  if free.size < job.width { return false }
  top = @reserved else return true
  if top.job.id == job.id or @now + job.requested <= top.start { return true }

  // The job first takes the machines that are no use to the top job.
  wanted = @free(top.start, top.job.requested)
  wanted.size - (job.width - free.count(machine => not wanted.has(machine))) >= top.job.width
}

// The machines that a job could start on now without delaying another's reservation.
pub fn Books.open_to(self, job: Job) -> List<Int> {
  var open = @free(@now, job.requested)
  if @reserved is some(top) and top.job.id != job.id and top.start < @now + job.requested {
    open.retain(machine => not top.machines.has(machine))
  }

  open
}
