// The machines, and what's running or booked on them. This file decides what may start, and
// scheduler.stet decides what does.
import ./jobs { Finished, Guess, Lab, Run }
import ./machines { Machine, Stretch, all_machines, machine_count }
import ./minutes { Minute, Span, day, moment }

part lemmas/cluster

// Finished jobs, past maintenance and past drains are remembered for this long.
pub const memory = day

pub data Maintenance { machines: Stretch, span: Span }

pub fn Maintenance.name(self, now: Int) -> Text {
  "{@machines.name()} from {moment(@span.from, now)} to {moment(@span.to, now)}"
}

pub fn Maintenance.blocks(self, machine: Int, span: Span) -> Bool {
  @machines.has(machine) and @span.overlaps(span)
}

pub fn Maintenance.crosses(self, run: Run) -> Bool {
  run.machines.any(machine => @blocks(machine, run.span()))
}

// `to` is none until the machine is returned.
data Drain { machine: Machine, from: Minute, to: Minute? = none }

pub type Cluster {
  pub readonly now: Minute = 0,
  pub readonly running: List<Run> = [],
  pub readonly finished: List<Finished> = [],
  pub readonly maintenance: List<Maintenance> = [],
  pub readonly is_drained: [Bool; machine_count] = [false; machine_count],
  drains: List<Drain> = [],
  charges: Map<Lab, Int> = Map(),
  // Every job that has ever finished, which only the proofs need.
  all_finished: ProofOnly<List<Finished>> = proof_only([]),
}
  // No machine runs two jobs.
  claim every i, a in @running {
    every j, b in @running {
      i == j or every machine in a.machines { not b.machines.has(machine) }
    }
  }
  // No job's requested time crosses maintenance on one of its machines.
  claim every run in @running {
    every booking in @maintenance { not booking.crosses(run) }
  }
  // A job has as many machines as it asked for, and never outstays its request.
  claim every run in @running { run.has_its_machines() and run.span().has(@now) }
  // A job ends when its work is done or its request runs out, and at no other time.
  claim every run in @running { @now < due(run) }
  claim every done in @all_finished { done.end == due(done.run) and done.run.has_its_machines() }
  // The jobs that are remembered are just those that ended in the last 24 hours.
  claim identical(@finished, @all_finished.filter(done => done.end > @now - 24 * 60))
  // A lab has been charged for each of its jobs' machines, from its start until its end or now.
  claim every lab: Lab {
    (@charges.get(lab) else 0)
      == @all_finished.sum(done => used_by(lab, done.run, done.end))
        + @running.sum(run => used_by(lab, run, @now))
  }

spec fn used_by(lab: Lab, run: Run, until: Int) -> Int {
  if run.job.lab == lab { run.machines.size * (until - run.start) } else { 0 }
}

// Even a job with no work has its machines for a minute.
spec fn due(run: Run) -> Int {
  run.start + max(1, min(run.job.needed.minutes(), run.job.requested))
}

spec fn used_between(lab: Lab, run: Run, since: Int, until: Int) -> Int {
  if run.job.lab == lab and until > since {
    run.machines.size * (until - max(since, run.start))
  } else {
    0
  }
}

pub fn Cluster.new() -> Cluster { Cluster {} }

// Whether a job could have this machine for all of `span`, if those that are running use all the
// time that they asked for.
pub fn Cluster.is_free(self, machine: Machine, span: Span) -> Bool {
  not @is_drained[machine]
    and not @running.any(run => span.from < run.span().to and run.machines.has(machine))
    and not @maintenance.any(booking => booking.blocks(machine, span))
}

pub spec fn Cluster.is_booked_at(self, machine: Machine, minute: Int) -> Bool {
  any booking in @maintenance { booking.machines.has(machine) and booking.span.has(minute) }
}

pub fn Cluster.is_idle(self, machine: Machine) -> Bool {
  @is_free(machine, Span { from: @now, to: @now + 1 })
}

pub fn Cluster.in_service(self) -> Int { all_machines().count(machine => not @is_drained[machine]) }

pub fn Cluster.is_running(self, id: Int) -> Bool { @running.any(run => run.job.id == id) }

pub spec fn Cluster.times_started(self, id: Int) -> Int {
  @running.count(run => run.job.id == id) + @all_finished.count(done => done.run.job.id == id)
}

pub fn Cluster.run_on(self, machine: Machine) -> Run? {
  @running.first_where(run => run.machines.has(machine))
}

// The machine-minutes that the lab has used since the clock began.
pub fn Cluster.charged(self, lab: Lab) -> Int { @charges.get(lab) else 0 }

pub spec fn Cluster.used_in_last_day(self, lab: Lab) -> Int {
  @running.sum(run => used_between(lab, run, @now - 24 * 60, @now))
    + @all_finished.sum(done => used_between(lab, done.run, @now - 24 * 60, done.end))
}

// The part of its charge that the lab has used in the last day.
pub fn Cluster.recent_usage(self, lab: Lab) -> Int {
  claim result == @used_in_last_day(lab)

  since = @now - memory
  @running.sum(run => usage_between(lab, run, since, @now))
    + @finished.sum(done => usage_between(lab, done.run, since, done.end))
}

fn usage_between(lab: Lab, run: Run, since: Int, until: Minute) -> Int {
  if run.job.lab == lab { run.job.width * (until - max(since, run.start)) } else { 0 }
}

pub fn Cluster.start(edit self, take run: Run) {
  proved require run.start == @now and run.has_its_machines()
  proved require every machine in run.machines { @is_free(machine, run.span()) }

  @running.push(run)
}

// Puts `longer` in the place of a running job.
pub fn Cluster.extend(edit self, run: Run, longer: Run) {
  proved require run.extended() == longer
  proved require every booking in @maintenance { not booking.crosses(longer) }

  @running = @running.map(other => if other == run { longer } else { other })
}

// Lets up to `most` minutes pass, and stops early at the end of a job or of some maintenance.
// Returns true if one has ended.
pub fn Cluster.tick(edit self, most: Int = 1) -> Bool {
  require most >= 1
  claim old @now < @now <= old @now + most
  claim result or @now == old @now + most
  claim every booking in old @maintenance { not (old @now < booking.span.to < @now) }

  // Maintenance is only forgotten a day after it's over, so no job can start across it unnoticed.
  claim @maintenance == (old @maintenance).filter(booking => booking.span.to > @now - 24 * 60)
  claim every id: Int { @times_started(id) == (old self).times_started(id) }

  now: Minute = @first_end(@now + most)
  ended = @running.filter(run => run.is_over(now)).map(run => Finished { run, end: now })
  has_released = not ended.is_empty() or @maintenance.any(booking => booking.span.to == now)

  prove every lab: Lab { the_minutes_add_up(lab, @running, @now, now) } by {
    minutes_add_up(lab, @running, @now, now)
  }

  proof each_ends_or_goes_on(@running, now)
  charge(edit @charges, @running, now - @now)
  proof forgetting_adds_up(@all_finished, @now, now)

  @now = now
  @running.retain(run => not run.is_over(now))
  @maintenance.retain(booking => now - booking.span.to < memory)
  @finished.retain(done => now - done.end < memory)
  prove identical(ended.filter(done => done.end > now - 24 * 60), ended)
  @all_finished = proof_only(@all_finished + ended)
  @finished.append(ended)
  has_released
}

// The next minute at which a job or some maintenance ends, unless `latest` comes first.
fn Cluster.first_end(self, latest: Int) -> Int {
  proved require latest > @now
  claim @now < result <= latest
  claim every run in @running { result <= due(run) }
  claim every booking in @maintenance { not (@now < booking.span.to < result) }
  claim result == latest
    or (any run in @running { due(run) == result })
    or any booking in @maintenance { booking.span.to == result }

  var first = latest
  for run in @running { first = min(first, run.end()) }
  for booking in @maintenance {
    if booking.span.to > @now { first = min(first, booking.span.to) }
  }

  first
}

fn charge(edit charges: Map<Lab, Int>, running: [Run], minutes: Int) {
  claim every lab: Lab {
    (charges.get(lab) else 0) == ((old charges).get(lab) else 0) + held_by(lab, running, minutes)
  }

  for at, run in running {
    invariant every lab: Lab {
      (charges.get(lab) else 0)
        == ((old charges).get(lab) else 0) + held_by(lab, running[..at], minutes)
    }

    charges.get_or_insert(run.job.lab, 0) += run.machines.size * minutes
  }
}

spec fn held_by(lab: Lab, running: [Run], minutes: Int) -> Int {
  running.sum(run => if run.job.lab == lab { run.machines.size * minutes } else { 0 })
}

pub fn Cluster.assume(edit self, guess: Guess) {
  @running =
    @running.map(run => Run { ..run, job: run.job.assuming(guess, elapsed: @now - run.start) })
}

// A drained machine finishes the job that it has, and takes no other.
pub fn Cluster.set_drained(edit self, machine: Machine, is_drained: Bool) {
  if is_drained == @is_drained[machine] { return }
  @is_drained[machine] = is_drained

  @drains.retain(drain => @now - (drain.to else @now) < memory)
  if is_drained {
    @drains.push(Drain { machine, from: @now })
  } else {
    @drains = @drains.map(drain => if drain.machine == machine {
      Drain { ..drain, to: drain.to else @now }
    } else {
      drain
    })
  }
}

// The times in the last day at which the machine stood drained, with no job or maintenance on it.
pub fn Cluster.stood_drained(self, machine: Machine) -> List<Span> {
  var spans = @drains
    .filter(drain => drain.machine == machine)
    .map(drain => Span { from: max(drain.from, @now - memory), to: drain.to else @now })
    .filter(span => span.from < span.to)
  if spans.is_empty() { return spans }

  for busy in @occupied(machine) { spans = spans.flat_map(span => span.without(busy)) }
  spans
}

fn Cluster.occupied(self, machine: Machine) -> List<Span> {
  @running.filter(run => run.machines.has(machine)).map(run => run.span())
    + @finished
      .filter(done => done.run.machines.has(machine))
      .map(done => Span { from: done.run.start, to: done.end })
    + @maintenance.filter(booking => booking.machines.has(machine)).map(booking => booking.span)
}

// The first minute at which these machines are sure to have none of the running jobs on them.
pub fn Cluster.first_empty(self, wanted: Stretch) -> Int {
  in_the_way = @running.filter(run => run.machines.any(machine => wanted.has(machine)))
  in_the_way.map(run => run.span().to).max() else @now
}

// Refuses, and returns false, if that would take away time that a running job was given.
pub fn Cluster.book(edit self, booking: Maintenance) -> Bool {
  claim result == not (old @running).any(run => booking.crosses(run))
  claim if result {
    @maintenance == old @maintenance + [booking]
  } else {
    identical(self, old self)
  }

  if @running.any(run => booking.crosses(run)) { return false }
  @maintenance.push(booking)
  true
}

// Maintenance that's under way ends now, and is then remembered like any that has finished.
pub fn Cluster.cancel(edit self, booking: Maintenance) {
  if booking.span.from >= @now {
    @maintenance.retain(other => other != booking)
  } else {
    past = Maintenance { ..booking, span: Span { ..booking.span, to: min(booking.span.to, @now) } }
    @maintenance = @maintenance.map(other => if other == booking { past } else { other })
  }
}

// A technician who opens a machine during its maintenance never finds a job on it.
pub proof fn maintenance_finds_machines_empty(cluster: Cluster) {
  claim every booking in cluster.maintenance {
    if booking.span.from <= cluster.now < booking.span.to {
      every run in cluster.running {
        every machine in run.machines {
          machine < booking.machines.first or booking.machines.last < machine
        }
      }
    }
  }
}
