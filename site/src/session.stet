// The running simulation. Views read it here, and change it only by these functions.
import widgets/dialog
import widgets/toasts
import ./clock
import ./rules/cluster { Maintenance }
import ./rules/forecast
import ./rules/jobs { Job, Request, Run, request_step }
import ./consequence { consequences }
import ./decision { Decision }
import ./rules/machines { Machine }
import ./rules/minutes { length }
import ./rules/scheduler { Scheduler }
import ./simulation/simulation { Simulation }
import ./simulation/workload { Submission }

var simulation = Simulation(1)

pub live scheduler = @simulation.scheduler
pub live cluster = @scheduler.cluster
pub live now = @cluster.now
pub live waiting = @scheduler.waiting()
pub live expected = forecast.expected(@scheduler)
pub live likely = forecast.likely_starts(@scheduler, @expected)

pub fn advance(minutes: Int) { @simulation.advance(minutes) }

// The morning is the same each time, and what follows it isn't.
pub fn start_over() { @simulation = Simulation(Random.below(1 << 32)) }

// Returns the new job's id.
pub fn submit(submission: Submission) -> Int { @simulation.submit(submission) }

pub fn start_now(job: Job, requested: Request) {
  if not @simulation.scheduler.start_now(job, requested) {
    announce("That gap has just closed.", :warning)
  }
}

pub fn wait_less(job: Job, requested: Request) {
  administer("#{job.id} now asks for {length(requested)}.", (edit it) => {
    if not it.wait_less(job, requested) { panic("only a waiting job gets an offer to wait less") }
  })
}

pub fn ask_for_more(run: Run) {
  administer(
    "#{run.job.id} now asks for {length(run.job.requested + request_step)}.",
    (edit it) => {
      if not it.extend(run) {
        panic("the button is disabled for a job that can't have more")
      }
    },
  )
}

// Nothing can change the schedule while she's asked, since the clock is paused and the dialog is
// modal. So a yes adopts the very schedule that the question described.
pub action decide(decision: Decision) {
  skip if running

  before = copy @scheduler
  after = before.what_if((edit it) => decision.apply(edit it))
  if decision.question(before, after) is some(question) {
    clock.pause()
    detail = consequences(before, after).join(" ")
    if not await dialog.confirm(question.title, detail: detail, accept: question.accept) { return }

    // The focus would go back to the switch, where a second Enter would return the machine.
    if decision is :drain(_) { Window.focus("machines") }
  }

  carry_out(decision, before, after)
}

fn carry_out(decision: Decision, before: Scheduler, take after: Scheduler) {
  adopt(decision.summary(), before, after)
}

pub fn return_to_service(machine: Machine) {
  administer(
    "{machines.name(machine)} is back in service.",
    (edit it) => it.set_drained(machine, false),
  )
}

pub fn book(booking: Maintenance) {
  administer("Maintenance is booked on {booking.name(@now)}.", (edit it) => {
    if not it.book(booking) { panic("the form only sends maintenance that can be booked") }
  })
}

fn administer(summary: Str, change: fn(edit Scheduler)) {
  adopt(summary, @scheduler, @scheduler.what_if(change))
}

// Makes a change, and reports it along with what it did to the schedule.
fn adopt(summary: Str, before: Scheduler, take after: Scheduler) {
  var sentences = consequences(before, after)
  sentences.insert(0, summary)
  @simulation.scheduler = after
  announce(sentences.join(" "), :info)
}

// A new message replaces the last. Only a toast with a button goes when its caller is stopped, so
// this has a blank one, which style.css hides.
action announce(message: Text, kind: toasts.Kind) {
  restart if running

  _ = await toasts.show_with_button(message, "", kind: kind, duration: 7s)
}
