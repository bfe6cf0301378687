// The running simulation, and its clock. Views read it here, and change it only by these functions.
import widgets/dialog
import widgets/toasts
import ./rules/cluster { Maintenance }
import ./rules/forecast
import ./rules/jobs { Job, Request, Run, request_step }
import ./consequence { consequences }
import ./decision { Decision }
import ./rules/machines { Machine }
import ./rules/minutes { length }
import ./rules/scheduler { Scheduler }
import ./selection { look_up }
import ./simulation/opening
import ./simulation/simulation { Simulation }
import ./simulation/workload { Submission }

pub table Speed | label: Str | minutes_a_second: F64 {
  slow          | "2 min/s"  | 2.0
  brisk         | "15 min/s" | 15.0
  fast          | "1 h/s"    | 60.0
}

// A hidden tab gets no frames, and shouldn't make up for them all when it comes back.
const longest_frame_ms = 250.0

var simulation = Simulation(1)

pub var is_playing = true
pub var speed = Speed.slow
pub var selected: Int? = opening.featured_job

// The request that's being tried out for the selected job.
pub var trial: Request? = none

pub live scheduler = @simulation.scheduler
pub live cluster = @scheduler.cluster
pub live now = @cluster.now
pub live waiting = @scheduler.waiting()
pub live expected = forecast.expected(@scheduler)
pub live likely = forecast.likely_starts(@scheduler, @expected)
pub live inspected = look_up(@scheduler, @selected)

task run_clock {
  run while @is_playing

  var last_frame = await Window.next_frame(), minutes_due = 0.0
  loop {
    frame = await Window.next_frame()
    minutes_due += min(frame - last_frame, longest_frame_ms) / 1000.0 * @speed.minutes_a_second
    last_frame = frame
    while minutes_due >= 1.0 {
      @simulation.advance(1)
      minutes_due -= 1.0
    }
  }
}

pub fn pause() { @is_playing = false }

pub fn toggle_play() { @is_playing = not @is_playing }

pub fn play_at(chosen: Speed) { (@speed, @is_playing) = (chosen, true) }

pub fn step(minutes: Int) {
  @is_playing = false
  @simulation.advance(minutes)
}

// The morning is the same each time, and what follows it isn't.
pub fn start_over() {
  @simulation = Simulation(Random.below(1 << 32))
  (@selected, @trial) = (opening.featured_job, none)
}

// This pauses the clock, so that the job's explanation holds still while it's read.
pub fn select(id: Int) {
  (@selected, @trial, @is_playing) = (id, none, false)
  Window.scroll_into_view("inspector")
}

// Goes round the queue, or to its top if the selected job isn't in it.
pub fn select_neighbor(offset: Int) {
  place = @waiting.find_where(job => job.id == @selected)
  next = place.map(at => (at + offset).floor_mod(@waiting.size)) else 0
  if @waiting.get(next) is some(job) { select(job.id) }
}

pub fn submit(submission: Submission) { select(@simulation.submit(submission)) }

pub fn try_request(requested: Request) { (@trial, @is_playing) = (requested, false) }

pub fn start_now(job: Job, requested: Request) {
  if not @simulation.scheduler.start_now(job, requested) {
    announce("That gap has just closed.", :warning)
  }
}

pub fn wait_less(job: Job, requested: Request) {
  @trial = none
  administer("#{job.id} now asks for {length(requested)}.", (edit it) => {
    if not it.wait_less(job, requested) { panic("only a waiting job gets an offer to wait less") }
  })
}

pub fn ask_for_more(run: Run) {
  administer(
    "#{run.job.id} now asks for {length(run.job.requested + request_step)}.",
    (edit it) => {
      if not it.extend(run) {
        panic("the button is disabled for a job that can't have more")
      }
    },
  )
}

// Nothing can change the schedule while she's asked, since the clock is paused and the dialog is
// modal. So a yes adopts the very schedule that the question described.
pub action decide(decision: Decision) {
  skip if running

  before = copy @scheduler
  var after = copy before
  decision.apply(edit after)
  if decision.question(before, after) is some(question) {
    pause()
    detail = consequences(before, after).join(" ")
    if not await dialog.confirm(question.title, detail: detail, accept: question.accept) { return }

    // The focus would go back to the switch, where a second Enter would return the machine.
    if decision is :drain(_) { Window.focus("machines") }
  }

  carry_out(decision, before, after)
}

fn carry_out(decision: Decision, before: Scheduler, take after: Scheduler) {
  adopt(decision.summary(), before, after)
}

pub fn return_to_service(machine: Machine) {
  administer(
    "{machines.name(machine)} is back in service.",
    (edit it) => it.set_drained(machine, false),
  )
}

pub fn book(booking: Maintenance) {
  administer("Maintenance is booked on {booking.name(@now)}.", (edit it) => {
    if not it.book(booking) { panic("the form only sends maintenance that can be booked") }
  })
}

fn administer(summary: Str, change: fn(edit Scheduler)) {
  var changed = copy @scheduler
  change(edit changed)
  adopt(summary, @scheduler, changed)
}

// Makes a change, and reports it along with what it did to the schedule.
fn adopt(summary: Str, before: Scheduler, take after: Scheduler) {
  var sentences = consequences(before, after)
  sentences.insert(0, summary)
  @simulation.scheduler = after
  announce(sentences.join(" "), :info)
}

// A new message replaces the last. Only a toast with a button goes when its caller is stopped, so
// this has a blank one, which style.css hides.
action announce(message: Text, kind: toasts.Kind) {
  restart if running

  _ = await toasts.show_with_button(message, "", kind: kind, duration: 7s)
}
