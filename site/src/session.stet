// The running simulation. Views read it here, and change it only by these functions.
import widgets/dialog
import widgets/toasts
import ./change { Change, Message }
import ./clock
import ./consequence { consequences }
import ./rules/forecast { Forecast, likely_starts }
import ./rules/scheduler { Scheduler }
import ./simulation/simulation { Simulation }
import ./simulation/workload { Submission }

var simulation = Simulation(1)

pub live scheduler = @simulation.scheduler
pub live cluster = @scheduler.cluster
pub live now = @cluster.now
pub live waiting = @scheduler.waiting()
pub live forecast = Forecast(@scheduler)
pub live likely = likely_starts(@scheduler, @forecast)

pub fn advance(minutes: Int) { @simulation.advance(minutes) }

// The morning is the same each time, and what follows it isn't.
pub fn start_over() { @simulation = Simulation(Random.below(1 << 32)) }

// Returns the new job's id.
pub fn submit(submission: Submission) -> Int { @simulation.submit(submission) }

// Works out what a change would do, asks first if it has to, and then carries it out. After a yes,
// the focus goes back to the control that asked, unless `focus_after_yes` is another element's id.
pub action make(change: Change, focus_after_yes: Text? = none) {
  skip if running

  before = copy @scheduler
  after = before.what_if((edit it) => change.apply(edit it))
  if change.question(before, after) is some(question) {
    // Nothing can change the schedule while she's asked, since the clock is paused and the dialog
    // is modal. So a yes adopts the very schedule that the question described.
    clock.pause()
    detail = consequences(before, after).join(" ")
    if not await dialog.confirm(question.title, detail: detail, accept: question.accept) { return }
    if focus_after_yes is some(id) { Window.focus(id) }
  }

  carry_out(change, before, after)
}

// This is a function of its own so that app.stet can claim that it's never called without a yes,
// if the change needs one. Every change has to take effect here, or that claim would miss it.
fn carry_out(change: Change, before: Scheduler, take after: Scheduler) {
  message = change.message(before, after)
  @simulation.scheduler = after
  if message is some(it) { announce(it) }
}

// A new message replaces the last. Only a toast with a button goes when its caller is stopped, so
// this has a blank one, which style.css hides.
action announce(message: Message) {
  restart if running

  kind: toasts.Kind = if message.is_warning { :warning } else { :info }
  _ = await toasts.show_with_button(message.text, "", kind: kind, duration: 7s)
}
