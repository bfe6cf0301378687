// An administrator with an unsteady hand uses the page, while a scheduler beside it is given just
// what she chose, once.
import random { Rng }
import test_tabs { BrowserTab, css }
import ./helpers { Hand, open_paused, press, submit }
import ./rules/events { Event, apply }
import ./rules/helpers as rules_helpers
import ./rules/jobs { Job }
import ./rules/machines { Stretch, machine_count, stretches }
import ./rules/minutes { hour, moment }
import ./rules/scheduler { Scheduler }
import ./simulation/simulation { Simulation }

with test_tabs

test "however she presses, the page does just what she chose, to the job or booking that she chose" {
  set_time_limit(120s)
  var rng = random.new(each(1..=6))
  var chosen = Simulation(1).scheduler
  tab = open_paused()
  for _ in 0..3 {
    submit_any(tab, edit chosen, edit rng)
    book_any(tab, edit chosen, edit rng)
  }

  tab.click("Book maintenance")
  for _ in 0..8 {
    (event, button) = choose(tab, chosen, edit rng)
    press(tab, button, Hand.all[rng.below(Hand.all.size)])
    apply(edit chosen, event)
    expect_shown(tab, chosen)
  }
}

// Returns what she wants, and the button for it.
fn choose(tab: BrowserTab, scheduler: Scheduler, edit rng: Rng) -> (Event, Text) {
  if rng.chance(0.3) and rng.choice(scheduler.cluster.maintenance) is some(booking) {
    return (:cancel(booking), "Call off {booking.name(scheduler.cluster.now)}")
  }

  job = rng.choice(scheduler.waiting()) else panic("the queue outlasts the session")
  tab.click(css(".row-link", text: job.name()))
  if job.is_boosted() { return (:boost(job.id, false), "Remove boost") }
  if rng.chance(0.7) { (:boost(job.id, true), "Boost") } else { (:withdraw(job.id), "Withdraw") }
}

fn submit_any(tab: BrowserTab, edit scheduler: Scheduler, edit rng: Rng) {
  (width, hours) = (rng.between(2, 6), rng.between(4, 9))
  submit(tab, width, hours)
  job = rules_helpers.job(scheduler.next_id, width, hours, lab: :astronomy)
  scheduler.submit(Job { ..job, submitted: scheduler.cluster.now })
}

fn book_any(tab: BrowserTab, edit scheduler: Scheduler, edit rng: Rng) {
  first = rng.below(machine_count)
  last = min(first + rng.below(3), machine_count - 1)
  clear = scheduler.cluster.first_empty(Stretch { first, last })
  from = clear.round_up(30) + rng.below(8) * 30
  tab.click("Book maintenance")
  tab.type("First machine", "0")
  tab.type("Last machine", "{last}")
  tab.type("First machine", "{first}")
  tab.type("From", moment(from, scheduler.cluster.now))
  booking = rules_helpers.maintenance(first, last, from, from + 2 * hour)
  if scheduler.cluster.maintenance.has(booking) {
    expect tab.is_disabled("Book it")
  } else {
    tab.click("Book it")
    expect scheduler.book(booking)
  }
}

fn expect_shown(tab: BrowserTab, scheduler: Scheduler) {
  cluster = scheduler.cluster
  expect tab.texts(css(".bookings span"))
    == cluster.maintenance.map(booking => "Booked: {booking.name(cluster.now)}")
  expect tab.texts(css(".queue .row-link")) == scheduler.waiting().map(job => job.name())
  expect tab.texts(css(".queue tr:has(.badge.primary) .row-link"))
    == scheduler.waiting().filter(job => job.is_boosted()).map(job => job.name())
  for run in cluster.running {
    for rows in stretches(run.machines) {
      expect tab.is_visible("{run.job.name()}, running on {rows.name()}")
    }
  }
}
