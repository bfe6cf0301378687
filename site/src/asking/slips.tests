// An administrator with an unsteady hand uses the page, while a scheduler beside it is given just
// what she chose, once.
import random { Rng }
import test_tabs { BrowserTab, css }
import ../helpers {
  Hand, draft_maintenance, messages, open_paused, press, question, select, submit_job,
}
import ../rules/events { Event, apply }
import ../rules/helpers as rules_helpers
import ../rules/jobs { Job }
import ../rules/machines { Stretch, all_machines, machine_count, stretches }
import ../rules/minutes { hour, moment }
import ../rules/scheduler { Scheduler }
import ../simulation/opening
import ../simulation/simulation { Simulation }

with test_tabs

test "however she presses, the page does just what she chose, to the job or booking that she chose" {
  set_time_limit(120s)
  var rng = random.new(each(1..=6))
  var chosen = Simulation(1).scheduler
  tab = open_paused()
  for _ in 0..3 {
    submit_any(tab, edit chosen, edit rng)
    book_any(tab, edit chosen, edit rng)
  }

  tab.click("Book maintenance")
  for _ in 0..8 {
    event = choose(chosen, edit rng)
    button = find_button(tab, chosen, event)
    if not should_ask(chosen, event) {
      // A drain switch is a toggle, so there each press counts.
      press(tab, button, if event is :drain(_, _) { :click } else { any_hand(edit rng) })
      apply(edit chosen, event)
    } else if answer(tab, chosen, button, edit rng) {
      apply(edit chosen, event)
    }

    expect_shown(tab, chosen)
  }
}

// Drawn sessions may miss a question, so this goes to each. In each list, the last event asks.
test "every question's yes counts once, however it's pressed" {
  set_time_limit(120s)
  events: List<Event> = each(
    [:withdraw(111), :drain(0, true), :drain(1, true), :drain(2, true)],
    [:boost(113, true)],
    [:boost(112, true), :submit(new_job(114, 3, 4)), :boost(112, false)],
    [:cancel(opening.maintenance)],
    [:withdraw(107)],
  )
  hand = each(Hand.double_click, Hand.two_enters)
  var chosen = Simulation(1).scheduler
  tab = open_paused()
  tab.click("Book maintenance")
  for event in events {
    if event is :submit(job) {
      submit_as(tab, job)
    } else {
      tab.click(find_button(tab, chosen, event))
      if should_ask(chosen, event) {
        asked = question(tab) else panic("she wasn't asked")
        press(tab, asked.yes, hand)
      }
    }

    apply(edit chosen, event)
    expect_shown(tab, chosen)
  }
}

fn any_hand(edit rng: Rng) -> Hand { Hand.all[rng.below(Hand.all.size)] }

// Few changes start a job, so those are picked more often.
fn choose(scheduler: Scheduler, edit rng: Rng) -> Event {
  cluster = scheduler.cluster
  in_service = all_machines().filter(machine => not cluster.is_drained[machine])
  kinds = [
    in_service.map(machine => Event.drain(machine, true)),
    cluster.maintenance.map(booking => Event.cancel(booking)),
    scheduler.waiting().filter(job => not job.is_boosted()).map(job => Event.boost(job.id, true)),
    scheduler.waiting().filter(job => job.is_boosted()).map(job => Event.boost(job.id, false)),
    scheduler.waiting().map(job => Event.withdraw(job.id)),
  ].filter(kind => not kind.is_empty())
  events = kinds[rng.below(kinds.size)]
  starters = events.filter(event => not started_by(scheduler, event).is_empty())
  if rng.chance(0.6) and rng.choice(starters) is some(event) { return event }
  events[rng.below(events.size)]
}

fn started_by(scheduler: Scheduler, event: Event) -> List<Int> {
  var after = copy scheduler
  apply(edit after, event)
  after.cluster.running[scheduler.cluster.running.size..].map(run => run.job.id)
}

fn should_ask(scheduler: Scheduler, event: Event) -> Bool {
  event is :withdraw(_) or started_by(scheduler, event).any(id => event != :boost(id, true))
}

// This selects the job, if the event is about one.
fn find_button(tab: BrowserTab, scheduler: Scheduler, event: Event) -> Text {
  (id, button) = match event {
    :drain(machine, _) => return "Drain {machines.name(machine)}"
    :cancel(booking) => return "Call off {booking.name(scheduler.cluster.now)}"
    :boost(id, is_boosted) => (id, if is_boosted { "Boost" } else { "Remove boost" })
    :withdraw(id) => (id, "Withdraw")
    else => panic("she never chooses that")
  }

  select(tab, id)
  button
}

// Presses a button that has to ask first, and returns whether she said yes.
fn answer(tab: BrowserTab, scheduler: Scheduler, button: Str, edit rng: Rng) -> Bool {
  hand = any_hand(edit rng)
  press(tab, button, hand)

  // The second Enter has chosen "Cancel".
  if hand == :two_enters {
    expect_shown(tab, scheduler)
    tab.click(button)
  }

  asked = question(tab) else panic("she wasn't asked")
  detail = asked.detail else panic("she wasn't told what would happen")
  if rng.chance(0.3) {
    if rng.chance(0.5) { tab.click("Cancel") } else { tab.press("escape") }
    return false
  }

  press(tab, asked.yes, any_hand(edit rng))
  expect messages(tab).map(message => "{message.cut_text(". ").1 else ""}") == [detail]
  true
}

fn submit_any(tab: BrowserTab, edit scheduler: Scheduler, edit rng: Rng) {
  job = new_job(scheduler.next_id, rng.between(2, 6), rng.between(4, 9))
  submit_as(tab, job)
  scheduler.submit(job)
}

fn submit_as(tab: BrowserTab, job: Job) {
  submit_job(tab, name: job.title, width: job.width, requested: job.requested)
}

fn new_job(id: Int, width: Int, hours: Int) -> Job {
  Job { ..rules_helpers.job(id, width, hours, lab: :astronomy), submitted: opening.curtain_up }
}

fn book_any(tab: BrowserTab, edit scheduler: Scheduler, edit rng: Rng) {
  first = rng.below(machine_count)
  last = min(first + rng.below(3), machine_count - 1)
  clear = scheduler.cluster.first_empty(Stretch { first, last })
  from = clear.round_up(30) + rng.below(8) * 30
  start = moment(from, scheduler.cluster.now)
  draft_maintenance(tab, machines.name(first), machines.name(last), start)
  booking = rules_helpers.maintenance(first, last, from, from + 2 * hour)
  if scheduler.cluster.maintenance.has(booking) {
    expect tab.is_disabled("Book it")
  } else {
    tab.click("Book it")
    expect scheduler.book(booking)
  }
}

fn expect_shown(tab: BrowserTab, scheduler: Scheduler) {
  cluster = scheduler.cluster
  expect question(tab) is none and messages(tab).size <= 1
  expect tab.texts(css(".switch[aria-pressed='true']"))
    == all_machines().filter(machine => cluster.is_drained[machine]).map(machines.name)
  expect tab.texts(css(".bookings span"))
    == cluster.maintenance.map(booking => "Booked: {booking.name(cluster.now)}")
  expect tab.texts(css(".queue .row-link")) == scheduler.waiting().map(job => job.name())
  expect tab.texts(css(".queue tr:has(.badge.primary) .row-link"))
    == scheduler.waiting().filter(job => job.is_boosted()).map(job => job.name())
  for run in cluster.running {
    for rows in stretches(run.machines) {
      expect tab.is_visible("{run.job.name()}, running on {rows.name()}")
    }
  }
}
