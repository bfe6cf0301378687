// Puts an explanation into words that are meant for the job's researcher.
import ../rules/explain { Explanation, Obstacle }
import ../rules/forecast { BoostEffect, Forecast }
import ../rules/jobs { Job, longest_request }
import ../rules/machines { Machine, all_machines }
import ../rules/minutes { length, moment }
import ../rules/room
import ../rules/scheduler { Limit, Scheduler }

pub fn count_machines(count: Int) -> Text { count.with_noun("machine", "machines") }

// What goes before the item at this position, in a list such as "#104, #107 and maintenance".
pub fn separator(at: Int, count: Int) -> Str {
  if at == 0 { "" } else if at == count - 1 { " and " } else { ", " }
}

pub fn headline(scheduler: Scheduler, job: Job, why: Explanation) -> Text {
  if scheduler.reserved_start(job.id) is some(start) {
    return "It's the top job, with room reserved for {moment(start, scheduler.cluster.now)}."
  }

  match why.reason {
    :too_wide => "Too many machines are drained."
    :too_few_idle => "Too few machines are idle."
    :crosses_maintenance => "It would run into maintenance."
    :would_delay_top => "It would delay the top job."
  }
}

pub fn detail(scheduler: Scheduler, job: Job, why: Explanation) -> Text {
  cluster = scheduler.cluster
  span = job.span_from(cluster.now)
  needs = "It needs {count_machines(job.width)}"
  supply = "{needs}, and {so_many_are(why.idle)} idle."
  overrun =
    "{supply} But its {length(job.requested)} would last until {moment(span.to, cluster.now)}"

  match why.reason {
    :too_wide => "{needs}, and {so_many_are(cluster.in_service())} in service. It's passed over until enough return."
    :too_few_idle => supply
    :crosses_maintenance => {
      booked = why.idle - room.free_machines(cluster, span).size
      "{overrun}, and maintenance takes {part_of(booked, why.idle)} before then."
    }
    :would_delay_top => {
      top = scheduler.reserved else panic("only a reservation can be delayed")
      held = top.machines.count(machine => cluster.is_idle(machine))
      delay = "{overrun}, and {top.job.name()} has reserved {part_of(held, why.idle)} from {moment(top.start, cluster.now)}."

      // Without these, the machines that aren't reserved could seem to be enough.
      booked = why.idle - held - scheduler.open_to(job).size
      if booked == 0 { return delay }
      "{delay} Maintenance takes {booked} more before {moment(span.to, cluster.now)}."
    }
  }
}

fn so_many_are(count: Int) -> Text {
  match count {
    0 => "none is"
    1 => "1 is"
    else => "{count} are"
  }
}

fn part_of(count: Int, whole: Int) -> Text {
  if count < whole { "{count} of them" } else if whole == 1 { "that one" } else { "them" }
}

// Machines that a job can't use for the same reason.
pub data Group { key words: Text, obstacle: Obstacle, machines: List<Machine> }

pub fn groups(why: Explanation, now: Int) -> List<Group> {
  var found = Map<Text, Group>()
  for machine in all_machines() {
    obstacle = why.obstacles[machine]
    words = describe(obstacle, why, now)
    found.get_or_insert(words, Group { words, obstacle, machines: [] }).machines.push(machine)
  }

  found.values()
}

fn describe(obstacle: Obstacle, why: Explanation, now: Int) -> Text {
  match obstacle {
    :nothing => "Free for this job"
    :drained => "Drained"
    :busy(_) => "Running {jobs_in_the_way(why).join(", ")}"
    :under_maintenance(until) => "In maintenance until {moment(until, now)}"
    :maintenance_ahead(from) => "Idle until maintenance at {moment(from, now)}"
    :reservation_ahead(from) => "Idle until the reservation at {moment(from, now)}"
  }
}

fn jobs_in_the_way(why: Explanation) -> List<Text> {
  var found = List<Text>()
  for obstacle in why.obstacles {
    if obstacle is :busy(id) and not found.has("#{id}") { found.push("#{id}") }
  }

  found
}

pub fn outlook(scheduler: Scheduler, forecast: Forecast, job: Job) -> Text {
  now = scheduler.cluster.now
  if scheduler.reserved_start(job.id) is some(start) {
    return "It will start by {moment(start, now)}. Only the administrator can delay it."
  }

  start =
    forecast.run_of(job.id)?.start else return "It can't start while so many machines are drained."
  "As it is, it would start at {moment(start, now)}, if no other job arrived and each used all its hours."
}

pub fn boost_preview(effect: BoostEffect, now: Int) -> Text {
  start = if effect.start == now { "now" } else { "at {moment(effect.start, now)}" }
  delayed = if effect.delayed.is_empty() { "no job" } else { numbers(effect.delayed) }
  preview = "A boost would start it {start}, and delay {delayed}."
  if effect.also_started.is_empty() { return preview }
  "{preview} {numbers(effect.also_started)} would start now."
}

fn numbers(listed: [Job]) -> Text {
  var words = ""
  for at, job in listed { words += "{separator(at, listed.size)}#{job.id}" }
  words
}

pub fn why_no_more(limit: Limit, now: Int) -> Text {
  match limit {
    :longest_request => "It has the longest request, {length(longest_request)}."
    :maintenance(booking) => "More time would run into maintenance on {booking.name(now)}."
    :reservation(top, start) =>
      "More time would delay the top job, #{top}, which has room reserved for {moment(start, now)}."
  }
}

// Says which jobs are ahead of this one, and why each is.
pub fn place_in_line(scheduler: Scheduler, job: Job) -> List<Text> {
  var ahead = Map<Text, List<Text>>()
  for other in scheduler.waiting() {
    if other.id == job.id { break }
    ahead.get_or_insert(why_ahead(scheduler, other, job), []).push("#{other.id}")
  }

  ahead.map((reason, ids) => "{reason}: {ids.join(", ")}")
}

fn why_ahead(scheduler: Scheduler, other: Job, job: Job) -> Text {
  if scheduler.is_top(other.id) { return "Holds the reservation" }
  if other.is_boosted() { return "Boosted by the administrator" }
  if other.displaced > 0 { return "Had to give up the reservation" }
  if scheduler.cluster.recent_usage(other.lab) < scheduler.cluster.recent_usage(job.lab) {
    return "From a lab that has used less than {job.lab.title}"
  }

  "Submitted earlier"
}
