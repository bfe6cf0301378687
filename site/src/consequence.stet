// Says what a change does to the schedule: which jobs start, and what becomes of the reservation.
import ./rules/minutes { moment }
import ./rules/scheduler { Scheduler, started_jobs }

pub fn consequences(before: Scheduler, after: Scheduler) -> List<Text> {
  var sentences = List<Text>()
  started = started_jobs(before, after).map(job => "#{job.id}")
  if not started.is_empty() {
    sentences.push(
      "{started.join(" and ")} {if started.size == 1 { "starts" } else { "start" }} now."
    )
  }

  if for_top_job(before, after) is some(sentence) { sentences.push(sentence) }
  if after.reserved is some(top) and not before.is_top(top.job.id) {
    sentences.push(
      "#{top.job.id} gets the reservation, for {moment(top.start, after.cluster.now)}."
    )
  }

  sentences
}

fn for_top_job(before: Scheduler, after: Scheduler) -> Text? {
  held = try before.reserved
  if after.cluster.is_running(held.job.id) { return none }

  (name, was) = ("#{held.job.id}", moment(held.start, after.cluster.now))
  if after.reserved_start(held.job.id) is some(start) {
    if start == held.start { return "{name} keeps its reservation for {was}." }
    return "{name}'s reservation moves from {was} to {moment(start, after.cluster.now)}."
  }

  "{name} loses its reservation for {was}."
}
