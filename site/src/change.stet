// The changes that a visitor can make to the schedule, and what she's asked and told about each.
import ./consequence { consequences }
import ./rules/cluster { Maintenance }
import ./rules/jobs { Job, Request, Run, request_step }
import ./rules/machines { Machine }
import ./rules/minutes { length }
import ./rules/scheduler { Scheduler, started_jobs }

// The last three are a researcher's, and the rest are the administrator's.
pub type Change =
  | drain(Machine)
  | return_to_service(Machine)
  | book(Maintenance)
  | call_off(Maintenance)
  | boost(Int)
  | remove_boost(Int)
  | withdraw(Int)
  | start_now(Job, Request)
  | wait_less(Job, Request)
  | ask_for_more(Run)

pub fn Change.apply(self, edit scheduler: Scheduler) {
  // No change does another's work, which could get round that one's question.
  claim before Scheduler.set_drained(_, _, _) { self is :drain(_) | :return_to_service(_) }
  claim before Scheduler.cancel(_, _) { self is :call_off(_) }
  claim before Scheduler.set_boosted(_, _, _) { self is :boost(_) | :remove_boost(_) }
  claim before Scheduler.withdraw(_, _) { self is :withdraw(_) }

  // A job only gets more time by asking for it.
  claim before Scheduler.extend(_, _) { self is :ask_for_more(_) }

  match self {
    :drain(machine) => scheduler.set_drained(machine, true)
    :return_to_service(machine) => scheduler.set_drained(machine, false)
    :book(booking) => if not scheduler.book(booking) {
      panic("the form only sends maintenance that can be booked")
    }
    :call_off(booking) => scheduler.cancel(booking)
    :boost(id) => scheduler.set_boosted(id, true)
    :remove_boost(id) => scheduler.set_boosted(id, false)
    :withdraw(id) => scheduler.withdraw(id)
    // The clock may have closed the gap since the offer was drawn, and then the message says so.
    :start_now(job, requested) => _ = scheduler.start_now(job, requested)
    :wait_less(job, requested) => if not scheduler.wait_less(job, requested) {
      panic("only a waiting job gets an offer to wait less")
    }
    :ask_for_more(run) => if not scheduler.extend(run) {
      panic("the button is disabled for a job that can't have more")
    }
  }
}

// Neither a withdrawal nor a start can be called back. A job that she boosts is meant to start.
pub spec fn Change.needs_a_yes(self, before: Scheduler, after: Scheduler) -> Bool {
  match self {
    :withdraw(_) => true
    :drain(_) | :call_off(_) | :boost(_) | :remove_boost(_) => any job: Job {
      before.is_waiting(job) and after.cluster.is_running(job.id) and self != :boost(job.id)
    }
    :return_to_service(_) | :book(_) => false
    :start_now(_, _) | :wait_less(_, _) | :ask_for_more(_) => false
  }
}

pub data Question { title: Text, accept: Text }

// What she's asked first, if anything. `after` is the scheduler as the change would leave it.
pub fn Change.question(self, before: Scheduler, after: Scheduler) -> Question? {
  claim (result is not none) == @needs_a_yes(before, after)

  match self {
    :drain(machine) if not started_jobs(before, after).is_empty() => Question {
      title: "Drain {machines.name(machine)}?",
      accept: "Drain it",
    }
    :call_off(booking) if not started_jobs(before, after).is_empty() => Question {
      title: "Call off {booking.name(before.cluster.now)}?",
      accept: "Call it off",
    }
    :boost(id) if started_jobs(before, after).any(job => job.id != id) => Question {
      title: "Boost #{id}?",
      accept: "Boost it",
    }
    :remove_boost(id) if not started_jobs(before, after).is_empty() => Question {
      title: "Remove #{id}'s boost?",
      accept: "Remove it",
    }
    :withdraw(id) => Question { title: "Withdraw #{id}?", accept: "Withdraw it" }
    else => none
  }
}

pub data Message { text: Text, is_warning: Bool = false }

// What she's told afterwards, if anything.
pub fn Change.message(self, before: Scheduler, after: Scheduler) -> Message? {
  summary = match self {
    :drain(machine) => "{machines.name(machine)} will take no more jobs."
    :return_to_service(machine) => "{machines.name(machine)} is back in service."
    :book(booking) => "Maintenance is booked on {booking.name(before.cluster.now)}."
    :call_off(booking) => "Maintenance on {booking.machines.name()} is canceled."
    :boost(id) => "#{id} is boosted."
    :remove_boost(id) => "#{id} is no longer boosted."
    :withdraw(id) => "#{id} is withdrawn."
    :start_now(job, _) => {
      if before.is_waiting(job) and after.cluster.is_running(job.id) { return none }
      return Message { text: "That gap has just closed.", is_warning: true }
    }
    :wait_less(job, requested) => "#{job.id} now asks for {length(requested)}."
    :ask_for_more(run) => "#{run.job.id} now asks for {length(run.job.requested + request_step)}."
  }

  var sentences = consequences(before, after)
  sentences.insert(0, summary)
  Message { text: sentences.join(" ") }
}
