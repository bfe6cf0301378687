// The administrator's changes that may have to ask first, since neither a start nor a withdrawal
// can be called back.
import ./rules/cluster { Maintenance }
import ./rules/jobs { Job }
import ./rules/machines { Machine }
import ./rules/scheduler { Scheduler, started_jobs }

pub type Decision =
  | drain(Machine)
  | boost(Int)
  | remove_boost(Int)
  | call_off(Maintenance)
  | withdraw(Int)

pub fn Decision.apply(self, edit scheduler: Scheduler) {
  match self {
    :drain(machine) => scheduler.set_drained(machine, true)
    :boost(id) => scheduler.set_boosted(id, true)
    :remove_boost(id) => scheduler.set_boosted(id, false)
    :call_off(booking) => scheduler.cancel(booking)
    :withdraw(id) => scheduler.withdraw(id)
  }
}

// It withdraws no job and starts none, unless that's the one that she boosted.
pub spec fn Decision.is_harmless(self, before: Scheduler, after: Scheduler) -> Bool {
  self is not :withdraw(_) and every job: Job {
    if before.is_waiting(job) and after.cluster.is_running(job.id) { self == :boost(job.id) }
  }
}

pub data Question { title: Text, accept: Text }

// What she's asked first, if anything. `after` is the scheduler as the decision would leave it.
pub fn Decision.question(self, before: Scheduler, after: Scheduler) -> Question? {
  claim (result is none) == @is_harmless(before, after)

  started = started_jobs(before, after)
  match self {
    :drain(machine) if not started.is_empty() => Question {
      title: "Drain {machines.name(machine)}?",
      accept: "Drain it",
    }
    :boost(id) if started.any(job => job.id != id) => Question {
      title: "Boost #{id}?",
      accept: "Boost it",
    }
    :remove_boost(id) if not started.is_empty() => Question {
      title: "Remove #{id}'s boost?",
      accept: "Remove it",
    }
    :call_off(booking) if not started.is_empty() => Question {
      title: "Call off {booking.name(before.cluster.now)}?",
      accept: "Call it off",
    }
    :withdraw(id) => Question { title: "Withdraw #{id}?", accept: "Withdraw it" }
    else => none
  }
}

pub fn Decision.summary(self) -> Text {
  match self {
    :drain(machine) => "{machines.name(machine)} will take no more jobs."
    :boost(id) => "#{id} is boosted."
    :remove_boost(id) => "#{id} is no longer boosted."
    :call_off(booking) => "Maintenance on {booking.machines.name()} is canceled."
    :withdraw(id) => "#{id} is withdrawn."
  }
}
