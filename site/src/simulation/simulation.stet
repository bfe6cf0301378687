// A scheduler, and the researchers who keep it busy.
import random { Rng }
import ../rules/jobs { Job }
import ../rules/scheduler { Scheduler }
import ../rules/work { Work }
import ./opening
import ./workload { Submission }

const first_id = 101

pub type Simulation { pub scheduler: Scheduler = Scheduler(), rng: Rng }

// The seed decides which jobs arrive once the scripted morning is over.
pub fn Simulation.new(seed: Int) -> Simulation {
  var simulation = Simulation { rng: random.new(seed) }
  _ = simulation.scheduler.book(opening.maintenance)
  simulation.take_arrival()
  simulation.advance(opening.curtain_up)
  simulation
}

pub fn Simulation.advance(edit self, minutes: Int) {
  for _ in 0..minutes {
    @scheduler.tick()
    @take_arrival()
  }
}

fn Simulation.take_arrival(edit self) {
  now = @scheduler.cluster.now
  arrival = if now < opening.script_end {
    opening.arrival(now)
  } else {
    workload.arrival(edit @rng, @scheduler.contender_count(), @scheduler.cluster.in_service())
  }

  if arrival is some(submission) { _ = @submit(submission) }
}

// Returns the new job's id.
pub fn Simulation.submit(edit self, take submission: Submission) -> Int {
  Submission { lab, title, width, requested, needed } = take submission
  id = max(first_id, @scheduler.next_id)
  (researcher, submitted) = (workload.researcher(lab), @scheduler.cluster.now)
  @scheduler.submit(Job {
    id,
    title,
    researcher,
    lab,
    width,
    requested,
    needed: Work(needed),
    submitted,
  })

  id
}
