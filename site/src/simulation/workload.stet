// The simulated researchers, who nearly always ask for more hours than they need.
import random { Rng }
import ../rules/jobs { Lab, Request, Width, longest_request }
import ../rules/minutes { Minute, hour }

// Researchers hold back their jobs when they see a long queue, which keeps it from growing forever.
const queue_that_deters_large_jobs = 7
const queue_that_deters_all_jobs = 14

pub data Submission { lab: Lab, title: Text, width: Width, requested: Request, needed: Minute }

pub table researcher(lab: Lab) -> Str {
  :astronomy    => "Vera"
  :climate      => "Kofi"
  :genomics     => "Priya"
  :materials    => "Mateo"
  :neuroscience => "Yuki"
}

fn titles(lab: Lab) -> List<Text> {
  match lab {
    :astronomy => ["galaxy-merger", "pulsar-search", "stack-images", "dark-halo"]
    :climate => ["ocean-spinup", "storm-ensemble", "sea-ice", "regrid"]
    :genomics => ["align-reads", "call-variants", "assemble", "fold-protein"]
    :materials => ["alloy-relax", "phonons", "band-gap", "crack-growth"]
    :neuroscience => ["spike-sort", "cortex-model", "trace-axons", "fit-scans"]
  }
}

// The job, if any, that's submitted in one minute while this many that can fit are waiting. A
// researcher holds back one that needs more machines than are in service.
pub fn arrival(edit rng: Rng, waiting: Int, in_service: Int) -> Submission? {
  claim if result is some(submission) { submission.width <= in_service }

  submission = try draw(edit rng, waiting)
  if submission.width <= in_service { submission } else { none }
}

fn draw(edit rng: Rng, waiting: Int) -> Submission? {
  if waiting < queue_that_deters_large_jobs and rng.below(30) == 0 {
    width = [4, 6, 6, 8, 10, 12, 14, 16, 16][rng.below(9)]
    return invent(edit rng, width, 60, 4 * hour)
  }

  if waiting < queue_that_deters_all_jobs and rng.below(40) == 0 {
    width = [1, 1, 2, 2, 2, 3][rng.below(6)]
    var submission = invent(edit rng, width, 30, 150)

    // Nobody thinks hard about a small job, so most just ask for the usual half day.
    if rng.below(5) < 3 { submission.requested = 12 * hour }
    return submission
  }

  none
}

fn invent(edit rng: Rng, width: Width, shortest: Int, longest: Int) -> Submission {
  lab = Lab.all[rng.below(Lab.all.size)]
  title = rng.choice(titles(lab)) else panic("every lab has titles")
  needed = rng.between(shortest, longest)

  // Most ask for up to three times what they need, but one in twenty guesses too low.
  percent = if rng.below(20) == 0 { 60 } else { rng.between(110, 300) }
  requested = min((needed * percent / 100).ceil_div(hour) * hour, longest_request)
  Submission { lab, title, width, requested, needed }
}
