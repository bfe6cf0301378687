// The first Monday morning is written by hand, so that the page opens on a large job's
// reservation, with a gap in front of it and a job waiting for each of the usual reasons.
import ../rules/cluster { Maintenance }
import ../rules/jobs { Lab, Width }
import ../rules/machines { Stretch }
import ../rules/minutes { Minute, Span, hour }
import ./workload { Submission }

// The page opens at the first of these, and jobs arrive at random from the second.
pub const curtain_up = 9 * hour
pub const script_end = 10 * hour

// This job is selected at first, since a shorter request would start it.
pub const featured_job = 110

pub const maintenance = Maintenance {
  machines: Stretch { first: 14, last: 15 },
  span: Span { from: 12 * hour, to: 15 * hour },
}

// Each job has the minute that it arrives, its machines, the hours that it asks for and the
// minutes that it needs.
const script: List<(Int, Submission)> = [
  (0, asks(:climate, "ocean-spinup", 8, 8, 400)),
  (30, asks(:materials, "alloy-relax", 4, 8, 320)),
  (2 * hour, asks(:genomics, "align-reads", 2, 6, 310)),
  (5 * hour, asks(:climate, "storm-ensemble", 8, 7, 330)),
  (5 * hour + 30, asks(:neuroscience, "spike-sort", 2, 2, 95)),
  (6 * hour, asks(:materials, "phonons", 2, 6, 310)),
  (7 * hour, asks(:astronomy, "galaxy-merger", 14, 5, 250)),
  (7 * hour + 15, asks(:neuroscience, "fit-scans", 1, 5, 200)),
  (7 * hour + 20, asks(:genomics, "assemble", 2, 2, 80)),
  (8 * hour + 10, asks(:genomics, "call-variants", 2, 8, 150)),
  (8 * hour + 20, asks(:neuroscience, "cortex-model", 4, 6, 200)),
  (8 * hour + 30, asks(:climate, "sea-ice", 6, 4, 170)),
  (8 * hour + 45, asks(:materials, "crack-growth", 8, 3, 130)),
  (9 * hour + 10, asks(:astronomy, "stack-images", 1, 2, 70)),
]

fn asks(lab: Lab, title: Str, width: Width, hours: Int, needed: Minute) -> Submission {
  Submission { lab, title, width, requested: hours * hour, needed }
}

pub fn arrival(now: Minute) -> Submission? { script.first_where(line => line.0 == now)?.1 }
