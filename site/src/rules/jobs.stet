// What researchers ask for, and what becomes of a job once it starts.
import ./machines { Machine, are_distinct, machine_count }
import ./minutes { Minute, Span, day }
import ./work { Work }

// Time is asked for in quarters of an hour.
pub const request_step = 15
pub const longest_request = day

pub type Request = Int where request_step <= it <= longest_request and it % request_step == 0
pub type Width = Int where 1 <= it <= machine_count

pub table Lab  | title: Str {
  astronomy    | "Astronomy"
  climate      | "Climate"
  genomics     | "Genomics"
  materials    | "Materials"
  neuroscience | "Neuroscience"
}

pub data Job {
  key id: Int,
  title: Text,
  researcher: Text,
  lab: Lab,
  // How many machines it needs at once.
  width: Width,
  requested: Request,
  // How long its work really takes. This ends the job, and is never used to schedule it.
  needed: Work,
  submitted: Minute,
  // This is 0 unless the administrator has boosted the job. A later boost has a higher number.
  boost: Int = 0,
  // This is 0 unless the job has had to give up a reservation that it got without a boost. Of
  // the waiting jobs, the first to do so has the lowest number.
  displaced: Int = 0,
  // The first start that was ever reserved for it.
  promised: Minute? = none,
}

pub fn Job.name(self) -> Text { "#{@id} {@title}" }

pub fn Job.is_boosted(self) -> Bool { @boost > 0 }

// The job for which this is less goes first, and takes the reservation from the other. That's the
// one with the later boost, or else the one that first had to give the reservation up.
pub fn Job.precedence(self) -> (Int, Bool, Int) { (-@boost, @displaced == 0, @displaced) }

pub fn Job.span_from(self, start: Minute) -> Span { Span { from: start, to: start + @requested } }

// A job keeps the first promise that it's made, wherever its reservation goes afterwards.
pub fn Job.with_promise(self, start: Minute) -> Job {
  Job { ..self, promised: @promised else start }
}

// How much of the requested time that it has left a job is supposed to use. An estimate goes by
// this, and not by how long the job really takes.
pub type Guess = whole | half

pub fn Guess.work(self, requested: Request, elapsed: Int) -> Work {
  match self {
    :whole => Work(requested)
    :half => Work(elapsed + (requested - elapsed).ceil_div(2))
  }
}

pub fn Job.assuming(self, guess: Guess, elapsed: Int = 0) -> Job {
  Job { ..self, needed: guess.work(@requested, elapsed) }
}

// How a job came to start: from the top of the queue, or in a gap ahead of the top job.
pub type Entry = top | gap(ahead_of: Int)

pub data Run { job: Job, machines: List<Machine>, start: Minute, entry: Entry }

// The time that the job asked for. It's stopped at the end of this, if it gets that far.
pub fn Run.span(self) -> Span { @job.span_from(@start) }

// The same run with one step more of requested time, unless it has the longest request.
pub fn Run.extended(self) -> Run? {
  requested = try Request.of(@job.requested + request_step)
  Run { ..self, job: Job { ..@job, requested } }
}

// When it really ends. Even a job with no work has its machines for a minute.
pub fn Run.end(self) -> Int { @start + max(1, min(@job.needed.minutes(), @job.requested)) }

pub fn Run.is_over(self, now: Int) -> Bool { now >= @end() }

pub fn Run.machine_minutes(self, until: Minute) -> Int { @job.width * (until - @start) }

pub spec fn Run.has_its_machines(self) -> Bool {
  @machines.size == @job.width and are_distinct(@machines)
}

pub data Finished { run: Run, end: Minute }

pub fn Finished.was_cut_off(self) -> Bool { @end - @run.start < @run.job.needed.minutes() }
