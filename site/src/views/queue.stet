// The waiting jobs, in the order of their turns, each with a few words on why it waits.
import fields
import extra/data_table { column }
import ../rules/explain { Reason, explain }
import ../rules/jobs { Job, Lab }
import ../rules/minutes
import ../rules/scheduler { Scheduler }
import ../session
import ./labels { JobLink, LabName, Pager }

// A job that's too wide to start has this for a time, so that it sorts as the latest.
const no_start = Int.max_value()

data Row {
  id: Int,
  place: Int,
  name: Text,
  lab: Lab,
  width: Int,
  requested: Int,
  waited: Int,
  likely: Int,
  forecast: Int,
  why: Text,
  start_now_offer: Int?,
  is_boosted: Bool,
}

Row is fields.Fields

fn row_for(scheduler: Scheduler, job: Job, place: Int) -> Row {
  explanation = explain(scheduler, job)
  why = if scheduler.reserved_start(job.id) is some(start) {
    "Reserved for {minutes.moment(start, scheduler.cluster.now)}"
  } else {
    "{in_brief(explanation.reason)}"
  }

  Row {
    id: job.id,
    place,
    name: job.name(),
    lab: job.lab,
    width: job.width,
    requested: job.requested,
    waited: scheduler.cluster.now - job.submitted,
    likely: session.likely.get(job.id) else no_start,
    forecast: session.forecast.run_of(job.id)?.start else no_start,
    why,
    start_now_offer: explanation.start_now_offer,
    is_boosted: job.is_boosted(),
  }
}

table in_brief(reason: Reason) -> Str {
  :too_wide            => "Too many machines drained"
  :too_few_idle        => "Too few machines idle"
  :crosses_maintenance => "Would cross maintenance"
  :would_delay_top     => "Would delay the top job"
}

fn start_text(start: Int) -> Text {
  if start == no_start { "—" } else { minutes.moment(start, session.now) }
}

pub view Queue() {
  live rows = List.filled_by(
    session.waiting.size,
    at => row_for(session.scheduler, session.waiting[at], at + 1),
  )
  live columns = [
    column("place", "Rank"),
    column("name", "Job"),
    column("lab", "Lab"),
    column("width", "Machines", numeric: true),
    column("requested", "Asks for", numeric: true),
    column("waited", "Waited", numeric: true),
    column("likely", "Likely", numeric: true),
    column("forecast", "Forecast", numeric: true),
    column("why", "Why it waits"),
  ]
  live table = data_table.table(@rows, row => "{row.id}", @columns, default_sort: "place")

  <data_table.Table
    table={@table}
    label="Waiting jobs"
    empty="Nobody is waiting."
    cards={false}
    class="queue"
  >
    view cell(row, field) {
      match field {
        "name" => <JobLink id={row.id} name={row.name}/>
        "lab" => <LabName lab={row.lab}/>
        "requested" => "{minutes.length(row.requested)}"
        "waited" => "{minutes.length(row.waited)}"
        "likely" => "{start_text(row.likely)}"
        "forecast" => "{start_text(row.forecast)}"
        "why" => <Why row={row}/>
        else => "{@table.cell_text(row, field)}"
      }
    }
  </data_table.Table>
  <Pager table={@table}/>
}

view Why(row: Row) {
  <span class="why">
    if row.is_boosted {
      <span class="badge primary">"Boosted"</span>
      " "
    }
    {row.why}
    if row.start_now_offer is some(offer) {
      " "
      <span class="badge success">"{minutes.length(offer)} would fit"</span>
    }
  </span>
}
