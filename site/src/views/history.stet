// The jobs that are running, or that ended in the last day.
import fields
import extra/data_table { column }
import ../rules/cluster { Cluster }
import ../rules/jobs { Lab, Run }
import ../rules/minutes { Minute }
import ../session
import ./labels { JobLink, LabName, Pager }

data Row {
  id: Int,
  name: Text,
  lab: Lab,
  start: Int,
  width: Int,
  requested: Int,
  used: Int,
  charge: Int,
  state: Text,
}

Row is fields.Fields

fn rows_for(cluster: Cluster) -> List<Row> {
  cluster.running.map(run => row_for(run, cluster.now, "Running")) + cluster.finished.map(
    done => row_for(done.run, done.end, if done.was_cut_off() { "Cut off" } else { "Finished" })
  )
}

fn row_for(run: Run, until: Minute, state: Str) -> Row {
  Row {
    id: run.job.id,
    name: run.job.name(),
    lab: run.job.lab,
    start: run.start,
    width: run.job.width,
    requested: run.job.requested,
    used: until - run.start,
    charge: run.machine_minutes(until),
    state,
  }
}

pub view History() {
  live rows = rows_for(session.cluster)
  live columns = [
    column("name", "Job"),
    column("lab", "Lab"),
    column("state", "State"),
    column("start", "Started"),
    column("width", "Machines"),
    column("requested", "Asked for"),
    column("used", "Used"),
    column("charge", "Machine-minutes"),
  ]
  live table = data_table.table(@rows, row => "{row.id}", @columns, default_sort: "-start")

  <data_table.Table
    table={@table}
    label="Started jobs"
    empty="No job has run in the last 24 hours."
    cards={false}
    class="history"
  >
    view cell(row, field) {
      match field {
        "name" => <JobLink id={row.id} name={row.name}/>
        "lab" => <LabName lab={row.lab}/>
        "start" => "{minutes.moment(row.start, session.now)}"
        "requested" => "{minutes.length(row.requested)}"
        "used" => "{minutes.length(row.used)}"
        "charge" => "{row.charge.with_commas()}"
        else => "{@table.cell_text(row, field)}"
      }
    }
  </data_table.Table>
  <Pager table={@table}/>
}
