// What each lab has been charged since the clock began.
import fields
import extra/data_table { column }
import ../rules/cluster { Cluster }
import ../rules/jobs { Lab }
import ../rules/machines { machine_count }
import ../session
import ./labels { LabName }

data Row { lab: Lab, in_use: Int, recent: Int, charged: Int }
Row is fields.Fields

fn row_for(cluster: Cluster, lab: Lab) -> Row {
  in_use = cluster.running.filter(run => run.job.lab == lab).sum(run => Int(run.job.width))
  Row { lab, in_use, recent: cluster.recent_usage(lab), charged: cluster.charged(lab) }
}

pub view Charges() {
  live rows = Lab.all.map(lab => row_for(session.cluster, lab))
  live columns = [
    column("lab", "Lab"),
    column("in_use", "Machines in use"),
    column("recent", "Machine-minutes, last 24 h"),
    column("charged", "Machine-minutes charged"),
  ]
  live table = data_table.table(@rows, row => row.lab.name, @columns, default_sort: "-charged")
  live total = @rows.sum(row => row.charged)
  live capacity = session.now * machine_count

  <data_table.Table table={@table} label="Charges" class="charges">
    view cell(row, field) {
      match field {
        "lab" => <LabName lab={row.lab}/>
        "recent" => "{row.recent.with_commas()}"
        "charged" => "{row.charged.with_commas()}"
        else => "{@table.cell_text(row, field)}"
      }
    }
  </data_table.Table>
  <p class="muted total">
    "The labs have been charged {@total.with_commas()} of the cluster's {@capacity.with_commas()} machine-minutes, or {@total * 100 / @capacity}%."
  </p>
}
