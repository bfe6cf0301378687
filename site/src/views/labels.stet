// Small pieces that several panels share.
import fields
import extra/data_table
import ../rules/jobs { Lab }
import ../selection

pub view LabName(lab: Lab) {
  <span class="lab" data-lab={lab}>{lab.title}</span>
}

// In a table, this makes the whole of its row select the job.
pub view JobLink(id: Int, name: Str) {
  <button
    class="plain row-link"
    aria-current={if selection.selected == id { some("true") } else { none }}
    on.click={selection.select(id)}
  >
    {name}
  </button>
}

// A long table keeps this even on one large page, so that smaller pages can be chosen again.
pub view Pager<T: fields.Fields + Owned + Copy>(table: data_table.table<T>) {
  if table.page_count > 1 or table.records.size > (data_table.Query {}).page_size {
    <data_table.Footer table={table}/>
  }
}
