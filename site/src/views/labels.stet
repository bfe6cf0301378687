// Small pieces that several panels share.
import ../rules/jobs { Lab }
import ../session

pub view LabName(lab: Lab) {
  <span class="lab" data-lab={lab}>{lab.title}</span>
}

// In a table, this makes the whole of its row select the job.
pub view JobLink(id: Int, name: Str) {
  <button
    class="plain row-link"
    aria-current={if session.selected == id { some("true") } else { none }}
    on.click={session.select(id)}
  >
    {name}
  </button>
}
