// The labs in the order that their jobs are ranked, which is by least recent usage.
import ../rules/jobs { Lab }
import ../rules/minutes { hour }
import ../session

pub view FairShare() {
  live usage =
    Lab.all.map(lab => (lab, session.cluster.recent_usage(lab))).sorted_by(entry => entry.1)
  live most = max(1, @usage.last()?.1 else 0)

  <section class="panel fair-share" aria-label="Fair share">
    <hgroup>
      <h2>"Fair share"</h2>
      <p>"Fewest machine-hours in the last 24 h goes first."</p>
    </hgroup>
    <ol>
      for (lab, used) in @usage key lab {
        <li data-lab={lab}>
          <p><b>"{lab.title} "</b>{(F64(used) / F64(hour)).to_fixed(1)}</p>
          <div class="bar"><i style.width="{used * 100 / @most}%"></i></div>
        </li>
      }
    </ol>
  </section>
}
