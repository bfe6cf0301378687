// Tells a waiting job's researcher what blocks it.
import ../rules/explain { Explanation, Obstacle }
import ../rules/forecast { follows_maintenance }
import ../rules/jobs { Job, Run }
import ../rules/machines { all_machines }
import ../rules/minutes { moment }
import ../selection
import ../session
import ./offer { ShorterRequest }
import ./wording { separator }

pub view Waiting(job: Job, why: Explanation) {
  <div class="answer">
    <p class="headline">{wording.headline(session.scheduler, job, why)}</p>
    <p class="detail">{wording.detail(session.scheduler, job, why)}</p>
  </div>
  <Obstacles why={why}/>
  <ShorterRequest job={job} why={why}/>
  <PlaceInLine job={job}/>
}

table shade(obstacle: Obstacle) -> Literal {
  :nothing                                       => "free"
  :drained                                       => "drained"
  :busy(_)                                       => "busy"
  :under_maintenance(_) or :maintenance_ahead(_) => "booked"
  :reservation_ahead(_)                          => "held"
}

view Obstacles(why: Explanation) {
  <div class="machine-strip" aria-hidden="true">
    for machine in all_machines() {
      <i class={shade(why.obstacles[machine])}>{machines.name(machine)}</i>
    }
  </div>
  <ul class="obstacles" aria-label="What each machine is doing">
    for group in wording.groups(why, session.now) {
      <li>
        <i class={shade(group.obstacle)}></i>
        <span><b>"{machines.names(group.machines)} "</b>{group.words}</span>
      </li>
    }
  </ul>
}

view PlaceInLine(job: Job) {
  ahead = session.waiting.find_where(other => other.id == job.id) else return

  <section class="topic place">
    <h3>"Ranked {ahead + 1} of {session.waiting.size}"</h3>
    <p class="outlook">{wording.outlook(session.scheduler, session.forecast, job)}</p>
    if session.forecast.run_of(job.id) is some(run) { <Prospects run={run}/> }
    <ul aria-label="Jobs ahead of it">
      for line in wording.place_in_line(session.scheduler, job) { <li>{line}</li> }
    </ul>
  </section>
}

view Prospects(run: Run) {
  earlier = session.forecast.runs_before(run)
  count = earlier.size + Int(follows_maintenance(session.cluster, run))

  if session.likely.get(run.job.id) is some(likely) and likely != run.start {
    <p class="likely">
      "Jobs tend to end early, so around {moment(likely, session.now)} is more likely."
    </p>
  }
  <p class="behind">
    "It would get {machines.names(run.machines)}"
    if count > 0 { ", after " }
    for at, other in earlier key other.job.id {
      {separator(at, count)}
      <button class="link" on.click={selection.select(other.job.id)}>"#{other.job.id}"</button>
    }
    if count > earlier.size { "{separator(earlier.size, count)}maintenance" }
    "."
  </p>
}
