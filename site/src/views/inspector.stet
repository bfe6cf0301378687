// The panel about the selected job.
import icons { Icon }
import ../rules/forecast { boost_effect }
import ../rules/jobs { Job }
import ../rules/minutes { length }
import ../selection
import ../session
import ./explanation { Waiting }
import ./labels { LabName }
import ./receipt { Ended, Running }
import ./wording { boost_preview, count_machines }

pub view Inspector() {
  <section id="inspector" class="panel inspector" aria-label="Selected job" tabindex="-1">
    match selection.inspected {
      :waiting(job, why) => {
        <Title job={job} stage="Waiting"/>
        <Waiting job={job} why={why}/>
        <div class="row"><Actions job={job}/></div>
      }
      :running(run) => {
        <Title job={run.job} stage="Running"/>
        <Running run={run}/>
      }
      :finished(done) => {
        <Title job={done.run.job} stage="Ended"/>
        <Ended done={done}/>
      }
      :nothing => {
        <header><h2>"Why is my job waiting?"</h2><NextButton/></header>
        <p class="muted">"Select a job in the queue or on the schedule to find out."</p>
      }
    }
  </section>
}

view Title(job: Job, stage: Str) {
  <header>
    <h2>{job.name()}</h2>
    <span class="badge">{stage}</span>
    <NextButton/>
    <p class="byline">
      <LabName lab={job.lab}/>
      " · {job.researcher} asked for {count_machines(job.width)} for {length(job.requested)}"
    </p>
  </header>
}

view Actions(job: Job) {
  // With the key, a second press can't remove the boost that the first one gave.
  <button
    key={job.is_boosted()}
    on.click={session.make(if job.is_boosted() { :remove_boost(job.id) } else { :boost(job.id) })}
  >
    <Icon name={icons.chevrons_up}/>
    if job.is_boosted() { "Remove boost" } else { "Boost" }
  </button>
  if boost_effect(session.scheduler, session.forecast, job) is some(effect) {
    <p class="preview">{boost_preview(effect, session.now)}</p>
  }
  <button class="ghost end" on.click={session.make(:withdraw(job.id))}>"Withdraw"</button>
}

// This is in the heading so that it stays under the pointer from one job to the next.
view NextButton() {
  <button
    class="small"
    aria-label="Next in line"
    disabled={session.waiting.is_empty()}
    on.click={selection.select_neighbor(1)}
  >
    "Next"
    <Icon name={icons.arrow_right}/>
  </button>
}
