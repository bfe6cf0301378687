// How a job that's no longer waiting came to start, and what its lab has been charged for it.
import ../rules/jobs { Finished, Run }
import ../rules/machines
import ../rules/minutes { Minute, length, moment }
import ../session
import ./frame { percent_through }
import ./more_time { MoreTime }
import ./wording { count_machines }

pub view Running(run: Run) {
  <div class="answer">
    <p class="headline">{how_it_started(run)}</p>
    <p>"{history(run, session.now)} It has until {moment(run.span().to, session.now)}."</p>
  </div>
  <MoreTime run={run}/>
  <Charge run={run} until={session.now} heading="Charged so far"/>
}

pub view Ended(done: Finished) {
  spare = done.run.span().to - done.end

  <div class="answer">
    <p class="headline">
      if done.was_cut_off() {
        "It was cut off, {length(done.run.job.needed.minutes() - done.run.job.requested)} short."
      } else if spare > 0 {
        "It finished with {length(spare)} to spare."
      } else {
        "It finished just in time."
      }
    </p>
    <p>"{history(done.run, session.now)} It ended at {moment(done.end, session.now)}."</p>
  </div>
  <Charge run={done.run} until={done.end} heading="Charged"/>
}

fn how_it_started(run: Run) -> Text {
  promised = run.job.promised else run.start
  match run.entry {
    :gap(top) => "It slipped into a gap ahead of #{top}."
    :top if run.job.is_boosted() => "The administrator boosted it to the top."
    :top if promised > run.start =>
      "It started {length(promised - run.start)} sooner than promised."
    :top if promised < run.start => "It started {length(run.start - promised)} later than promised, after a change by the administrator."
    :top => "It started when its turn came."
  }
}

fn history(run: Run, now: Int) -> Text {
  waited = run.start - run.job.submitted
  after = if waited == 0 { "with no wait" } else { "after waiting {length(waited)}" }
  "It got {machines.names(run.machines)} at {moment(run.start, now)}, {after}."
}

view Charge(run: Run, until: Minute, heading: Str) {
  <section class="topic receipt" data-lab={run.job.lab}>
    <h3>{heading}</h3>
    <p>
      "{count_machines(run.job.width)} × {until - run.start} min = "
      <b>"{run.machine_minutes(until).with_commas()} machine-minutes"</b>
    </p>
    <div class="bar"><i style.width="{percent_through(run.span(), until)}%"></i></div>
    <p class="muted">
      "{run.job.lab.title} pays for the {length(until - run.start)} used, out of {length(run.job.requested)} requested."
    </p>
  </section>
}
