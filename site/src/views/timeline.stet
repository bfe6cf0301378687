// Draws what each machine has run, is running, and has ahead of it.
import icons { Icon }
import ../rules/cluster { Maintenance }
import ../rules/jobs { Job, Run }
import ../rules/machines { Machine, Stretch, stretches }
import ../rules/minutes { Minute, Span, day }
import ../selection
import ../session
import ./booking
import ./drains { DrainSwitches, DrainedRows }
import ./frame { Frame, percent_through }
import ./offer { TrialBlocks }
import ./sketch { Sketch }

pub view Timeline(frame: Frame, shows_forecast: Bool) {
  <div class="timeline">
    <DrainSwitches/>
    <div class="plot">
      <Hours frame={frame}/>
      <DrainedRows frame={frame}/>
      for index, work in session.cluster.maintenance key index {
        <MaintenanceBlock frame={frame} work={work}/>
      }
      for done in session.cluster.finished key done.run.job.id {
        <RunBlocks frame={frame} run={done.run} end={done.end}/>
      }
      for run in session.cluster.running key run.job.id {
        <RunBlocks frame={frame} run={run} end={run.span().to}/>
      }
      if shows_forecast {
        for run in session.forecast.runs key run.job.id {
          if run.start <= session.now { continue }
          <WaitingBlocks frame={frame} job={run.job} placed={run.machines} start={run.start}/>
        }
      } else if session.scheduler.reserved is some(top) {
        <WaitingBlocks frame={frame} job={top.job} placed={top.machines} start={top.start}/>
      }
      <TrialBlocks frame={frame}/>
      if booking.is_open { <Sketch frame={frame}/> }
      <div class="now" style.left="{frame.x(session.now)}%"><span>"Now"</span></div>
    </div>
  </div>
}

view Hours(frame: Frame) {
  for mark in frame.marks() {
    is_midnight = mark % day == 0
    <div
      class="mark"
      class.midnight={is_midnight}
      class.minor={mark / frame.mark_every % 2 == 1}
      style.left="{frame.x(mark)}%"
      aria-hidden="true"
    >
      <span>
        if is_midnight { {minutes.weekday(mark)} } else { {minutes.time_of_day(mark)} }
      </span>
    </div>
  }
}

// Places its children over some machines for some time, unless that's out of view.
pub view Area(frame: Frame, rows: Stretch, span: Span, children: view()) {
  if span.overlaps(frame.span) {
    <div
      class="area"
      style.left="{frame.x(span.from)}%"
      style.width="{frame.x(span.to) - frame.x(span.from)}%"
      style.top="{row_percent(rows.first)}%"
      style.height="{row_percent(rows.count())}%"
    >
      children()
    </div>
  }
}

fn row_percent(rows: Int) -> F64 { F64(rows) * 100.0 / F64(machines.machine_count) }

view RunBlocks(frame: Frame, run: Run, end: Int) {
  shown = Span { from: max(run.start, frame.span.from), to: min(end, frame.span.to) }

  for rows in stretches(run.machines) key rows.first {
    <Area frame={frame} rows={rows} span={shown}>
      <JobBlock
        job={run.job}
        rows={rows}
        stage={if end <= session.now { :finished } else { :running }}
      >
        <i class="elapsed" style.width="{percent_through(shown, session.now)}%"></i>
        <Label job={run.job} has_icon={run.entry is :gap(_)}/>
        if rows.count() > 1 { <Caption job={run.job} words={run.job.lab.title}/> }
      </JobBlock>
    </Area>
  }
}

view WaitingBlocks(frame: Frame, job: Job, placed: List<Machine>, start: Minute) {
  is_top = session.scheduler.is_top(job.id)
  kind = if is_top { "Reserved" } else { "Forecast" }
  caption = "{kind} for {minutes.moment(start, session.now)}"

  for rows in stretches(placed) key rows.first {
    <Area frame={frame} rows={rows} span={job.span_from(start)}>
      <JobBlock job={job} rows={rows} stage={if is_top { :reserved } else { :forecast }}>
        // A request that's being tried is drawn on top, and could hide just part of the number.
        if not offer.covers(rows.first, start) {
          <Label job={job}/>
          if rows.count() > 1 { <Caption job={job} words={caption}/> }
        }
      </JobBlock>
    </Area>
  }
}

// The number gets its room first, then the gap icon, and the title has what's left.
view Label(job: Job, has_icon: Bool = false) {
  <b class="label whole">
    if has_icon { <span class="entry whole"><Icon name={icons.zap}/></span> }
    <span class="id">"#{job.id}"</span>
    <span class="title">" {job.title}"</span>
  </b>
}

// A second line, which is only in sight if the number is.
view Caption(job: Job, words: Str) {
  <span class="caption whole"><small data-number="#{job.id}"><span>{words}</span></small></span>
}

type Stage = forecast | reserved | running | finished

view JobBlock(job: Job, rows: Stretch, stage: Stage, children: view()) {
  <button
    class="plain block {stage.name}"
    class.selected={selection.selected == job.id}
    data-lab={job.lab}
    data-tip="{job.name()} · {job.lab.title}"
    on.click={selection.select(job.id)}
    aria-label="{job.name()}, {stage.name} on {rows.name()}"
  >
    children()
  </button>
}

view MaintenanceBlock(frame: Frame, work: Maintenance) {
  label = "Maintenance on {work.name(session.now)}"

  <Area frame={frame} rows={work.machines} span={work.span}>
    <button
      class="plain block maintenance"
      aria-label={label}
      data-tip={label}
      on.click={booking.open()}
    >
      <b class="title"><Icon name={icons.wrench}/>"Maintenance"</b>
    </button>
  </Area>
}
