// Whether a shorter request would let a job start now, or else wait less, with a slider for trying
// one out.
import icons { Icon }
import ../rules/explain { Explanation }
import ../rules/forecast { WaitLessOffer, wait_less_offer, wait_less_start }
import ../rules/jobs { Job, Request, request_step }
import ../rules/machines { Machine, stretches }
import ../rules/minutes { Span, length, moment }
import ../selection { Selection }
import ../session
import ./frame { Frame, percent_through }
import ./timeline { Area }

// `longest` is the most that's offered, and `tried` is what's on the slider, which may be more.
// `chosen` is what the button would ask for.
data Trial { job: Job, longest: Request, tried: Request, chosen: Request }

fn trial_of(job: Job, longest: Request) -> Trial {
  tried = selection.tried else job.requested
  Trial { job, longest, tried, chosen: min(tried, longest) }
}

pub view ShorterRequest(job: Job, why: Explanation) {
  <section class="topic offer">
    <h3>"Would a shorter request start now?"</h3>
    if why.start_now_offer is some(longest) {
      <StartNow job={job} longest={longest}/>
    } else if wait_less_offer(session.scheduler, job) is some(offer) {
      // One offer may lead to another. With the key, a double click can't take both.
      <WaitLess job={job} offer={offer} key={job.requested}/>
    } else if why.reason is :too_wide | :too_few_idle {
      <p><b>"No."</b>" It's short of machines, and asking for less time won't free any."</p>
    } else {
      <p>
        <b>"No."</b>" Even the shortest request, {length(request_step)}, is too long for the gap."
      </p>
    }
  </section>
}

view StartNow(job: Job, longest: Request) {
  trial = trial_of(job, longest)
  fits = trial.tried <= longest

  <p><b class="success">"Yes."</b>" Anything up to {length(longest)} fits."</p>
  <TrialForm
    trial={trial}
    helps={fits}
    verdict={if fits { "fits" } else { "is too long" }}
    on.accept={session.make(:start_now(job, trial.chosen))}
  >
    <Icon name={icons.zap}/>
    "Ask for {length(trial.chosen)} and start now"
  </TrialForm>
}

view WaitLess(job: Job, offer: WaitLessOffer) {
  trial = trial_of(job, offer.requested)
  start =
    wait_less_start(session.scheduler, job, trial.tried) else panic("a job with an offer fits")
  (sooner, later) = (moment(offer.start, session.now), moment(offer.instead_of, session.now))

  <p><b>"No."</b>" But {length(offer.requested)} would start at {sooner}, not {later}."</p>
  <TrialForm
    trial={trial}
    helps={start < offer.instead_of}
    verdict="would start at {moment(start, session.now)}"
    is_stacked
    on.accept={
      selection.reset_slider()
      session.make(:wait_less(job, trial.chosen))
    }
  >
    "Ask for {length(trial.chosen)}"
  </TrialForm>
}

// The slider, a verdict on what it's set to, and the button, whose label is the children.
view TrialForm(
  trial: Trial,
  helps: Bool,
  verdict: Str,
  is_stacked: Bool = false,
  on.accept,
  children: view(),
) {
  <div class="trial" class.stacked={is_stacked}>
    <Slider trial={trial}/>
    <span class.success={helps} class.danger={not helps}>"{length(trial.tried)} {verdict}"</span>
  </div>
  <button class="primary" on.click={on.accept()}>children()</button>
  <Risk job={trial.job} chosen={trial.chosen}/>
}

view Slider(trial: Trial) {
  helps = percent_through(Span { from: request_step, to: trial.job.requested }, trial.longest)

  <input
    type="range"
    aria-label="Try a shorter request"
    aria-valuetext={length(trial.tried)}
    min={request_step}
    max={trial.job.requested}
    step={request_step}
    value={trial.tried}
    key={trial.job.id}
    style.background-size="calc(8px + (100% - 16px) * {helps / 100.0}) 6px, 100% 6px"
    on.input={selection.try_request(value)}
  />
}

pub view Risk(job: Job, chosen: Int) {
  needed = job.needed.minutes()

  if needed <= chosen {
    <p class="risk muted">"That's enough, since its work really takes {length(needed)}."</p>
  } else {
    <p class="risk warning">"Its work really takes {length(needed)}, so it would be cut off."</p>
  }
}

// The selected job's trial of starting now, if it has that offer, and the machines that it would
// get.
live placed_trial = place_trial(selection.inspected)

fn place_trial(inspected: Selection) -> (Trial, List<Machine>)? {
  :waiting(job, why) = inspected else return none
  trial = trial_of(job, try why.start_now_offer)
  (trial, try session.scheduler.placement(job, trial.chosen))
}

// Shows on the timeline where the job would go, and how much of its request doesn't fit there.
pub view TrialBlocks(frame: Frame) {
  (trial, placed) = @placed_trial else return
  (edge, end) = (session.now + trial.chosen, session.now + trial.tried)

  for rows in stretches(placed) key rows.first {
    <Area frame={frame} rows={rows} span={Span { from: session.now, to: edge }}>
      <div class="outline fits whole">
        <span class="words">
          <span class="id">"#{trial.job.id}"</span>" fits if it asks for {length(trial.chosen)}"
        </span>
      </div>
    </Area>
    if end > edge {
      <Area frame={frame} rows={rows} span={Span { from: edge, to: end }}>
        <div class="outline overrun">"{length(end - edge)} too long"</div>
      </Area>
    }
  }
}

// Whether TrialBlocks draws over this machine at this minute.
pub fn covers(machine: Machine, minute: Int) -> Bool {
  (trial, placed) = @placed_trial else return false
  placed.has(machine) and session.now <= minute < session.now + trial.tried
}
