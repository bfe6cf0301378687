// Whether a shorter request would let a job start now, or else wait less, with a slider for trying
// one out.
import icons { Icon }
import ../rules/explain { Explanation }
import ../rules/forecast { WaitLessOffer, wait_less_offer, wait_less_start }
import ../rules/jobs { Job, Request, request_step }
import ../rules/machines { Machine, stretches }
import ../rules/minutes { Span, length, moment }
import ../selection
import ../session
import ./frame { Frame, percent_through }
import ./timeline { Area }

pub view ShorterRequest(job: Job, why: Explanation) {
  <section class="topic offer">
    <h3>"Would a shorter request start now?"</h3>
    if why.start_now_offer is some(longest) {
      <p><b class="success">"Yes."</b>" Anything up to {length(longest)} fits."</p>
      <StartNow job={job} longest={longest}/>
    } else if wait_less_offer(session.scheduler, job) is some(offer) {
      // One offer may lead to another. With the key, a double click can't take both.
      <WaitLess job={job} offer={offer} key={job.requested}/>
    } else if why.reason is :too_wide | :too_few_idle {
      <p><b>"No."</b>" It's short of machines, and asking for less time won't free any."</p>
    } else {
      <p>
        <b>"No."</b>" Even the shortest request, {length(request_step)}, is too long for the gap."
      </p>
    }
  </section>
}

view StartNow(job: Job, longest: Request) {
  tried = selection.tried else job.requested
  chosen = min(tried, longest)

  <div class="trial">
    <Slider job={job} tried={tried} longest={longest}/>
    <span class.success={tried <= longest} class.danger={tried > longest}>
      if tried <= longest { "{length(tried)} fits" } else { "{length(tried)} is too long" }
    </span>
  </div>
  <button class="primary" on.click={session.make(:start_now(job, chosen))}>
    <Icon name={icons.zap}/>
    "Ask for {length(chosen)} and start now"
  </button>
  <Risk job={job} chosen={chosen}/>
}

view WaitLess(job: Job, offer: WaitLessOffer) {
  tried = selection.tried else job.requested
  chosen = min(tried, offer.requested)
  start = wait_less_start(session.scheduler, job, tried) else panic("a job with an offer fits")
  (sooner, later) = (moment(offer.start, session.now), moment(offer.instead_of, session.now))

  <p><b>"No."</b>" But {length(offer.requested)} would start at {sooner}, not {later}."</p>
  <div class="trial wait-less">
    <Slider job={job} tried={tried} longest={offer.requested}/>
    <span class.success={start < offer.instead_of} class.danger={start >= offer.instead_of}>
      "{length(tried)} would start at {moment(start, session.now)}"
    </span>
  </div>
  <button
    class="primary"
    on.click={
      selection.reset_slider()
      session.make(:wait_less(job, chosen))
    }
  >
    "Ask for {length(chosen)}"
  </button>
  <Risk job={job} chosen={chosen}/>
}

view Slider(job: Job, tried: Request, longest: Request) {
  helps = percent_through(Span { from: request_step, to: job.requested }, longest)

  <input
    type="range"
    aria-label="Try a shorter request"
    aria-valuetext={length(tried)}
    min={request_step}
    max={job.requested}
    step={request_step}
    value={tried}
    key={job.id}
    style.background-size="calc(8px + (100% - 16px) * {helps / 100.0}) 6px, 100% 6px"
    on.input={selection.try_request(value)}
  />
}

pub view Risk(job: Job, chosen: Int) {
  needed = job.needed.minutes()

  if needed <= chosen {
    <p class="risk muted">"That's enough, since its work really takes {length(needed)}."</p>
  } else {
    <p class="risk warning">"Its work really takes {length(needed)}, so it would be cut off."</p>
  }
}

// Shows on the timeline where the job would go, and how much of its request doesn't fit there.
pub view TrialBlocks(frame: Frame, job: Job, longest: Request) {
  tried = selection.tried else job.requested
  chosen = min(tried, longest)
  placed = session.scheduler.placement(job, chosen) else return
  edge = session.now + chosen

  for rows in stretches(placed) key rows.first {
    <Area frame={frame} rows={rows} span={Span { from: session.now, to: edge }}>
      <div class="outline fits whole">
        <span class="words">
          <span class="id">"#{job.id}"</span>" fits if it asks for {length(chosen)}"
        </span>
      </div>
    </Area>
    if tried > chosen {
      <Area frame={frame} rows={rows} span={Span { from: edge, to: session.now + tried }}>
        <div class="outline overrun">"{length(tried - chosen)} too long"</div>
      </Area>
    }
  }
}

// Whether TrialBlocks draws over this machine at this minute.
pub fn covers(machine: Machine, minute: Int) -> Bool {
  :waiting(job, why) = selection.inspected else return false
  longest = why.start_now_offer else return false
  tried = selection.tried else job.requested
  placed = session.scheduler.placement(job, min(tried, longest)) else return false
  placed.has(machine) and session.now <= minute < session.now + tried
}
