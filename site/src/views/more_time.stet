// Lets a running job ask for more time, or says why it can't have any.
import ../rules/jobs { Run, request_step }
import ../rules/minutes { length }
import ../session
import ./offer { Risk }
import ./wording { why_no_more }

pub view MoreTime(run: Run) {
  limit = session.scheduler.limit_on(run)

  <section class="topic more-time">
    <div class="row">
      <button disabled={limit is not none} on.click={session.make(:ask_for_more(run))}>
        "Ask for {length(request_step)} more"
      </button>
      if limit is some(reached) { <p class="limit">{why_no_more(reached, session.now)}</p> }
    </div>
    <Risk job={run.job} chosen={run.job.requested}/>
  </section>
}
