// A cluster's live schedule, which explains every wait.
import widgets/dialog
import widgets/toasts
import widgets/tooltips
import ./change { Change }
import ./consequence { consequences }
import ./rules/cluster { Cluster }
import ./rules/forecast
import ./rules/jobs { Finished }
import ./rules/pass
import ./rules/scheduler { Scheduler }
import ./rules/work { Work }
import ./session
import ./views/help
import ./views/inspector { Inspector }
import ./views/masthead { Masthead }
import ./views/lists { Lists }
import ./views/booking { Booking }
import ./views/fair_share { FairShare }
import ./views/offer
import ./views/receipt
import ./views/schedule { Schedule }

// How long a job really takes is only looked up to end the job, or to tell the visitor.
claim never uses Work.minutes except [Cluster.tick, Finished.was_cut_off, offer.Risk, receipt.Ended]

// A job only starts in its turn, or by taking an offer to start now.
claim never uses Cluster.start except [pass.schedule, Scheduler.start_now]

// Only the visitor asks for more time, and only the scheduler grants it.
claim never uses Scheduler.extend except [Change.apply]
claim never uses Cluster.extend except [Scheduler.extend]

// A change that needs a yes is only carried out once she's been told what it does to the schedule,
// and has given one.
claim before session.carry_out(change, from, to) {
  not change.needs_a_yes(from, to)
    or any dialog.confirm(_, detail) returned true { detail == consequences(from, to).join(" ") }
}

// There's no other way to make those changes.
claim never uses Change.apply except [session.make]
claim never uses Scheduler.set_drained except [Change.apply]
claim never uses Scheduler.set_boosted except [Change.apply, forecast.boost_effect]
claim never uses Scheduler.cancel except [Change.apply]
claim never uses Scheduler.withdraw except [Change.apply]

// Messages can't pile up, since each comes from the action that replaces the last.
claim never uses toasts.show
claim never uses toasts.show_with_button except [session.announce]

view Page() {
  <div class="app" on.keydown={help.press(event)}>
    <Masthead/>
    <main>
      <Schedule/>
      <div class="beside">
        if booking.is_open { <Booking/> }
        <Inspector/>
      </div>
      <Lists/>
      <FairShare/>
    </main>
    <dialog.ConfirmDialog/>
    <toasts.ToastList/>
    <tooltips.Tooltips/>
  </div>
}
