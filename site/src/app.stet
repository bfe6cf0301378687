// A cluster's live schedule, which explains every wait.
import widgets/dialog
import widgets/toasts
import widgets/tooltips
import ./views/help
import ./views/inspector { Inspector }
import ./views/masthead { Masthead }
import ./views/lists { Lists }
import ./views/booking { Booking }
import ./views/fair_share { FairShare }
import ./views/schedule { Schedule }

view Page() {
  <div class="app" on.keydown={help.press(event)}>
    <Masthead/>
    <main>
      <Schedule/>
      <div class="beside">
        if booking.is_open { <Booking/> }
        <Inspector/>
      </div>
      <Lists/>
      <FairShare/>
    </main>
    <dialog.ConfirmDialog/>
    <toasts.ToastList/>
    <tooltips.Tooltips/>
  </div>
}
