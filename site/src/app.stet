// A cluster's live schedule, which explains every wait.
import widgets/toasts
import widgets/tooltips
import ./views/inspector { Inspector }
import ./views/masthead { Masthead }
import ./views/lists { Lists }
import ./views/booking { Booking }
import ./views/fair_share { FairShare }
import ./views/schedule { Schedule }

view Page() {
  <div class="app">
    <Masthead/>
    <FairShare/>
    <main>
      <div class="column">
        <Schedule/>
        <Lists/>
      </div>
      <div class="column beside">
        if booking.is_open { <Booking/> }
        <Inspector/>
      </div>
    </main>
    <toasts.ToastList/>
    <tooltips.Tooltips/>
  </div>
}
