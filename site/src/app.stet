// A cluster's live schedule, which explains every wait.
import widgets/toasts
import widgets/tooltips
import ./views/inspector { Inspector }
import ./views/masthead { Masthead }
import ./views/queue { Queue }
import ./views/schedule { Schedule }

view Page() {
  <div class="app">
    <Masthead/>
    <main>
      <div class="column">
        <Schedule/>
        <section class="panel" aria-label="Jobs"><Queue/></section>
      </div>
      <Inspector/>
    </main>
    <toasts.ToastList/>
    <tooltips.Tooltips/>
  </div>
}
