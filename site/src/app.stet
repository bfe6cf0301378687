// A cluster's live schedule, which explains every wait.
import ./views/masthead { Masthead }
import ./views/schedule { Schedule }

view Page() {
  <div class="app">
    <Masthead/>
    <main>
      <Schedule/>
    </main>
  </div>
}
