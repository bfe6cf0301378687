// The panel under the timeline, with a tab for each of its tables.
import widgets/tabs
import ../session
import ./charges { Charges }
import ./history { History }
import ./queue { Queue }

type Tab = waiting | started | charges

pub view Lists() {
  var shown = Tab.waiting

  <section class="panel" aria-label="Jobs and charges">
    <tabs.Tabs
      id="lists"
      aria-label="Lists"
      items={Tab.all}
      selected={@shown}
      on.select={@shown = value}
    >
      view label(tab) {
        match tab {
          :waiting => "Waiting ({session.waiting.size})"
          :started => "Started"
          :charges => "Charges"
        }
      }
    </tabs.Tabs>
    <tabs.Panel id="lists">
      match @shown {
        :waiting => <Queue/>
        :started => <History/>
        :charges => <Charges/>
      }
    </tabs.Panel>
  </section>
}
