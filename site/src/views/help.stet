// The page's keyboard shortcuts, and the dialog that lists them and says how the scheduler works.
import icons { Icon }
import widgets/dialog
import widgets/shortcuts { Command }
import ../clock
import ../selection

type Shortcut = play | step | next_job | previous_job | help

const commands: List<Command<Shortcut>> = [
  Command { id: Shortcut.play, label: "Play or pause", keys: "p" },
  Command { id: Shortcut.step, label: "Step 15 minutes", keys: "s" },
  Command { id: Shortcut.next_job, label: "Next waiting job", keys: "j" },
  Command { id: Shortcut.previous_job, label: "Previous waiting job", keys: "k" },
  Command { id: Shortcut.help, label: "Show this help", keys: "?" },
]

var listener = shortcuts.Listener()
var is_open = false

pub fn press(key: KeyEvent) {
  shortcut = @listener.press(key, commands) else return
  match shortcut {
    :play => clock.toggle_play()
    :step => clock.step(15)
    :next_job => selection.select_neighbor(1)
    :previous_job => selection.select_neighbor(-1)
    :help => @is_open = true
  }
}

pub view HelpButton() {
  <button class="ghost icon" aria-label="Help" data-tip="How it works" on.click={@is_open = true}>
    <Icon name={icons.info}/>
  </button>
  if @is_open {
    <dialog.Dialog aria-label="How it works" on.close={@is_open = false}>
      <h2 tabindex="-1" autofocus>"How it works"</h2>
      <Steps/>
      <shortcuts.Sheet commands={commands}/>
      <footer><button on.click={@is_open = false}>"Got it"</button></footer>
    </dialog.Dialog>
  }
}

view Steps() {
  <ol>
    <li><b>"Rank. "</b>"Jobs from the lab that has used least in the last 24 hours go first."</li>
    <li>
      <b>"Reserve. "</b>
      "If the top job can't start, it's promised the first time at which enough machines are sure to be free."
    </li>
    <li>
      <b>"Fill the gaps. "</b>
      "Any other job may start now, if the time that it asks for stays clear of that reservation and of maintenance. So asking for less can mean starting sooner."
    </li>
  </ol>
  <p>
    "You're the administrator. Click a machine's name to drain it, book maintenance, or select a waiting job to see why it waits and to boost it."
  </p>
}
