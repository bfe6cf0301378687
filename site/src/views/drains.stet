// The machines' names down the side of the timeline, each of which is a switch that drains it.
import icons { Icon }
import ../rules/machines { Machine, Stretch, all_machines }
import ../rules/minutes { Span }
import ../session
import ./frame { Frame }
import ./timeline { Area }

const switches_id = "machines"

pub view DrainSwitches() {
  <div id={switches_id} class="machines" role="group" aria-label="Drain switches" tabindex="-1">
    for machine in all_machines() { <DrainSwitch machine={machine}/> }
  </div>
}

// After a yes, the focus mustn't go back to the switch, or a second Enter would return the machine.
fn drain(machine: Machine) { session.make(:drain(machine), focus_after_yes: switches_id) }

view DrainSwitch(machine: Machine) {
  is_drained = session.cluster.is_drained[machine]
  name = machines.name(machine)

  <button
    class="plain switch"
    aria-label="Drain {name}"
    aria-pressed={is_drained}
    data-tip={if is_drained { "Return {name} to service" } else { "Drain {name}" }}
    on.click={if is_drained { session.make(:return_to_service(machine)) } else { drain(machine) }}
  >
    <Icon name={icons.power}/>
    {name}
  </button>
}

// A drained machine's row is struck out from the end of its last job, and so is the time that it
// has already stood drained.
pub view DrainedRows(frame: Frame) {
  for machine in all_machines() {
    rows = Stretch { first: machine, last: machine }
    for index, past in session.cluster.stood_drained(machine) key index {
      <Area frame={frame} rows={rows} span={past}>
        <div class="was-out"><span class="whole"><span>"Drained"</span></span></div>
      </Area>
    }
    if not session.cluster.is_drained[machine] { continue }
    run = session.cluster.run_on(machine)
    span = Span { from: run?.span().to else session.now, to: frame.span.to }
    <Area frame={frame} rows={rows} span={span}>
      <div class="out">
        if run is none { "Drained" } else { "Draining" }
      </div>
    </Area>
  }
}
