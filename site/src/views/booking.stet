// The form for booking maintenance. Its draft is drawn on the timeline while it's open.
import widgets/range_slider { Range }
import ../clock
import ../consequence { consequences }
import ../rules/cluster { Maintenance }
import ../rules/machines { Stretch, machine_count, rack_size }
import ../rules/minutes { Span, day, hour, moment }
import ../rules/scheduler { Scheduler }
import ../session

// Maintenance is booked in half hours.
pub const slot = 30

pub var is_open = false

var rows = Range { low: 0, high: rack_size - 1 }
var from = 0
var length = 2 * hour

pub live draft = Maintenance {
  machines: Stretch { first: @rows.low, last: @rows.high },
  span: Span { from: @from, to: @from + @length },
}

live earliest = session.cluster.first_empty(@draft.machines)
live is_repeat = session.cluster.maintenance.has(@draft)
pub live can_book = @from >= @earliest and not @is_repeat

pub fn open() {
  clock.pause()
  if not @is_open { move_to_earliest() }
  @is_open = true
  Window.focus("booking")
}

fn close() {
  @is_open = false
  Window.focus("open-booking")
}

pub fn set_draft(wanted: Stretch, span: Span) {
  @rows = Range { low: wanted.first, high: wanted.last }
  (@from, @length) = (span.from, span.to - span.from)
}

pub fn next_slot(minute: Int) -> Int { minute.ceil_div(slot) * slot }

fn move_to_earliest() { @from = next_slot(@earliest) }

fn book() {
  if not @can_book { return }
  session.make(:book(@draft))
  close()
}

pub view Booking() {
  <section
    id="booking"
    class="panel"
    aria-label="Maintenance"
    tabindex="-1"
    on.keydown.escape={close()}
  >
    <h2>"Book maintenance"</h2>
    <p class="muted">"Drag across the schedule, or choose here."</p>
    <form on.submit={book()}>
      <Fields/>
      <Verdict/>
      <div class="row">
        <button class="primary" disabled={not @can_book}>"Book it"</button>
        <button type="button" class="ghost" on.click={close()}>"Close"</button>
      </div>
    </form>
    <Booked/>
  </section>
}

view Fields() {
  <div>
    <p>"Machines: "<b>{@draft.machines.name()}</b></p>
    <range_slider.Slider
      aria-label="Machines"
      low_label="First machine"
      high_label="Last machine"
      max={machine_count - 1}
      value={edit @rows}
    />
  </div>
  <div class="pair">
    <label>
      "From"
      <select value={edit @from}>
        for start in slots(next_slot(session.now), 2 * day, @from) {
          <option value="{start}">{moment(start, session.now)}</option>
        }
      </select>
    </label>
    <label>
      "For"
      <select value={edit @length}>
        for choice in slots(slot, day, @length) {
          <option value="{choice}">{minutes.length(choice)}</option>
        }
      </select>
    </label>
  </div>
}

// The `chosen` one is always among these, or its select would go blank.
fn slots(first: Int, extent: Int, chosen: Int) -> List<Int> {
  var choices = List.filled_by(extent / slot, index => first + index * slot)
  if not choices.has(chosen) { choices.push(chosen) }
  choices.sorted()
}

view Verdict() {
  in_the_way = session.cluster.running.filter(run => @draft.crosses(run))

  <p class="verdict" class.danger={not @can_book} role="status">
    if @is_repeat {
      "That's already booked."
    } else if in_the_way.max_by(other => other.span().to) is some(run) {
      "{run.job.name()} was given {machines.names(run.machines)} until {moment(run.span().to, session.now)}."
    } else if @from < session.now {
      "That time has passed."
    } else {
      "No running job is in the way. {preview(session.scheduler, @draft)}"
    }
  </p>
  if @from < @earliest {
    <button type="button" on.click={move_to_earliest()}>
      "Move it to {moment(next_slot(@earliest), session.now)}"
    </button>
  }
}

fn preview(scheduler: Scheduler, booking: Maintenance) -> Text {
  booked = scheduler.what_if((edit it) => { _ = it.book(booking) })
  consequences(scheduler, booked).join(" ")
}

view Booked() {
  <ul class="bookings" aria-label="Booked maintenance">
    // With this key, the next booking doesn't inherit a button that's being pressed twice.
    for booking in session.cluster.maintenance key booking {
      if booking.span.to <= session.now { continue }
      <li>
        <span>"Booked: {booking.name(session.now)}"</span>
        <button
          class="small"
          aria-label="Call off {booking.name(session.now)}"
          on.click={session.make(:call_off(booking))}
        >
          "Call off"
        </button>
      </li>
    }
  </ul>
}
