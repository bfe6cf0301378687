// Lets the visitor play a researcher, and submit a job of their own.
import icons { Icon }
import unicode
import widgets/dialog
import ../clock
import ../rules/jobs { Lab, longest_request, request_step }
import ../rules/machines { machine_count }
import ../rules/minutes { length }
import ../selection
import ../session
import ../simulation/workload { Submission }

pub view SubmitButton() {
  var is_open = false

  fn open() {
    clock.pause()
    @is_open = true
  }

  <button class="small" on.click={open()}><Icon name={icons.plus}/>"Submit a job"</button>
  if @is_open { <SubmitDialog on.close={@is_open = false}/> }
}

view SubmitDialog(on.close) {
  var title = "my-experiment"
  var lab = Lab.astronomy
  var width = 2
  var requested = 480
  var needed = 120

  live name = "{unicode.trim(@title)}"

  fn submit() {
    if @name.is_empty() { return }
    id = session.submit(Submission {
      lab: @lab,
      title: @name,
      width: @width,
      requested: @requested,
      needed: @needed,
    })

    selection.select(id)
    on.close()
  }

  <dialog.Dialog aria-label="New job" on.close={on.close()}>
    <h2>"New job"</h2>
    <form on.submit={submit()}>
      <label>"Name" <input required maxlength="24" value={edit @title}/></label>
      <label>
        "Lab to charge"
        <select value={edit @lab}>
          for choice in Lab.all { <option value={choice.name}>{choice.title}</option> }
        </select>
      </label>
      <label>
        <span>"Machines: "<b>"{@width}"</b></span>
        <input
          type="range"
          aria-label="Machines needed"
          min="1"
          max={machine_count}
          value={edit @width}
        />
      </label>
      <TimeSlider
        label="Time to ask for"
        hint="The job is stopped if it gets this far."
        time={edit @requested}
      />
      <TimeSlider
        label="Time it really takes"
        hint="The scheduler isn't told this."
        time={edit @needed}
      />
      <footer>
        <button type="button" on.click={on.close()}>"Cancel"</button>
        <button class="primary" disabled={@name.is_empty()}>"Submit"</button>
      </footer>
    </form>
  </dialog.Dialog>
}

view TimeSlider(label: Str, hint: Str, edit time: Int) {
  <label>
    <span>"{label}: "<b>{length(@time)}</b></span>
    <input
      type="range"
      aria-label={label}
      aria-valuetext={length(@time)}
      min={request_step}
      max={longest_request}
      step={request_step}
      value={edit @time}
    />
    <small>{hint}</small>
  </label>
}
