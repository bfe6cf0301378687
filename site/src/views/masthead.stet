// The page's title, and the clock with its controls.
import icons { Icon }
import widgets/dialog
import ../clock { Speed }
import ../rules/minutes
import ../selection
import ../session
import ./help { HelpButton }

pub view Masthead() {
  <header>
    <img src="/icon.svg" alt="" width="40" height="40"/>
    <hgroup>
      <h1>"Why is my job waiting?"</h1>
      <p>
        "A simulated cluster slips small jobs into gaps, and never delays the top one to do it."
      </p>
    </hgroup>
    <div class="controls" role="group" aria-label="Clock">
      <p class="clock">
        <span>"{minutes.weekday(session.now)} "</span>{minutes.time_of_day(session.now)}
      </p>
      <button class="play" class.primary={not clock.is_playing} on.click={clock.toggle_play()}>
        if clock.is_playing {
          <Icon name={icons.pause}/>
          "Pause"
        } else {
          <Icon name={icons.play}/>
          "Play"
        }
      </button>
      <button on.click={clock.step(15)}>"+15 min"</button>
      <div class="segmented" role="group" aria-label="Speed">
        for speed in Speed.all {
          <button aria-pressed={speed == clock.speed} on.click={clock.play_at(speed)}>
            {speed.label}
          </button>
        }
      </div>
      <StartOverButton/>
      <HelpButton/>
    </div>
  </header>
}

view StartOverButton() {
  action ask() {
    skip if running

    detail = "The clock goes back to Monday at 09:00, and your changes are lost."
    if await dialog.confirm("Start over?", detail: detail, accept: "Go back") {
      session.start_over()
      selection.start_over()
    }
  }

  <button class="ghost icon" aria-label="Start over" data-tip="Start over" on.click={ask()}>
    <Icon name={icons.rotate_ccw}/>
  </button>
}
