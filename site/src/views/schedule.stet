// The panel round the timeline, with its zoom and its legend.
import icons { Icon }
import ../session
import ./booking
import ./frame { Frame, Zoom }
import ./submit { SubmitButton }
import ./timeline { Timeline }

pub view Schedule() {
  var zoom = Zoom.close
  var shows_forecast = true

  <section class="panel" aria-label="Schedule">
    <header>
      <h2>"Schedule"</h2>
      <SubmitButton/>
      <button
        id="open-booking"
        class="small"
        aria-expanded={booking.is_open}
        on.click={booking.open()}
      >
        <Icon name={icons.wrench}/>
        "Book maintenance"
      </button>
      <label><input type="checkbox" role="switch" checked={edit @shows_forecast}/>"Forecast"</label>
      <div class="segmented" role="group" aria-label="Hours in view">
        for choice in Zoom.all {
          <button class="small" aria-pressed={choice == @zoom} on.click={@zoom = choice}>
            "{choice.hours} h"
          </button>
        }
      </div>
    </header>
    <Timeline frame={Frame(session.now, @zoom)} shows_forecast={@shows_forecast}/>
    <Legend shows_forecast={@shows_forecast}/>
  </section>
}

view Legend(shows_forecast: Bool) {
  <ul class="legend" data-lab="climate" aria-label="Legend">
    <li><i class="used"></i>"Used"</li>
    <li><i class="requested"></i>"Still requested"</li>
    <li><i class="held"></i>"Reserved for the top job"</li>
    if shows_forecast { <li><i class="forecast-key"></i>"Forecast"</li> }
    <li><Icon name={icons.zap}/>"Slipped into a gap"</li>
    <li><i class="booked"></i>"Maintenance"</li>
  </ul>
}
