// Runs the simulation's clock, at the speed that the visitor chose.
import ./session

pub table Speed | label: Str | minutes_a_second: F64 {
  slow          | "2 min/s"  | 2.0
  brisk         | "15 min/s" | 15.0
  fast          | "1 h/s"    | 60.0
}

// A hidden tab gets no frames, and shouldn't make up for them all when it comes back.
const longest_frame_ms = 250.0

pub var is_playing = true
pub var speed = Speed.slow

task run_clock {
  run while @is_playing

  var last_frame = await Window.next_frame(), minutes_due = 0.0
  loop {
    frame = await Window.next_frame()
    minutes_due += min(frame - last_frame, longest_frame_ms) / 1000.0 * @speed.minutes_a_second
    last_frame = frame
    while minutes_due >= 1.0 {
      session.advance(1)
      minutes_due -= 1.0
    }
  }
}

pub fn pause() { @is_playing = false }

pub fn toggle_play() { @is_playing = not @is_playing }

pub fn play_at(chosen: Speed) { (@speed, @is_playing) = (chosen, true) }

pub fn step(minutes: Int) {
  @is_playing = false
  session.advance(minutes)
}
