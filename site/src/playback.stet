// Plays the day back. The selected hour keeps up with the clock, so the panels do too.
import ./dashboard

const minutes_a_second = 6.0

// A hidden tab gets no frames, so a longer gap between two counts as this.
const longest_frame_ms = 250.0

pub var is_playing = false
var clock = 0.0

// The clock only shows while it's in the selected hour, so picking another puts the buses away.
pub live minute = if dashboard.selection.hour == hour_of(@clock) { @clock } else { none }

fn hour_of(time: F64) -> Int { time.floor().to_int_clamped(0, 2 * 24 * 60) / 60 }

pub fn toggle() {
  @is_playing = not @is_playing
  has_more_to_play = dashboard.selection.hour is some(hour) and hour <= dashboard.busy_hours.last
  if @is_playing and not has_more_to_play { dashboard.set_hour(dashboard.busy_hours.first) }
}

task play {
  run while @is_playing

  var last_frame = await Window.next_frame()
  loop {
    now = await Window.next_frame()
    advance(min(now - last_frame, longest_frame_ms) / 1000.0 * minutes_a_second)
    last_frame = now
  }
}

// Picking another hour jumps there, and letting go of the hour stops the clock.
fn advance(minutes: F64) {
  hour = dashboard.selection.hour else return stop()
  @clock = (@minute else F64(hour * 60)) + minutes
  if hour_of(@clock) > dashboard.busy_hours.last { return stop() }
  if hour_of(@clock) != hour { dashboard.set_hour(hour_of(@clock)) }
}

fn stop() {
  @is_playing = false
  @clock = 0.0
  dashboard.set_hour(none)
}
