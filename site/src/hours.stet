// The day's taps by hour, as a bar chart whose bars are buttons.
import icons { Icon }
import ./dashboard
import ./playback
import ./rules/selection { Selection }
import ./rules/tally { HourTally }
import ./words { hour_span, share }

pub view Timeline() {
  <div class="timeline">
    <button class="plain play" on.click={playback.toggle()}>
      <span class="disc">
        <Icon name={if playback.is_playing { icons.pause } else { icons.play }}/>
      </span>
      if playback.is_playing { "Pause" } else { "Play the day" }
    </button>
    <Hours/>
  </div>
}

view Hours() {
  // The chart keeps every hour in view, so it follows the selection's other parts only.
  live all_day = Selection { ..dashboard.selection, hour: none }
  live hours = tally.by_hour(@all_day.rides_among(dashboard.day.rides))
  live most = @hours.map(it => it.tally.taps).max() else 0

  <div
    class="hours"
    role="group"
    aria-label="Taps by hour"
    class.narrowed={dashboard.selection.hour is not none}
  >
    for it in @hours if is_shown(it.hour) { <HourBar it={it} most={@most}/> }
  </div>
}

// The small hours are left off unless the day reaches into them.
fn is_shown(hour: Int) -> Bool {
  busy = dashboard.busy_hours
  min(5, busy.first) <= hour <= max(24, busy.last) or dashboard.selection.hour == hour
}

view HourBar(it: HourTally, most: Int) {
  live counts =
    "{it.tally.inferred.with_commas()} inferred, {it.tally.unknown.with_commas()} unknown"

  <button
    class="plain"
    aria-label={hour_span(it.hour)}
    aria-description={@counts}
    data-tip="{hour_span(it.hour)}: {@counts}"
    aria-pressed={dashboard.selection.hour == it.hour}
    on.click={dashboard.toggle_hour(it.hour)}
  >
    <span class="column">
      <span class="unknown" style.height="{share(it.tally.unknown, most)}%"></span>
      <span class="inferred" style.height="{share(it.tally.inferred, most)}%"></span>
    </span>
    {(it.hour % 24).zero_pad(2)}
  </button>
}
