// Accounts for every selected tap, as an inferred exit or an unknown one.
import ../dashboard
import ../sample/sample
import ../source
import ../words { percent, share }

pub view Ledger() {
  live tally = dashboard.selected_tally

  <section class="ledger" aria-label="Taps and exits">
    <p class="sum" role="status">
      <span class="term">
        <b>{@tally.taps.with_commas()}</b>
        <small>
          if @tally.taps == 1 { "tap" } else { "taps" }
        </small>
      </span>
      <span class="sign">"="</span>
      <span class="term">
        <b>{@tally.inferred.with_commas()}</b>
        <small>
          <i class="swatch inferred"></i>"inferred, {percent(@tally.inferred, @tally.taps)}"
        </small>
      </span>
      <span class="sign">"+"</span>
      <span class="term">
        <b>{@tally.unknown.with_commas()}</b>
        <small>
          <i class="swatch unknown"></i>"unknown, {percent(@tally.unknown, @tally.taps)}"
        </small>
      </span>
    </p>
    <WalkSlider/>
    <div class="bar">
      <span class="inferred" style.width="{share(@tally.inferred, @tally.taps)}%"></span>
      <span class="unknown" style.width="{share(@tally.unknown, @tally.taps)}%"></span>
    </div>
    if source.source is :made_up(_, made_up) and @tally.inferred > 0 {
      right = sample.count_right(dashboard.selected_rides, made_up.true_exits)
      <p class="score">
        "Checked against the made-up truth, "
        <b>{percent(right, @tally.inferred)}</b>
        " of the inferred exits are right."
      </p>
    }
  </section>
}

view WalkSlider() {
  <label class="walk">
    <span>"Longest walk " <b>"{dashboard.walk.with_commas()} m"</b></span>
    <input
      type="range"
      aria-label="Longest walk"
      min="0"
      max={dashboard.longest_walk}
      step="50"
      value={dashboard.walk}
      on.input={dashboard.set_walk(value)}
    />
  </label>
}
