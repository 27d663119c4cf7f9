// Accounts for every selected tap, as an inferred exit or an unknown one.
import ../dashboard
import ../rules/files/left_out { LeftOut }
import ../rules/quoting { cut_short }
import ../sample/sample
import ../source
import ../words { percent, share }

pub view Ledger() {
  live tally = dashboard.selected_tally

  <section class="ledger" aria-label="Taps and exits">
    <p class="sum" role="status">
      <span class="term">
        <b>{@tally.taps.with_commas()}</b>
        <small>
          if @tally.taps == 1 { "tap" } else { "taps" }
        </small>
      </span>
      <span class="sign">"="</span>
      <span class="term">
        <b>{@tally.inferred.with_commas()}</b>
        <small>
          <i class="swatch inferred"></i>"inferred, "
          <span>{percent(@tally.inferred, @tally.taps)}</span>
        </small>
      </span>
      <span class="sign">"+"</span>
      <span class="term">
        <b>{@tally.unknown.with_commas()}</b>
        <small>
          <i class="swatch unknown"></i>"unknown, "
          <span>{percent(@tally.unknown, @tally.taps)}</span>
        </small>
      </span>
    </p>
    <WalkSlider/>
    <div class="bar">
      <span class="inferred" style.width="{share(@tally.inferred, @tally.taps)}%"></span>
      <span class="unknown" style.width="{share(@tally.unknown, @tally.taps)}%"></span>
    </div>
    if source.source is :made_up(_, made_up) and @tally.inferred > 0 {
      right = sample.count_right(dashboard.selected_rides, made_up.true_exits)
      <p class="score">
        "Checked against the made-up truth, "
        <b>{percent(right, @tally.inferred)}</b>
        " of the inferred exits are right."
      </p>
    }
    if source.source is :file(_, contents) and contents.left_out.taps > 0 {
      <LeftOutNote left_out={contents.left_out}/>
    }
  </section>
}

// This is about the whole file, whatever is picked. A name can be a number, so it's in quotes.
view LeftOutNote(left_out: LeftOut) {
  <p class="note left-out">
    <b>{left_out.taps.with_noun("tap")}</b>
    if left_out.taps == 1 { " on another line was" } else { " on other lines were" }
    " left out: "
    for i, line in left_out.commonest {
      if i > 0 {
        if i + 1 < left_out.commonest.size { ", " } else { " and " }
      }
      <q><bdi>{cut_short(line.name)}</bdi></q>
      " {line.taps.with_commas()}"
    }
    if left_out.more_lines > 0 { ", and {left_out.more_lines.with_noun("more line")}" }
    "."
  </p>
}

view WalkSlider() {
  <label class="walk">
    <span>"Longest walk " <b>"{dashboard.walk.with_commas()} m"</b></span>
    <input
      type="range"
      aria-label="Longest walk"
      min="0"
      max={dashboard.longest_walk}
      step="50"
      value={dashboard.walk}
      on.input={dashboard.set_walk(value)}
    />
  </label>
}
