// The buses that are on the road while the day plays.
import ../dashboard
import ../playback
import ../rules/capacity { crowding }
import ../rules/fleet { Underway, underway }
import ../rules/taps { clock_time }

// Buses keep to the right, so that two can pass without hiding each other.
const lane_offset = 11.0

// Estimates take time to work out, so At least plays without them.
live runs = match dashboard.measure {
  :at_least => dashboard.sure_runs
  :likely => dashboard.likely_runs
}

pub view Buses() {
  minute = playback.minute else return

  <g class="buses">
    for it in @runs.filter_map(run => underway(run, minute)) {
      if dashboard.selection.line is some(line) and line != it.bus.route.line { continue }
      <g
        class="bus line-{it.bus.route.line.name} crowding-{crowding(it.riders).name}"
        transform={placement(it)}
      >
        <circle r={(7.5 + F64(min(it.riders, 80)) / 6.0).to_fixed(1)}/>
        <text y="4">"{it.riders}"</text>
      </g>
    }
  </g>
}

fn placement(it: Underway) -> Text {
  (east, south) = (F64(it.to.x - it.from.x), F64(it.to.y - it.from.y))
  aside = lane_offset / (east * east + south * south).sqrt()
  x = F64(it.from.x) + east * it.progress - south * aside
  y = F64(it.from.y) + south * it.progress + east * aside
  "translate({x.to_fixed(1)} {y.to_fixed(1)})"
}

pub view TimeOfDay() {
  minute = playback.minute else return

  <p class="clock">
    <time>{clock_time(minute.floor().to_int() else panic("the clock stays within the day"))}</time>
    <small>
      match dashboard.measure {
        :at_least => "Each bus carries at least this many"
        :likely => "Each bus likely carries this many"
      }
    </small>
  </p>
}
