// Charts the load along one line, with its stops down the middle and a direction on each side.
import ../badges { LineBadge }
import ../city/lines { Line, lines_at }
import ../dashboard
import ../rules/capacity { comfortable_load, crowding, seats }
import ../rules/likely_chart { with_estimates }
import ../rules/loads { Fullest, Stretch }
import ../rules/taps { clock_time }
import ../words { share }

live is_likely = dashboard.measure == :likely
live qualifier = dashboard.measure.label.lower_ascii()

// The lines that could be charted, given what's selected.
live candidates = match (dashboard.selection.line, dashboard.selection.stop) {
  (some(line), _) => [line].list()
  (none, some(stop)) => lines_at(stop)
  (none, none) => Line.all.list()
}

live busiest =
  @candidates.max_by(line => (use_of(line), -line.number)) else panic("every stop has a line")

// A line's selected taps. If nobody tapped, its buses can still have riders from before or
// elsewhere.
fn use_of(line: Line) -> Int {
  if dashboard.selected_rides.is_empty() {
    loads.line_load(line, dashboard.day.rides, dashboard.selection).riders()
  } else {
    dashboard.selected_rides.count(ride => ride.tap.route.line == line)
  }
}

// A line that's chosen here only changes the chart, and is forgotten when another stop is picked.
pub view Load() {
  <LineChart key={dashboard.selection.stop}/>
}

view LineChart() {
  var chosen: Line? = none
  live line = if @chosen is some(it) and @candidates.has(it) { it } else { @busiest }
  live sure = loads.line_load(@line, dashboard.day.rides, dashboard.selection)
  live load = if @is_likely {
    with_estimates(@sure, dashboard.likely_runs, dashboard.selection)
  } else {
    @sure
  }

  live most = (@load.outbound + @load.inbound).map(it => it.aboard + it.maybe_aboard).max() else 0

  <section class="load line-{@line.name}" class.from-stop={dashboard.selection.stop is not none}>
    <header>
      <h3>
        "Load along line {@line.number} "
        <small>
          if @is_likely { "likely, leaving each stop" } else { "riders leaving each stop" }
        </small>
      </h3>
      <div class="choices" role="group" aria-label="Line to chart">
        for it in @candidates if @candidates.size > 1 {
          <button
            class="plain"
            aria-label="Chart line {it.number}"
            aria-pressed={it == @line}
            on.click={@chosen = it}
          >
            <LineBadge line={it}/>
          </button>
        }
      </div>
    </header>
    <div class="directions">
      <span>"Fullest bus, {@qualifier}"</span>
      <b>"↓ to {@line.outbound().terminus().label}"</b>
      <b>"↑ to {@line.inbound().terminus().label}"</b>
      <span>"Fullest bus, {@qualifier}"</span>
    </div>
    <ol>
      for position, call in @line.outbound().calls() key call.stop {
        <li class.selected={dashboard.selection.stop == call.stop}>
          <Side class="outbound" stretch={@load.outbound.get(position)} most={@most}/>
          <span class="stop-name">{call.stop.label}</span>
          <Side
            class="inbound"
            stretch={@load.inbound.get(@load.inbound.size - position)}
            most={@most}
          />
        </li>
      }
    </ol>
    <Legend/>
    if @load.fullest() is some(fullest) { <FullestBus fullest={fullest}/> }
  </section>
}

// There's no stretch onward from the end of a route.
view Side(stretch: Stretch?, most: Int, ...span) {
  <span ...>
    if stretch is some(it) {
      <span class="bars" role="img" tabindex="0" aria-label={describe(it)} data-tip={describe(it)}>
        sure_from_here = it.from_selected_stop - it.estimated_from_selected_stop
        <i class="from-here" style.width="{share(sure_from_here, most)}%"></i>
        <i
          class="others"
          style.width="{share(it.aboard - it.estimated - sure_from_here, most)}%"
        ></i>
        if @is_likely {
          from_here = it.estimated_from_selected_stop
          <i class="estimated from-here" style.width="{share(from_here, most)}%"></i>
          <i class="estimated others" style.width="{share(it.estimated - from_here, most)}%"></i>
        }
        <i class="unknown" style.width="{share(it.maybe_aboard, most)}%"></i>
      </span>
      <span class="aboard">{it.aboard.with_commas()}</span>
      peak = it.fullest?.riders else 0
      <span class="peak crowding-{crowding(peak).name}">"{peak}"</span>
    }
  </span>
}

fn describe(stretch: Stretch) -> Text {
  var text = "{stretch.aboard.with_commas()} {if @is_likely { "likely aboard" } else { "aboard" }}"
  if dashboard.selection.stop is some(stop) {
    text.add(" ({stretch.from_selected_stop.with_commas()} from {stop.label})")
  }

  if @is_likely {
    text.add(", {stretch.estimated.with_commas()} of them estimated")
  }

  "{text}, and up to {stretch.maybe_aboard.with_commas()} more whose exit is unknown"
}

view Legend() {
  <p class="legend note">
    if dashboard.selection.stop is some(stop) {
      <span><i class="swatch from-here"></i>"From {stop.label}"</span>
    }
    if @is_likely {
      <span><i class="swatch estimated"></i>"Likely aboard, estimated"</span>
    }
    <span><i class="swatch unknown"></i>"Maybe aboard, exit unknown"</span>
    <span><i class="swatch crowding-standing"></i>"Standing, over {seats}"</span>
    <span><i class="swatch crowding-packed"></i>"Packed, over {comfortable_load}"</span>
  </p>
}

view FullestBus(fullest: Fullest) {
  <p class="fullest note">
    "The fullest bus left {fullest.route.stop_at(fullest.position).label} for "
    "{fullest.route.terminus().label} at {clock_time(fullest.peak.minute)}, with {@qualifier} "
    "{fullest.peak.riders.with_noun("rider", "riders")}."
  </p>
}
