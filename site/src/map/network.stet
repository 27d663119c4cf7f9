// The bus lines and their stops, which are the map's controls.
import ../city/lines { Line, lines_at }
import ../city/stops { Stop }
import ../dashboard
import ../rules/journeys { Journey }
import ../rules/traffic { riders_along }
import ./labels { landmarks, side_of }

const thinnest = 2.5
const thickest = 13.0

pub fn path_through(stops: [Stop]) -> Text {
  "M " + stops.map(stop => "{stop.x} {stop.y}").join(" L ")
}

// Every line is drawn faintly, and over that, as wide as the riders that `journeys` put on it.
// Clicking one is a shortcut for its button, which is what a keyboard reaches.
pub view Lines(journeys: [Journey]) {
  live traffic = Line.all.map(line => riders_along(line, journeys))
  live most = @traffic.flatten().max() else 0

  for line in Line.all {
    stops = line.outbound().calls().map(call => call.stop)
    is_aside = dashboard.selection.line is some(chosen) and chosen != line
    <g
      role="presentation"
      class="line line-{line.name}"
      class.aside={is_aside}
      on.click={dashboard.toggle_line(line)}
    >
      <path class="reach" d={path_through(stops)}/>
      <path class="track" d={path_through(stops)}/>
      for position, riders in @traffic[Int(line)] key position {
        if riders == 0 { continue }
        <path
          class="traffic"
          d={path_through(stops[position..position + 2])}
          stroke-width={(thinnest + (thickest - thinnest) * F64(riders) / F64(@most)).to_fixed(1)}
        />
      }
    </g>
  }
}

pub view Stops() {
  for stop in Stop.all { <StopMark stop={stop}/> }
}

view StopMark(stop: Stop) {
  live side = side_of(stop)
  live is_interchange = lines_at(stop).size > 1
  live is_aside = dashboard.selection.line is some(line) and not line.serves(stop)

  <g
    class="stop"
    class.interchange={@is_interchange}
    class.landmark={landmarks.has(stop)}
    class.aside={@is_aside}
    transform="translate({stop.x} {stop.y})"
    role="button"
    tabindex="0"
    aria-label={stop.label}
    aria-pressed={dashboard.selection.stop == stop}
    on.click={dashboard.toggle_stop(stop)}
    on.keydown.enter={dashboard.toggle_stop(stop)}
    on.keydown.space.prevent={dashboard.toggle_stop(stop)}
  >
    <circle class="reach" r="18"/>
    <circle class="dot" r={if @is_interchange { 7.0 } else { 4.5 }}/>
    <text x={@side.dx} y={@side.dy} text-anchor={@side.anchor}>{stop.label}</text>
  </g>
}
