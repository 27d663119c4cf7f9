// Marks where the selected journeys end.
import ../city/stops { Stop }
import ../dashboard

const largest_radius = 40.0
const most_arcs = 5

live most = dashboard.destinations.known.first()?.journeys else 1

// A bubble's area is in proportion to its journeys.
pub view Bubbles() {
  for it in dashboard.destinations.known {
    radius = largest_radius * (F64(it.journeys) / F64(@most)).sqrt()
    <circle
      class="bubble"
      data-stop={it.stop.name}
      cx={it.stop.x}
      cy={it.stop.y}
      r={radius.to_fixed(1)}
    />
  }
}

// From a selected stop, arcs lead to its busiest destinations.
pub view Arcs() {
  origin = dashboard.selection.stop else return

  <g key={origin}>
    for it in dashboard.destinations.known.first_items(most_arcs) {
      width = 1.0 + 2.5 * F64(it.journeys) / F64(@most)
      <path class="arc" d={arc(origin, it.stop)} pathLength="1" stroke-width={width.to_fixed(1)}/>
    }
  </g>
}

// The curve bows upward, so that it can't be taken for a bus line.
pub fn arc(from: Stop, to: Stop) -> Text {
  (west, east) = if from.x <= to.x { (from, to) } else { (to, from) }
  bend_x = (from.x + to.x) / 2 + (east.y - west.y) / 4
  bend_y = (from.y + to.y) / 2 - (east.x - west.x) / 4
  "M {from.x} {from.y} Q {bend_x} {bend_y} {to.x} {to.y}"
}
