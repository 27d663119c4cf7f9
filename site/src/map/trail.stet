// Draws the followed card's rides, and the evidence for the one that's in focus.
import ../city/stops { Stop, meters_per_unit }
import ../dashboard
import ../following
import ../rules/day { Ride }
import ./network { path_through }

pub view Trail() {
  focused = following.focused else return

  if focused.clue.stop() is some(target) { <Reach target={target}/> }
  for i, ride in distinct_paths(following.rides) key i { <RidePath ride={ride}/> }
  <RidePath ride={focused} class="focused"/>
  if focused.exit_stop() is some(exit) and focused.clue.stop() is some(target) and exit != target {
    <path class="stroll" d={path_through([exit, target])}/>
  }
}

// A file may give one card thousands of rides, as for cash fares, but they can only take so many
// paths.
fn distinct_paths(rides: [Ride]) -> List<Ride> {
  inferred = rides.filter(ride => ride.exit is :inferred(_))
  Map.of(inferred, ride => ((ride.tap.route, ride.tap.position, ride.exit), ride)).values()
}

// The exit has to be inside this circle.
view Reach(target: Stop) {
  <circle
    class="walkable"
    cx={target.x}
    cy={target.y}
    r={(F64(dashboard.walk) / F64(meters_per_unit)).to_fixed(1)}
  />
}

// A ride with no exit is dashed to the end of its route, since it could have ended anywhere.
view RidePath(ride: Ride, ...g) {
  route = ride.tap.route
  last = ride.exit_position() else (route.calls().size - 1)
  stops = route.calls()[ride.tap.position..last + 1].map(call => call.stop)

  <g ...>
    <path
      class="ride line-{route.line.name}"
      class.lost={ride.exit is :unknown(_)}
      d={path_through(stops)}
    />
  </g>
}

// These go over the stops' own marks.
pub view Pins() {
  focused = following.focused else return

  <g class="pins line-{focused.tap.route.line.name}">
    <Pin stop={focused.tap.stop()} word="on"/>
    if focused.exit_stop() is some(exit) {
      <Pin stop={exit} word="off"/>
    } else if focused.tap.stop() != focused.tap.route.terminus() {
      <Pin stop={focused.tap.route.terminus()} word="?"/>
    }
  </g>
}

view Pin(stop: Stop, word: Str) {
  <g class="pin" transform="translate({stop.x} {stop.y})">
    <circle r="12"/>
    <text y="4">{word}</text>
  </g>
}
