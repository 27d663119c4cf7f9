// How many riders are aboard along each route, and how full the buses get.
import ../city/lines { Line, Route }
import ./day { Ride }
import ./journeys { Journey }
import ./selection { Selection }
import ./taps { Tap }

pub const seats = 32
pub const comfortable_load = 48

pub type Crowding = seated | standing | packed

pub fn crowding(riders: Int) -> Crowding {
  if riders <= seats { :seated } else if riders <= comfortable_load { :standing } else { :packed }
}

// One run of a route, known by the minute that it sets out.
pub data Bus { route: Route, departure: Int }

// Buses run a little early or late, so a tap belongs to the nearest one in the timetable.
pub fn bus_of(tap: Tap) -> Bus {
  headway = tap.route.line.headway
  Bus { route: tap.route, departure: (tap.arrival_at(0) + headway / 2) / headway * headway }
}

pub fn Bus.minute_at(self, position: Int) -> Int {
  @departure + @route.minutes_between(0, position)
}

// Whether a ride is known to go on from the stop at `position` to the next.
pub fn is_aboard(ride: Ride, position: Int) -> Bool {
  ride.exit is :inferred(exit) and ride.tap.position <= position < exit
}

pub data Peak { riders: Int, minute: Int }

// The riders between one stop of a route and the next.
pub data Stretch {
  aboard: Int,
  from_selected_stop: Int,  // These are among `aboard`.
  maybe_aboard: Int,        // These have boarded by now, and their exit is unknown.
  fullest: Peak?,
}

// A route's stretches, in order. An hour picks the buses that leave each stop during it, whenever
// their riders tapped, since a bus is no emptier for having filled up before the hour struck.
pub fn along(route: Route, rides: [Ride], selection: Selection) -> List<Stretch> {
  on_route = rides.filter(ride => ride.tap.route == route)
  List.filled_by(route.calls().size - 1, position => stretch_at(position, on_route, selection))
}

fn stretch_at(position: Int, rides: [Ride], selection: Selection) -> Stretch {
  var stretch = Stretch { aboard: 0, from_selected_stop: 0, maybe_aboard: 0, fullest: none }
  var by_minute = Map<Int, Int>()
  for ride in rides {
    if ride.tap.position > position { continue }
    minute = bus_of(ride.tap).minute_at(position)
    if selection.hour is some(hour) and minute / 60 != hour { continue }
    if ride.exit is :unknown(_) { stretch.maybe_aboard += 1 }
    if not is_aboard(ride, position) { continue }
    stretch.aboard += 1
    if selection.stop == ride.tap.stop() { stretch.from_selected_stop += 1 }
    by_minute.get_or_insert(minute, 0) += 1
  }

  peaks = by_minute.map((minute, riders) => Peak { riders, minute })
  stretch.fullest = peaks.max_by(peak => (peak.riders, -peak.minute))
  stretch
}

// Both directions of a line. Each has its stretches in its own order of travel.
pub data LineLoad { line: Line, outbound: List<Stretch>, inbound: List<Stretch> }

pub fn line_load(line: Line, rides: [Ride], selection: Selection) -> LineLoad {
  LineLoad {
    line,
    outbound: along(line.outbound(), rides, selection),
    inbound: along(line.inbound(), rides, selection),
  }
}

// The fullest that any of a line's buses gets, and the stop that it's leaving.
pub data Fullest { route: Route, position: Int, peak: Peak }

pub fn LineLoad.fullest(self) -> Fullest? {
  var found = List<Fullest>()
  for (route, stretches) in [(@line.outbound(), @outbound), (@line.inbound(), @inbound)] {
    for position, stretch in stretches {
      if stretch.fullest is some(peak) { found.push(Fullest { route, position, peak }) }
    }
  }

  found.max_by(it => it.peak.riders)
}

// For each stretch of a line, counted outbound, the riders that these journeys put on it either
// way.
pub fn traffic(line: Line, journeys: [Journey]) -> List<Int> {
  var riders = List.filled(line.outbound().calls().size - 1, 0)
  for journey in journeys {
    for ride in journey.rides {
      if ride.tap.route.line != line { continue }
      exit = ride.exit_position() else continue
      for position in ride.tap.position..exit {
        riders[if ride.tap.route.is_outbound { position } else { riders.size - 1 - position }] += 1
      }
    }
  }

  riders
}
