// The chart's "at least" load along a line: the riders on each stretch, and its fullest bus.
import ../city/lines { Line, Route }
import ./buses { Bus, bus_of, is_aboard, load_on }
import ./day { Ride }
import ./selection { Selection }

part proofs/loads

pub data Peak { riders: Int, minute: Int }

// The riders between one stop of a route and the next.
pub data Stretch {
  aboard: Int,
  from_selected_stop: Int,  // These are among `aboard`.
  maybe_aboard: Int,        // These boarded at an earlier stop, and their exit is unknown.
  fullest: Peak?,

  // Only a likely load has these. They're among `aboard` and `from_selected_stop`.
  estimated: Int = 0,
  estimated_from_selected_stop: Int = 0,
}

// Whether a ride has begun by the stop at `position`, on a bus that leaves there during `hour`.
spec fn has_boarded(ride: Ride, position: Int, hour: Int?) -> Bool {
  ride.tap.position <= position and (hour is none or hour == bus_of(ride.tap).hour_at(position))
}

// Whether it's also known to go on from that stop, by its tap there or by its exit further on.
pub spec fn rides_on(ride: Ride, position: Int, hour: Int?) -> Bool {
  has_boarded(ride, position, hour)
    and (ride.tap.position == position or (ride.exit is :inferred(exit) and position < exit))
}

// Whether it began at an earlier stop, and nobody knows where it ends.
pub spec fn may_ride_on(ride: Ride, position: Int, hour: Int?) -> Bool {
  has_boarded(ride, position, hour) and ride.tap.position < position and ride.exit is :unknown(_)
}

// The known riders on the one bus that leaves the stop at `position` at `minute`.
spec fn riders_at(minute: Int, position: Int, rides: [Ride], hour: Int?) -> Int {
  rides.count(
    ride => rides_on(ride, position, hour) and bus_of(ride.tap).minute_at(position) == minute
  )
}

// Whether a stretch has the right figures for `rides`, which are all of its route's.
spec fn is_true_to(stretch: Stretch, position: Int, rides: [Ride], selection: Selection) -> Bool {
  hour = selection.hour
  has_right_peak = match stretch.fullest {
    none => stretch.aboard == 0
    some(peak) => peak.riders > 0
      and peak.riders == riders_at(peak.minute, position, rides, hour)
      and every minute: Int { riders_at(minute, position, rides, hour) <= peak.riders }
  }

  has_right_peak
    and stretch.aboard == rides.count(ride => rides_on(ride, position, hour))
    and stretch.from_selected_stop
      == rides.count(ride => rides_on(ride, position, hour) and selection.stop == ride.tap.stop())
    and stretch.maybe_aboard == rides.count(ride => may_ride_on(ride, position, hour))
    and stretch.estimated == 0
    and stretch.estimated_from_selected_stop == 0
}

spec fn rides_of(route: Route, rides: [Ride]) -> [Ride] {
  rides.filter(ride => ride.tap.route == route)
}

spec fn is_load_of(
  stretches: [Stretch],
  route: Route,
  rides: [Ride],
  selection: Selection,
) -> Bool {
  stretches.size == route.calls().size - 1 and every position, stretch in stretches {
    is_true_to(stretch, position, rides_of(route, rides), selection)
  }
}

// A route's stretches, in order. An hour picks the buses that leave each stop during it, whenever
// their riders tapped, since a bus is no emptier for having filled up before the hour struck.
pub fn along(route: Route, rides: [Ride], selection: Selection) -> List<Stretch> {
  claim is_load_of(result, route, rides, selection)

  on_route = rides.filter(ride => ride.tap.route == route)
  List.filled_by(route.calls().size - 1, position => stretch_at(position, on_route, selection))
}

fn stretch_at(position: Int, rides: [Ride], selection: Selection) -> Stretch {
  claim is_true_to(result, position, rides, selection)

  var stretch = Stretch { aboard: 0, from_selected_stop: 0, maybe_aboard: 0, fullest: none }
  var by_minute = Map<Int, Int>()
  for at, ride in rides {
    invariant stretch.aboard == rides[..at].count(it => rides_on(it, position, selection.hour))
    invariant stretch.from_selected_stop == rides[..at].count(
      it => rides_on(it, position, selection.hour) and selection.stop == it.tap.stop()
    )
    invariant stretch.maybe_aboard
      == rides[..at].count(it => may_ride_on(it, position, selection.hour))
    invariant (stretch.aboard == 0) == by_minute.is_empty()
    invariant every _, riders in by_minute { riders > 0 }
    invariant every minute: Int {
      (by_minute.get(minute) else 0) == riders_at(minute, position, rides[..at], selection.hour)
    }

    if ride.tap.position > position { continue }
    bus = bus_of(ride.tap)
    if selection.hour is some(hour) and bus.hour_at(position) != hour { continue }
    if not is_aboard(ride, position) {
      if ride.exit is :unknown(_) { stretch.maybe_aboard += 1 }
      continue
    }

    stretch.aboard += 1
    if selection.stop == ride.tap.stop() { stretch.from_selected_stop += 1 }
    by_minute.get_or_insert(bus.minute_at(position), 0) += 1
  }

  peaks = by_minute.map((minute, riders) => Peak { riders, minute })
  stretch.fullest = peaks.max_by(peak => (peak.riders, -peak.minute))
  stretch
}

// Both directions of a line. Each has its stretches in its own order of travel.
pub data LineLoad { line: Line, outbound: List<Stretch>, inbound: List<Stretch> }

pub fn line_load(line: Line, rides: [Ride], selection: Selection) -> LineLoad {
  claim result.line == line
  claim is_load_of(result.outbound, Route { line, is_outbound: true }, rides, selection)
  claim is_load_of(result.inbound, Route { line, is_outbound: false }, rides, selection)

  LineLoad {
    line,
    outbound: along(line.outbound(), rides, selection),
    inbound: along(line.inbound(), rides, selection),
  }
}

// The riders aboard, summed over the line's stops both ways.
pub fn LineLoad.riders(self) -> Int {
  @outbound.sum(stretch => stretch.aboard) + @inbound.sum(stretch => stretch.aboard)
}

// The fullest that any of a line's buses gets, and the stop that it's leaving.
pub data Fullest { route: Route, position: Int, peak: Peak }

pub fn LineLoad.fullest(self) -> Fullest? {
  // It's the peak of the stretch that it names, and no stretch has a higher one in either
  // direction.
  claim if result is some(it) {
    it.route.line == @line
      and (if it.route.is_outbound { @outbound } else { @inbound }).get(it.position)?.fullest
        == it.peak
  }

  claim every stretch in @outbound + @inbound {
    if stretch.fullest is some(peak) { result is some(it) and it.peak.riders >= peak.riders }
  }

  found = peaks_along(@line.outbound(), @outbound) + peaks_along(@line.inbound(), @inbound)
  found.max_by(it => it.peak.riders)
}

fn peaks_along(route: Route, stretches: [Stretch]) -> List<Fullest> {
  claim every it in result {
    it.route == route and stretches.get(it.position)?.fullest == it.peak
  }

  claim every stretch in stretches {
    stretch.fullest is none or any it in result { stretch.fullest == it.peak }
  }

  var found = List<Fullest>()
  for position, stretch in stretches {
    if stretch.fullest is some(peak) { found.push(Fullest { route, position, peak }) }
  }

  found
}

// A planner who goes through the day's 24 hours sees each rider at each stop, and only once.
pub proof fn every_load_is_in_one_hour(ride: Ride, position: Int) {
  require ride.tap.position <= position < ride.tap.route.calls().size
  claim any hour in 4..28 {
    every other in 4..28 { has_boarded(ride, position, other) == (other == hour) }
  }
}

// Whoever else is riding, one more tap is one more rider leaving its stop. On no stretch is it two,
// as it would be if its rider were both aboard and maybe aboard.
pub proof fn a_tap_is_one_rider(ride: Ride, others: [Ride], position: Int, selection: Selection) {
  require others.size < Size.max_items() and 0 <= position < ride.tap.route.calls().size - 1
  require selection.hour is none or selection.hour == bus_of(ride.tap).hour_at(position)
  claim if along(ride.tap.route, others, selection) returns without
      and along(ride.tap.route, others + [ride], selection) returns including {
    aboard = including[position].aboard - without[position].aboard
    maybe = including[position].maybe_aboard - without[position].maybe_aboard
    aboard >= 0
      and maybe >= 0
      and aboard + maybe <= 1
      and (position != ride.tap.position or aboard == 1)
  }

  // It's on its own bus, and on no other.
  claim every bus: Bus {
    load_on(bus, ride.tap.position, others + [ride])
      == load_on(bus, ride.tap.position, others) + Int(bus == bus_of(ride.tap))
  }

  // Stating this keeps the search for the proof short.
  prove rides_of(ride.tap.route, others + [ride]) == rides_of(ride.tap.route, others) + [ride]
}

// A planner is never told that a line's fullest bus is emptier than one that ran in the hour.
pub proof fn no_bus_is_fuller(bus: Bus, position: Int, rides: [Ride], selection: Selection) {
  require 0 <= position < bus.route.calls().size - 1
  require selection.hour is none or selection.hour == bus.hour_at(position)
  claim if line_load(bus.route.line, rides, selection) returns load
      and load.fullest() returns named {
    load_on(bus, position, rides) <= (named?.peak.riders else 0)
  }

  on_route = rides_of(bus.route, rides)
  minute = bus.minute_at(position)
  one_bus_leaves_at_a_time(bus, position, rides, selection.hour)
  if line_load(bus.route.line, rides, selection) returns load and load.fullest() returns named {
    stretch = (if bus.route.is_outbound { load.outbound } else { load.inbound })[position]
    prove is_true_to(stretch, position, on_route, selection)
    prove riders_at(minute, position, on_route, selection.hour) <= (stretch.fullest?.riders else 0)
    prove (load.outbound + load.inbound)[
      if bus.route.is_outbound { position } else { load.outbound.size + position }
    ] == stretch
    prove (stretch.fullest?.riders else 0) <= (named?.peak.riders else 0)
  }
}
