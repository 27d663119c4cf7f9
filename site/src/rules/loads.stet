// How many riders are aboard along each route, and how full the buses get.
import ../city/lines { Line, Route }
import ./day { Ride }
import ./journeys { Journey }
import ./selection { Selection }
import ./taps { Tap, first_hour, last_hour }

pub const seats = 32
pub const comfortable_load = 48

pub type Crowding = seated | standing | packed

pub fn crowding(riders: Int) -> Crowding {
  claim (result == :seated) == (riders <= 32) and (result == :packed) == (riders > 48)

  if riders <= seats { :seated } else if riders <= comfortable_load { :standing } else { :packed }
}

// One run of a route, known by the minute that it sets out.
pub data Bus { route: Route, departure: Int }

// Buses run a little early or late, so a tap belongs to the nearest one in the timetable.
pub fn bus_of(tap: Tap) -> Bus {
  claim result.route == tap.route and result.departure % tap.route.line.headway == 0
  claim 2 * (result.minute_at(tap.position) - tap.minute).abs() <= tap.route.line.headway

  headway = tap.route.line.headway
  Bus { route: tap.route, departure: (tap.arrival_at(0) + headway / 2) / headway * headway }
}

pub fn Bus.minute_at(self, position: Int) -> Int {
  claim result == @departure + @route.calls()[position].minutes

  @departure + @route.minutes_between(0, position)
}

// The bus for a tap at either end of the day can run just outside it, and counts in the nearest
// hour.
pub fn Bus.hour_at(self, position: Int) -> Int {
  spec minute = @minute_at(position)
  claim 4 <= result <= 27
  claim (result == 4 or result * 60 <= minute) and (result == 27 or minute < result * 60 + 60)
  claim @leaves_in(result, position)

  (@minute_at(position) / 60).clamp(first_hour, last_hour)
}

// The same rule for claims, where it can't overflow.
pub spec fn Bus.leaves_in(self, hour: Int, position: Int) -> Bool {
  minute = @departure + @route.calls()[position].minutes
  4 <= hour <= 27 and (hour == 4 or hour * 60 <= minute) and (hour == 27 or minute < hour * 60 + 60)
}

// Whether a ride is known to go on from the stop at `position` to the next. Whoever taps rides at
// least one stop, even if their exit is unknown.
pub fn is_aboard(ride: Ride, position: Int) -> Bool {
  ride.tap.position <= position < (ride.exit_position() else (ride.tap.position + 1))
}

pub data Peak { riders: Int, minute: Int }

// The riders between one stop of a route and the next.
pub data Stretch {
  aboard: Int,
  from_selected_stop: Int,  // These are among `aboard`.
  maybe_aboard: Int,        // These boarded at an earlier stop, and their exit is unknown.
  fullest: Peak?,

  // Only a likely load has these. They're among `aboard` and `from_selected_stop`.
  estimated: Int = 0,
  estimated_from_selected_stop: Int = 0,
}

// Whether a ride has begun by the stop at `position`, on a bus that leaves there during `hour`.
spec fn has_boarded(ride: Ride, position: Int, hour: Int?) -> Bool {
  ride.tap.position <= position and (hour is none or hour == bus_of(ride.tap).hour_at(position))
}

// A planner who goes through the day's 24 hours sees each rider at each stop, and only once.
pub proof fn every_load_is_in_one_hour(ride: Ride, position: Int) {
  require ride.tap.position <= position < ride.tap.route.calls().size
  claim any hour in 4..28 {
    every other in 4..28 { has_boarded(ride, position, other) == (other == hour) }
  }
}

// Whether it's also known to go on from that stop, by its tap there or by its exit further on.
pub spec fn rides_on(ride: Ride, position: Int, hour: Int?) -> Bool {
  has_boarded(ride, position, hour)
    and (ride.tap.position == position or (ride.exit is :inferred(exit) and position < exit))
}

// Whether it began at an earlier stop, and nobody knows where it ends.
pub spec fn may_ride_on(ride: Ride, position: Int, hour: Int?) -> Bool {
  has_boarded(ride, position, hour) and ride.tap.position < position and ride.exit is :unknown(_)
}

// The known riders on the one bus that leaves the stop at `position` at `minute`.
spec fn riders_at(minute: Int, position: Int, rides: [Ride], hour: Int?) -> Int {
  rides.count(
    ride => rides_on(ride, position, hour) and bus_of(ride.tap).minute_at(position) == minute
  )
}

// Whether a stretch has the right figures for `rides`, which are all of its route's.
spec fn is_true_to(stretch: Stretch, position: Int, rides: [Ride], selection: Selection) -> Bool {
  hour = selection.hour
  has_right_peak = match stretch.fullest {
    none => stretch.aboard == 0
    some(peak) => peak.riders > 0
      and peak.riders == riders_at(peak.minute, position, rides, hour)
      and every minute: Int { riders_at(minute, position, rides, hour) <= peak.riders }
  }

  has_right_peak
    and stretch.aboard == rides.count(ride => rides_on(ride, position, hour))
    and stretch.from_selected_stop
      == rides.count(ride => rides_on(ride, position, hour) and selection.stop == ride.tap.stop())
    and stretch.maybe_aboard == rides.count(ride => may_ride_on(ride, position, hour))
    and stretch.estimated == 0
    and stretch.estimated_from_selected_stop == 0
}

spec fn rides_of(route: Route, rides: [Ride]) -> [Ride] {
  rides.filter(ride => ride.tap.route == route)
}

spec fn is_load_of(
  stretches: [Stretch],
  route: Route,
  rides: [Ride],
  selection: Selection,
) -> Bool {
  stretches.size == route.calls().size - 1 and every position, stretch in stretches {
    is_true_to(stretch, position, rides_of(route, rides), selection)
  }
}

// A route's stretches, in order. An hour picks the buses that leave each stop during it, whenever
// their riders tapped, since a bus is no emptier for having filled up before the hour struck.
pub fn along(route: Route, rides: [Ride], selection: Selection) -> List<Stretch> {
  claim is_load_of(result, route, rides, selection)

  on_route = rides.filter(ride => ride.tap.route == route)
  List.filled_by(route.calls().size - 1, position => stretch_at(position, on_route, selection))
}

// Whoever else is riding, one more tap is one more rider leaving its stop. On no stretch is it two,
// as it would be if its rider were both aboard and maybe aboard.
pub proof fn a_tap_is_one_rider(ride: Ride, others: [Ride], position: Int, selection: Selection) {
  require others.size < Size.max_items() and 0 <= position < ride.tap.route.calls().size - 1
  require selection.hour is none or selection.hour == bus_of(ride.tap).hour_at(position)
  claim if along(ride.tap.route, others, selection) returns without
      and along(ride.tap.route, others + [ride], selection) returns including {
    aboard = including[position].aboard - without[position].aboard
    maybe = including[position].maybe_aboard - without[position].maybe_aboard
    aboard >= 0
      and maybe >= 0
      and aboard + maybe <= 1
      and (position != ride.tap.position or aboard == 1)
  }

  // It's on its own bus, and on no other.
  claim every bus: Bus {
    load_on(bus, ride.tap.position, others + [ride])
      == load_on(bus, ride.tap.position, others) + Int(bus == bus_of(ride.tap))
  }
}

fn stretch_at(position: Int, rides: [Ride], selection: Selection) -> Stretch {
  claim is_true_to(result, position, rides, selection)

  var stretch = Stretch { aboard: 0, from_selected_stop: 0, maybe_aboard: 0, fullest: none }
  var by_minute = Map<Int, Int>()
  for at, ride in rides {
    invariant stretch.aboard == rides[..at].count(it => rides_on(it, position, selection.hour))
    invariant stretch.from_selected_stop == rides[..at].count(
      it => rides_on(it, position, selection.hour) and selection.stop == it.tap.stop()
    )
    invariant stretch.maybe_aboard
      == rides[..at].count(it => may_ride_on(it, position, selection.hour))
    invariant (stretch.aboard == 0) == by_minute.is_empty()
    invariant every _, riders in by_minute { riders > 0 }
    invariant every minute: Int {
      (by_minute.get(minute) else 0) == riders_at(minute, position, rides[..at], selection.hour)
    }

    if ride.tap.position > position { continue }
    bus = bus_of(ride.tap)
    if selection.hour is some(hour) and bus.hour_at(position) != hour { continue }
    if not is_aboard(ride, position) {
      if ride.exit is :unknown(_) { stretch.maybe_aboard += 1 }
      continue
    }

    stretch.aboard += 1
    if selection.stop == ride.tap.stop() { stretch.from_selected_stop += 1 }
    by_minute.get_or_insert(bus.minute_at(position), 0) += 1
  }

  peaks = by_minute.map((minute, riders) => Peak { riders, minute })
  stretch.fullest = peaks.max_by(peak => (peak.riders, -peak.minute))
  stretch
}

// Both directions of a line. Each has its stretches in its own order of travel.
pub data LineLoad { line: Line, outbound: List<Stretch>, inbound: List<Stretch> }

pub fn line_load(line: Line, rides: [Ride], selection: Selection) -> LineLoad {
  claim result.line == line
  claim is_load_of(result.outbound, Route { line, is_outbound: true }, rides, selection)
  claim is_load_of(result.inbound, Route { line, is_outbound: false }, rides, selection)

  LineLoad {
    line,
    outbound: along(line.outbound(), rides, selection),
    inbound: along(line.inbound(), rides, selection),
  }
}

// The riders aboard, summed over the line's stops both ways.
pub fn LineLoad.riders(self) -> Int {
  @outbound.sum(stretch => stretch.aboard) + @inbound.sum(stretch => stretch.aboard)
}

// The fullest that any of a line's buses gets, and the stop that it's leaving.
pub data Fullest { route: Route, position: Int, peak: Peak }

pub fn LineLoad.fullest(self) -> Fullest? {
  // It's the peak of the stretch that it names, and no stretch has a higher one in either
  // direction.
  claim if result is some(it) {
    it.route.line == @line
      and (if it.route.is_outbound { @outbound } else { @inbound }).get(it.position)?.fullest
        == it.peak
  }

  claim every stretch in @outbound + @inbound {
    if stretch.fullest is some(peak) { result is some(it) and it.peak.riders >= peak.riders }
  }

  found = peaks_along(@line.outbound(), @outbound) + peaks_along(@line.inbound(), @inbound)
  found.max_by(it => it.peak.riders)
}

fn peaks_along(route: Route, stretches: [Stretch]) -> List<Fullest> {
  claim every it in result {
    it.route == route and stretches.get(it.position)?.fullest == it.peak
  }

  claim every stretch in stretches {
    stretch.fullest is none or any it in result { stretch.fullest == it.peak }
  }

  var found = List<Fullest>()
  for position, stretch in stretches {
    if stretch.fullest is some(peak) { found.push(Fullest { route, position, peak }) }
  }

  found
}

// The known riders on one bus as it leaves the stop at `position`.
pub spec fn load_on(bus: Bus, position: Int, rides: [Ride]) -> Int {
  rides.count(
    ride => bus_of(ride.tap) == bus
      and (ride.tap.position == position
        or (ride.exit is :inferred(exit) and ride.tap.position < position < exit))
  )
}

// A planner is never told that a line's fullest bus is emptier than one that ran in the hour.
pub proof fn no_bus_is_fuller(bus: Bus, position: Int, rides: [Ride], selection: Selection) {
  require 0 <= position < bus.route.calls().size - 1
  require selection.hour is none or selection.hour == bus.hour_at(position)
  claim if line_load(bus.route.line, rides, selection) returns load
      and load.fullest() returns named {
    load_on(bus, position, rides) <= (named?.peak.riders else 0)
  }

  on_route = rides_of(bus.route, rides)
  minute = bus.minute_at(position)
  one_bus_leaves_at_a_time(bus, position, rides, selection.hour)
  if line_load(bus.route.line, rides, selection) returns load and load.fullest() returns named {
    stretch = (if bus.route.is_outbound { load.outbound } else { load.inbound })[position]
    prove is_true_to(stretch, position, on_route, selection)
    prove riders_at(minute, position, on_route, selection.hour) <= (stretch.fullest?.riders else 0)
    prove (load.outbound + load.inbound)[
      if bus.route.is_outbound { position } else { load.outbound.size + position }
    ] == stretch
    prove (stretch.fullest?.riders else 0) <= (named?.peak.riders else 0)
  }
}

// A stretch tells its buses apart by the minute that they leave it.
proof fn one_bus_leaves_at_a_time(bus: Bus, position: Int, rides: [Ride], hour: Int?) {
  require 0 <= position < bus.route.calls().size - 1
  require hour is none or hour == bus.hour_at(position)
  claim load_on(bus, position, rides)
    == riders_at(bus.minute_at(position), position, rides_of(bus.route, rides), hour)

  if rides.size > 0 {
    one_bus_leaves_at_a_time(bus, position, rides[..rides.size - 1], hour)
    ride = rides[rides.size - 1]
    prove rides == rides[..rides.size - 1] + [ride]
    prove (bus_of(ride.tap) == bus)
      == (ride.tap.route == bus.route
        and bus_of(ride.tap).minute_at(position) == bus.minute_at(position))
  }
}

// Whether a ride is known to cover the stretch that starts at `stretch` on the line's outbound
// route.
spec fn covers(ride: Ride, line: Line, stretch: Int) -> Bool {
  :inferred(exit) = ride.exit else return false
  last = line.outbound().calls().size - 1
  ride.tap.route.line == line
    and if ride.tap.route.is_outbound {
      ride.tap.position <= stretch < exit
    } else {
      last - exit <= stretch < last - ride.tap.position
    }
}

// For each stretch of a line, counted outbound, the riders that these journeys put on it either
// way.
pub fn traffic(line: Line, journeys: [Journey]) -> List<Int> {
  claim result.size == line.outbound().calls().size - 1
  claim every stretch, count in result {
    count == journeys.sum(journey => journey.rides.count(ride => covers(ride, line, stretch)))
  }

  var riders = List.filled(line.outbound().calls().size - 1, 0)
  for at, journey in journeys {
    invariant every stretch, count in riders {
      count == journeys[..at].sum(it => it.rides.count(ride => covers(ride, line, stretch)))
    }

    spec before_journey = riders
    for leg, ride in journey.rides {
      invariant every stretch, count in riders {
        count
          == before_journey[stretch] + journey.rides[..leg].count(it => covers(it, line, stretch))
      }

      if ride.tap.route.line != line { continue }
      exit = ride.exit_position() else continue
      spec before_ride = riders
      for position in ride.tap.position..exit {
        invariant every stretch, count in riders {
          count
            == before_ride[stretch] + Int(
              ride.tap.position
                <= (if ride.tap.route.is_outbound { stretch } else { riders.size - 1 - stretch })
                < position
            )
        }

        riders[if ride.tap.route.is_outbound { position } else { riders.size - 1 - position }] += 1
      }
    }
  }

  riders
}
