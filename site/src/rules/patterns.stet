// How far the inferred rides from each stop go, which is the guide to how far the unknown ones do.
import ../city/lines { Route }
import ./buses { Bus, bus_of }
import ./day { Ride }

pub const fewest_rides_in_an_hour = 5

// The inferred rides that board a route at the stop `from`, in one hour or else all day.
spec fn rides_from(route: Route, from: Int, hour: Int?, rides: [Ride]) -> [Ride] {
  rides.filter(
    ride => ride.exit is :inferred(_)
      and ride.tap.route == route
      and ride.tap.position == from
      and (hour is none or hour == bus_of(ride.tap).hour_at(from))
  )
}

// The pattern for the riders with unknown exits who boarded `bus` at the stop `from`.
pub spec fn pattern_rides(bus: Bus, from: Int, rides: [Ride]) -> [Ride] {
  in_hour = rides_from(bus.route, from, bus.hour_at(from), rides)
  if in_hour.size >= 5 { in_hour } else { rides_from(bus.route, from, none, rides) }
}

pub spec fn count_past(position: Int, rides: [Ride]) -> Int {
  rides.count(ride => ride.exit is :inferred(exit) and position < exit)
}

// That share of `riders`, rounded to a whole rider, halves up.
pub spec fn rounded_share(riders: Int, part: Int, whole: Int) -> Int {
  require whole > 0 and riders >= 0 and part >= 0
  claim (2 * result - 1) * whole <= 2 * riders * part < (2 * result + 1) * whole

  (2 * riders * part + whole) / (2 * whole)
}

// Some inferred rides from one stop, and how many of them ride on past each stop of their route.
pub data Pattern { rides: Int, past: List<Int> }

pub spec fn Pattern.is_of(self, route: Route, rides: [Ride]) -> Bool {
  @rides == rides.size > 0
    and @past.size == route.calls().size
    and every position, count in @past { count == count_past(position, rides) }
}

// How many of `riders` likely ride on past the stop at `position`.
pub fn Pattern.riding_past(self, position: Int, riders: Int) -> Int {
  require @rides > 0 and riders >= 0 and @past[position] >= 0
  claim result == rounded_share(riders, @past[position], @rides)

  (2 * riders * @past[position] + @rides) / (2 * @rides)
}

data Origin { route: Route, position: Int, hour: Int? }

pub type Patterns { by_hour: Map<Origin, Pattern>, by_day: Map<Origin, Pattern> }

pub fn Patterns.new(rides: [Ride]) -> Patterns {
  claim result.are_of(rides)

  Patterns { by_hour: by_origin(rides, true), by_day: by_origin(rides, false) }
}

pub spec fn Patterns.are_of(self, rides: [Ride]) -> Bool {
  has_each_origin(@by_hour, rides, true) and has_each_origin(@by_day, rides, false)
}

spec fn has_each_origin(patterns: Map<Origin, Pattern>, rides: [Ride], is_hourly: Bool) -> Bool {
  every origin: Origin {
    if (origin.hour is not none) == is_hourly {
      is_pattern(
        patterns.get(origin),
        origin.route,
        rides_from(origin.route, origin.position, origin.hour, rides),
      )
    }
  }
}

pub spec fn is_pattern(pattern: Pattern?, route: Route, rides: [Ride]) -> Bool {
  if pattern is some(it) { it.is_of(route, rides) } else { rides.is_empty() }
}

fn by_origin(rides: [Ride], is_hourly: Bool) -> Map<Origin, Pattern> {
  claim has_each_origin(result, rides, is_hourly)

  groups = grouped(rides, is_hourly)
  var patterns = Map<Origin, Pattern>()
  for known_origin, group in groups {
    invariant every it: Origin { patterns.has(it) == (groups.has(it) and not _rest.has(it)) }
    invariant every it, pattern in patterns {
      groups.get(it) is some(its_rides) and pattern.is_of(it.route, its_rides)
    }

    origin = known_origin else continue
    patterns[origin] = pattern_of(origin.route, group)
  }

  patterns
}

fn grouped(rides: [Ride], is_hourly: Bool) -> Map<Origin?, List<Ride>> {
  claim every origin: Origin {
    if (origin.hour is not none) == is_hourly {
      wanted = rides_from(origin.route, origin.position, origin.hour, rides)
      if result.get(origin) is some(group) { group == wanted } else { wanted.is_empty() }
    }
  }

  groups = rides.group_by(ride => origin_of(ride, is_hourly))
  prove every origin: Origin {
    if (origin.hour is not none) == is_hourly {
      wanted = rides_from(origin.route, origin.position, origin.hour, rides)
      if groups.get(origin) is some(group) { group == wanted } else { wanted.is_empty() }
    }
  } by {
    spec own = rides.filter(ride => origin_of(ride, is_hourly) == origin)
    prove if (origin.hour is not none) == is_hourly {
      own == rides_from(origin.route, origin.position, origin.hour, rides)
    }
  }

  groups
}

// This is none for a ride whose exit is unknown, since that's in no pattern.
fn origin_of(ride: Ride, is_hourly: Bool) -> Origin? {
  if ride.exit is :unknown(_) { return none }
  (route, position) = (ride.tap.route, ride.tap.position)
  Origin {
    route,
    position,
    hour: if is_hourly { bus_of(ride.tap).hour_at(position) } else { none },
  }
}

fn pattern_of(route: Route, rides: [Ride]) -> Pattern {
  require not rides.is_empty()
  claim result.is_of(route, rides)

  Pattern {
    rides: rides.size,
    past: List.filled_by(
      route.calls().size,
      position => rides.count(ride => ride.exit is :inferred(exit) and position < exit),
    ),
  }
}

// This is none if no ride from that stop was inferred all day.
pub fn Patterns.at(self, bus: Bus, from: Int) -> Pattern? {
  claim every rides: List<Ride> {
    if @are_of(rides) {
      is_pattern(result, bus.route, pattern_rides(bus, from, rides))
    }
  }

  in_hour = Origin { route: bus.route, position: from, hour: bus.hour_at(from) }
  if @by_hour.get(in_hour) is some(it) and it.rides >= fewest_rides_in_an_hour { return it }
  @by_day.get(Origin { ..in_hour, hour: none })
}
