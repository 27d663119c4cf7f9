// Each bus's run, which is its riders stop by stop. likely.stet adds the estimates to it.
import ../city/stops { Stop }
import ./buses { Bus, bus_of, is_aboard, load_on }
import ./day { Ride }

// A bus that somebody boarded, with its load on leaving each stop but the last.
pub data Run { bus: Bus, loads: List<BusLoad> } where loads.size == bus.route.calls().size - 1

// The riders on one bus as it leaves a stop.
pub data BusLoad {
  on: Int,       // These tapped at this stop.
  unknown: Int,  // These are among `on`, and have no exit.
  at_least: Int,
  likely: Int,  // This is `at_least`, plus any who are estimated.

  // Only a run with estimates has these.
  without_pattern: Int = 0,   // These are among `unknown`, and have no pattern either.
  estimated: List<Int> = [],  // These come from each earlier stop in turn.
}

pub spec fn taps_at(bus: Bus, position: Int, rides: [Ride]) -> Int {
  rides.count(ride => bus_of(ride.tap) == bus and ride.tap.position == position)
}

pub spec fn unknown_at(bus: Bus, position: Int, rides: [Ride]) -> Int {
  rides.count(
    ride => bus_of(ride.tap) == bus and ride.tap.position == position and ride.exit is :unknown(_)
  )
}

pub spec fn BusLoad.has_counts_of(self, bus: Bus, position: Int, rides: [Ride]) -> Bool {
  @on == taps_at(bus, position, rides)
    and @unknown == unknown_at(bus, position, rides)
    and @at_least == load_on(bus, position, rides)
}

// The run carries its bus's own riders, and nobody else.
pub spec fn Run.has_counts_of(self, rides: [Ride]) -> Bool {
  every position, load in @loads { load.has_counts_of(@bus, position, rides) }
}

pub spec fn has_each_bus_once(runs: [Run], rides: [Ride]) -> Bool {
  runs.all_distinct(run => run.bus) and every ride in rides {
    any run in runs { run.bus == bus_of(ride.tap) }
  }
}

// The runs with no estimates, so with only the riders who are sure to be aboard.
pub fn sure_runs(rides: [Ride]) -> List<Run> {
  claim has_each_bus_once(result, rides)
  claim every run in result { run.has_counts_of(rides) }
  claim every run in result {
    every load in run.loads { load.likely == load.at_least }
  }

  by_bus(rides).map((bus, boarded) => Run {
    bus,
    loads: List.filled_by(bus.route.calls().size - 1, position => sure_load(position, boarded)),
  })
}

fn by_bus(rides: [Ride]) -> Map<Bus, List<Ride>> {
  claim every ride in rides { result.has(bus_of(ride.tap)) }
  claim every bus, boarded in result { are_rides_of(bus, boarded, rides) }

  groups = rides.group_by(ride => bus_of(ride.tap))

  // Stating this keeps the search for the proof short.
  prove every bus, boarded in groups {
    every position in 0..bus.route.calls().size - 1 {
      boarded.count(ride => is_aboard(ride, position)) == load_on(bus, position, rides)
    }
  }

  groups
}

spec fn are_rides_of(bus: Bus, boarded: [Ride], rides: [Ride]) -> Bool {
  every position in 0..bus.route.calls().size - 1 {
    boarded.count(ride => ride.tap.position == position) == taps_at(bus, position, rides)
      and boarded.count(ride => ride.tap.position == position and ride.exit is :unknown(_))
        == unknown_at(bus, position, rides)
      and boarded.count(ride => is_aboard(ride, position)) == load_on(bus, position, rides)
  }
}

fn sure_load(position: Int, boarded: [Ride]) -> BusLoad {
  claim result.on == boarded.count(ride => ride.tap.position == position)
  claim result.unknown
    == boarded.count(ride => ride.tap.position == position and ride.exit is :unknown(_))
  claim result.likely == result.at_least == boarded.count(ride => is_aboard(ride, position))

  var on = 0, unknown = 0, at_least = 0
  for ride in boarded {
    if not is_aboard(ride, position) { continue }
    at_least += 1
    if ride.tap.position != position { continue }
    on += 1
    if ride.exit is :unknown(_) { unknown += 1 }
  }

  BusLoad { on, unknown, at_least, likely: at_least }
}

// What happens at one stop of a run. Both loads are those on leaving it.
pub data Visit { stop: Stop, minute: Int, on: Int, likely_off: Int, at_least: Int, likely: Int }

pub fn Run.visits(self) -> List<Visit> {
  // It has every stop at its time, with the run's own loads, and the bus ends empty.
  claim result.size == @bus.route.calls().size and every position, it in result {
    it.stop == @bus.route.stop_at(position)
      and it.minute == @bus.minute_at(position)
      and if @loads.get(position) is some(load) {
        it.on == load.on and it.at_least == load.at_least and it.likely == load.likely
      } else {
        it.on == 0 and it.at_least == 0 and it.likely == 0
      }
  }

  // Its load changes only by those who get on and off.
  claim every position, it in result {
    it.likely
      == (if position == 0 { 0 } else { result[position - 1].likely }) + it.on - it.likely_off
  }

  List.filled_by(@bus.route.calls().size, position => {
    // No load leaves the last stop, even if somebody taps there.
    (on, at_least, likely) = if @loads.get(position) is some(it) {
      (it.on, it.at_least, it.likely)
    } else {
      (0, 0, 0)
    }

    arriving = if position == 0 { 0 } else { @loads[position - 1].likely }
    Visit {
      stop: @bus.route.stop_at(position),
      minute: @bus.minute_at(position),
      on,
      likely_off: arriving + on - likely,
      at_least,
      likely,
    }
  })
}
