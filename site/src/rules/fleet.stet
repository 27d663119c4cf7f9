// Where each bus is at a moment of the day, and how many riders it has.
import ../city/stops { Stop }
import ./buses { Bus, bus_of, is_aboard, load_on }
import ./day { Ride }

// A bus that somebody boarded, with its riders on each stretch of its route.
pub data Run { bus: Bus, aboard: List<Int> }

pub fn runs(rides: [Ride]) -> List<Run> {
  // Each bus that was boarded has one run, which carries its own riders and nobody else.
  claim every ride in rides {
    any run in result { run.bus == bus_of(ride.tap) }
  }

  claim every i, run in result {
    every j in 0..i { result[j].bus != run.bus }
  }

  claim every run in result {
    run.aboard.size == run.bus.route.calls().size - 1
      and every position, riders in run.aboard { riders == load_on(run.bus, position, rides) }
  }

  groups = rides.group_by(ride => bus_of(ride.tap))

  // Stating this keeps the search for the proof short.
  prove every bus, boarded in groups {
    every position in 0..bus.route.calls().size - 1 {
      boarded.count(ride => is_aboard(ride, position)) == load_on(bus, position, rides)
    }
  }

  groups.map((bus, boarded) => Run {
    bus,
    aboard: List.filled_by(
      bus.route.calls().size - 1,
      position => boarded.count(ride => is_aboard(ride, position)),
    ),
  })
}

pub data Hours { first: Int, last: Int }

// Whether these hours take in a ride's tap, and every stop that its rider may be on the bus at.
spec fn Hours.covers(self, ride: Ride) -> Bool {
  @first <= ride.tap.minute / 60 <= @last
    and every position in ride.tap.position..ride.tap.route.calls().size {
      (ride.exit is :inferred(exit) and exit < position)
        or @first <= bus_of(ride.tap).hour_at(position) <= @last
    }
}

// From the first hour to the last in which anybody taps or may be on a bus.
pub fn busy_hours(rides: [Ride]) -> Hours? {
  claim (result is none) == rides.is_empty()
  claim if result is some(hours) {
    every ride in rides { hours.covers(ride) }
  }

  spans = rides.map(hours_of)
  Hours { first: try spans.map(it => it.first).min(), last: try spans.map(it => it.last).max() }
}

fn hours_of(ride: Ride) -> Hours {
  claim result.covers(ride)

  (tap, bus) = (ride.tap, bus_of(ride.tap))
  end = ride.exit_position() else (tap.route.calls().size - 1)
  Hours {
    first: min(tap.hour(), bus.hour_at(tap.position)),
    last: max(tap.hour(), bus.hour_at(end)),
  }
}

// `progress` goes from 0 at the stop `from` to 1 at the stop `to`.
pub data Underway { key bus: Bus, from: Stop, to: Stop, progress: F64, riders: Int }

// This is none before the bus sets out, and once it has reached its last stop.
pub fn Run.at(self, minute: F64) -> Underway? {
  calls = @bus.route.calls()
  elapsed = minute - F64(@bus.departure)
  next = try calls.find_where(call => F64(call.minutes) > elapsed)
  if next == 0 { return none }

  (from, to) = (calls[next - 1], calls[next])
  progress = (elapsed - F64(from.minutes)) / F64(to.minutes - from.minutes)
  Underway { bus: @bus, from: from.stop, to: to.stop, progress, riders: @aboard[next - 1] }
}
