// When the buses are on the road, and where each one is at a moment of the day.
import ../city/stops { Stop }
import ./buses { Bus, bus_of }
import ./day { Ride }
import ./runs { Run }

pub data Hours { first: Int, last: Int }

// Whether these hours take in a ride's tap, and every stop that its rider may be on the bus at.
spec fn Hours.covers(self, ride: Ride) -> Bool {
  @first <= ride.tap.minute / 60 <= @last
    and every position in ride.tap.position..ride.tap.route.calls().size {
      (ride.exit is :inferred(exit) and exit < position)
        or @first <= bus_of(ride.tap).hour_at(position) <= @last
    }
}

// From the first hour to the last in which anybody taps or may be on a bus.
pub fn busy_hours(rides: [Ride]) -> Hours? {
  claim (result is none) == rides.is_empty()
  claim if result is some(hours) {
    every ride in rides { hours.covers(ride) }
  }

  spans = rides.map(hours_of)
  Hours { first: try spans.map(it => it.first).min(), last: try spans.map(it => it.last).max() }
}

fn hours_of(ride: Ride) -> Hours {
  claim result.covers(ride)

  (tap, bus) = (ride.tap, bus_of(ride.tap))
  end = ride.exit_position() else (tap.route.calls().size - 1)
  Hours {
    first: min(tap.hour(), bus.hour_at(tap.position)),
    last: max(tap.hour(), bus.hour_at(end)),
  }
}

// `progress` goes from 0 at the stop `from` to 1 at the stop `to`.
pub data Underway { key bus: Bus, from: Stop, to: Stop, progress: F64, riders: Int }

// This is none before the bus sets out, and once it has reached its last stop. Its riders take in
// any estimates that the run has.
pub fn underway(run: Run, minute: F64) -> Underway? {
  calls = run.bus.route.calls()
  elapsed = minute - F64(run.bus.departure)
  next = try calls.find_where(call => F64(call.minutes) > elapsed)
  if next == 0 { return none }

  (from, to) = (calls[next - 1], calls[next])
  progress = (elapsed - F64(from.minutes)) / F64(to.minutes - from.minutes)
  Underway {
    bus: run.bus,
    from: from.stop,
    to: to.stop,
    progress,
    riders: run.loads[next - 1].likely,
  }
}
