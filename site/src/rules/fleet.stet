// Where each bus is at a moment of the day, and how many inferred riders it has.
import ../city/stops { Stop }
import ./day { Ride }
import ./loads { Bus, bus_of, is_aboard }

// A bus that somebody boarded, with its riders on each stretch of its route.
pub data Run { bus: Bus, aboard: List<Int> }

pub fn runs(rides: [Ride]) -> List<Run> {
  rides.group_by(ride => bus_of(ride.tap)).map((bus, boarded) => Run {
    bus,
    aboard: List.filled_by(
      bus.route.calls().size - 1,
      position => boarded.count(ride => is_aboard(ride, position)),
    ),
  })
}

// `progress` goes from 0 at the stop `from` to 1 at the stop `to`.
pub data Underway { key bus: Bus, from: Stop, to: Stop, progress: F64, riders: Int }

// This is none before the bus sets out, and once it has reached its last stop.
pub fn Run.at(self, minute: F64) -> Underway? {
  calls = @bus.route.calls()
  elapsed = minute - F64(@bus.departure)
  next = try calls.find_where(call => F64(call.minutes) > elapsed)
  if next == 0 { return none }

  (from, to) = (calls[next - 1], calls[next])
  progress = (elapsed - F64(from.minutes)) / F64(to.minutes - from.minutes)
  Underway { bus: @bus, from: from.stop, to: to.stop, progress, riders: @aboard[next - 1] }
}
