// Which bus a tap belongs to, and how far its rider is known to be aboard.
import ../city/lines { Route }
import ./day { Ride }
import ./taps { Tap, first_hour, last_hour }

// One run of a route, known by the minute that it sets out.
pub data Bus { route: Route, departure: Int }

// Buses run a little early or late, so a tap belongs to the nearest one in the timetable.
pub fn bus_of(tap: Tap) -> Bus {
  claim result.route == tap.route and result.departure % tap.route.line.headway == 0
  claim 2 * (result.minute_at(tap.position) - tap.minute).abs() <= tap.route.line.headway

  headway = tap.route.line.headway
  Bus { route: tap.route, departure: (tap.arrival_at(0) + headway / 2) / headway * headway }
}

pub fn Bus.minute_at(self, position: Int) -> Int {
  claim result == @departure + @route.calls()[position].minutes

  @departure + @route.minutes_between(0, position)
}

// The bus for a tap at either end of the day can run just outside it, and counts in the nearest
// hour.
pub fn Bus.hour_at(self, position: Int) -> Int {
  spec minute = @minute_at(position)
  claim 4 <= result <= 27
  claim (result == 4 or result * 60 <= minute) and (result == 27 or minute < result * 60 + 60)
  claim @leaves_in(result, position)

  (@minute_at(position) / 60).clamp(first_hour, last_hour)
}

// The same rule for claims, where it can't overflow.
pub spec fn Bus.leaves_in(self, hour: Int, position: Int) -> Bool {
  minute = @departure + @route.calls()[position].minutes
  4 <= hour <= 27 and (hour == 4 or hour * 60 <= minute) and (hour == 27 or minute < hour * 60 + 60)
}

// Whether a ride is known to go on from the stop at `position` to the next. Whoever taps rides at
// least one stop, even if their exit is unknown.
pub fn is_aboard(ride: Ride, position: Int) -> Bool {
  ride.tap.position <= position < (ride.exit_position() else (ride.tap.position + 1))
}

// The known riders on one bus as it leaves the stop at `position`.
pub spec fn load_on(bus: Bus, position: Int, rides: [Ride]) -> Int {
  rides.count(
    ride => bus_of(ride.tap) == bus
      and (ride.tap.position == position
        or (ride.exit is :inferred(exit) and ride.tap.position < position < exit))
  )
}
