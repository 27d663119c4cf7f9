// How many riders some journeys put on each stretch of a line, which is its width on the map.
import ../city/lines { Line }
import ./day { Ride }
import ./journeys { Journey }

// Whether a ride is known to cover the stretch that starts at `stretch` on the line's outbound
// route.
spec fn covers(ride: Ride, line: Line, stretch: Int) -> Bool {
  :inferred(exit) = ride.exit else return false
  last = line.outbound().calls().size - 1
  ride.tap.route.line == line
    and if ride.tap.route.is_outbound {
      ride.tap.position <= stretch < exit
    } else {
      last - exit <= stretch < last - ride.tap.position
    }
}

// For each stretch of a line, counted outbound, the riders that these journeys put on it either
// way.
pub fn riders_along(line: Line, journeys: [Journey]) -> List<Int> {
  claim result.size == line.outbound().calls().size - 1
  claim every stretch, count in result {
    count == journeys.sum(journey => journey.rides.count(ride => covers(ride, line, stretch)))
  }

  var riders = List.filled(line.outbound().calls().size - 1, 0)
  for at, journey in journeys {
    invariant every stretch, count in riders {
      count == journeys[..at].sum(it => it.rides.count(ride => covers(ride, line, stretch)))
    }

    spec before_journey = riders
    for leg, ride in journey.rides {
      invariant every stretch, count in riders {
        count
          == before_journey[stretch] + journey.rides[..leg].count(it => covers(it, line, stretch))
      }

      if ride.tap.route.line != line { continue }
      exit = ride.exit_position() else continue
      spec before_ride = riders
      for position in ride.tap.position..exit {
        invariant every stretch, count in riders {
          count
            == before_ride[stretch] + Int(
              ride.tap.position
                <= (if ride.tap.route.is_outbound { stretch } else { riders.size - 1 - stretch })
                < position
            )
        }

        riders[if ride.tap.route.is_outbound { position } else { riders.size - 1 - position }] += 1
      }
    }
  }

  riders
}
