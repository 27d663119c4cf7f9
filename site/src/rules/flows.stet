// Where a set of journeys end, and where they change buses.
import ../city/lines { Line }
import ../city/stops { Stop }
import ./journeys { Journey }

pub data Destination { key stop: Stop, journeys: Int }

pub data Destinations { known: List<Destination>, unknown: Int }

// The busiest comes first, and a stop where no journey ends is left out.
pub fn destinations(journeys: [Journey]) -> Destinations {
  claim result.known.sum(it => it.journeys) + result.unknown == journeys.size
  claim result.unknown == journeys.count(journey => journey.destination() is none)
  claim every it in result.known {
    it.journeys == journeys.count(journey => journey.destination() == it.stop)
  }

  var counts = Map<Stop, Int>(), unknown = 0
  for at, journey in journeys {
    invariant counts.values().sum() + unknown == at
    invariant every stop: Stop {
      (counts.get(stop) else 0) == journeys[..at].count(it => it.destination() == stop)
    }

    if journey.destination() is some(stop) {
      counts.get_or_insert(stop, 0) += 1
    } else {
      unknown += 1
    }
  }

  var known = counts.map((stop, count) => Destination { stop, journeys: count })
  known.sort_by(it => (-it.journeys, Int(it.stop)))
  Destinations { known, unknown }
}

// A change of bus. `stop` is where the second one was boarded.
pub data Change { stop: Stop, from: Line, to: Line }

pub data Transfer { key change: Change, riders: Int }

// The busiest comes first.
pub fn transfers(journeys: [Journey]) -> List<Transfer> {
  var counts = Map<Change, Int>()
  for journey in journeys {
    for i in 1..journey.rides.size {
      (earlier, later) = (journey.rides[i - 1].tap, journey.rides[i].tap)
      counts.get_or_insert(
        Change { stop: later.stop(), from: earlier.route.line, to: later.route.line },
        0,
      ) += 1
    }
  }

  counts
    .map((change, riders) => Transfer { change, riders })
    .sorted_by(it => (-it.riders, Int(it.change.stop), Int(it.change.from), Int(it.change.to)))
}
