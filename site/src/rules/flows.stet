// Where a set of journeys end, and where they change buses.
import ../city/lines { Line }
import ../city/stops { Stop }
import ./day { Ride }
import ./journeys { Journey }

pub data Destination { key stop: Stop, journeys: Int }

pub data Destinations { known: List<Destination>, unknown: Int }

// The busiest comes first, and a stop where no journey ends is left out.
pub fn destinations(journeys: [Journey]) -> Destinations {
  claim result.known.sum(it => it.journeys) + result.unknown == journeys.size
  claim result.unknown == journeys.count(journey => journey.destination() is none)
  claim every it in result.known {
    it.journeys == journeys.count(journey => journey.destination() == it.stop)
  }

  claim every it in result.known { it.journeys > 0 }
  claim every i, it in result.known {
    every j in 0..i { result.known[j].stop != it.stop }
  }

  claim every i in 1..result.known.size { result.known[i - 1].journeys >= result.known[i].journeys }

  var counts = Map<Stop, Int>(), unknown = 0
  for at, journey in journeys {
    invariant counts.values().sum() + unknown == at
    invariant every _, count in counts { count > 0 }
    invariant every stop: Stop {
      (counts.get(stop) else 0) == journeys[..at].count(it => it.destination() == stop)
    }

    if journey.destination() is some(stop) {
      counts.get_or_insert(stop, 0) += 1
    } else {
      unknown += 1
    }
  }

  var known = counts.map((stop, count) => Destination { stop, journeys: count })
  known.sort_by(it => (-it.journeys, Int(it.stop)))
  Destinations { known, unknown }
}

// A change of bus. `stop` is where the second one was boarded.
pub data Change { stop: Stop, from: Line, to: Line }

pub data Transfer { key change: Change, riders: Int }

// How many times this change is made between one of these rides and the next.
spec fn times_made(change: Change, rides: [Ride]) -> Int {
  if rides.size < 2 { return 0 }
  (earlier, later) = (rides[rides.size - 2].tap, rides[rides.size - 1].tap)
  is_made = earlier.route.line == change.from
    and later.route.line == change.to
    and later.stop() == change.stop
  times_made(change, rides[..rides.size - 1]) + Int(is_made)
}

// The busiest comes first.
pub fn transfers(journeys: [Journey]) -> List<Transfer> {
  // Each row counts the times that its change is made.
  claim every it in result {
    it.riders == journeys.sum(journey => times_made(it.change, journey.rides))
  }

  // No change is lost or counted twice, since every ride but a journey's first follows one.
  claim result.sum(it => it.riders) == journeys.sum(journey => journey.rides.size - 1)
  claim every it in result { it.riders > 0 }
  claim every i, it in result {
    every j in 0..i { result[j].change != it.change }
  }

  claim every i in 1..result.size { result[i - 1].riders >= result[i].riders }

  var counts = Map<Change, Int>()
  for at, journey in journeys {
    invariant every _, count in counts { count > 0 }
    invariant counts.values().sum() == journeys[..at].sum(it => it.rides.size - 1)
    invariant every change: Change {
      (counts.get(change) else 0) == journeys[..at].sum(it => times_made(change, it.rides))
    }

    spec before = counts
    for i in 1..journey.rides.size {
      invariant every _, count in counts { count > 0 }
      invariant counts.values().sum() == before.values().sum() + i - 1
      invariant every change: Change {
        (counts.get(change) else 0)
          == (before.get(change) else 0) + times_made(change, journey.rides[..i])
      }

      (earlier, later) = (journey.rides[i - 1].tap, journey.rides[i].tap)
      counts.get_or_insert(
        Change { stop: later.stop(), from: earlier.route.line, to: later.route.line },
        0,
      ) += 1
    }
  }

  counts
    .map((change, riders) => Transfer { change, riders })
    .sorted_by(it => (-it.riders, Int(it.change.stop), Int(it.change.from), Int(it.change.to)))
}
