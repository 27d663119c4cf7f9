// Joins rides into whole journeys, across the changes of bus between them.
import ../city/stops { Stop, are_within }
import ./day { Day, Ride, is_nothing_between }
import ./selection { Selection }
import ./taps { AnyTap }

part proofs/journeys

// Someone who takes longer than this to board again had something to do there.
pub const max_transfer_minutes = 30

// Two stops this close count as the same place, whatever walk the exits were inferred with.
pub const neighborhood_meters = 400

pub data Journey { rides: List<Ride> } where rides.size > 0

pub fn Journey.origin(self) -> Stop {
  claim result == @rides[0].tap.route.calls()[@rides[0].tap.position].stop

  @rides[0].tap.stop()
}

pub fn Journey.last_ride(self) -> read Ride { @rides[@rides.size - 1] }

// This is none if the last ride's exit is unknown.
pub fn Journey.destination(self) -> Stop? {
  spec last = @rides[@rides.size - 1]
  claim match last.exit {
    :inferred(exit) => result == last.tap.route.calls()[exit].stop
    :unknown(_) => result is none
  }

  @last_ride().exit_stop()
}

// The minutes from the first tap to the last exit.
pub fn Journey.minutes(self) -> Int? {
  spec last = @rides[@rides.size - 1]
  claim match last.exit {
    :inferred(exit) => result == last.tap.arrival_at(exit) - @rides[0].tap.minute
    :unknown(_) => result is none
  }

  (try @last_ride().arrival()) - @rides[0].tap.minute
}

// Boarding the same line again is a stopover or the way back, and not a change of bus.
fn is_transfer(earlier: Ride, later: Ride) -> Bool {
  arrival = earlier.arrival() else return false
  earlier.tap.card == later.tap.card
    and (later.rider, later.boarding) == (earlier.rider, earlier.boarding + 1)
    and earlier.tap.route.line != later.tap.route.line
    and 0 <= later.tap.minute - arrival <= max_transfer_minutes
}

// A quick errand, out on one line and home on another, is two journeys.
fn Journey.goes_on_with(self, ride: Ride) -> Bool {
  if not is_transfer(@last_ride(), ride) { return false }
  exit = ride.exit_stop() else return true
  not are_within(neighborhood_meters, @origin(), exit)
}

// Whether `next` carries on the journey that `first` began and `last` has continued so far. The
// limits are README.md's, written out so that a slip in a constant can't change this rule too.
spec fn carries_on(first: Ride, last: Ride, next: Ride) -> Bool {
  :inferred(exit) = last.exit else return false
  arrival = last.tap.arrival_at(exit)
  is_way_home =
    next.exit is :inferred(end) and are_within(400, first.tap.stop(), next.tap.route.stop_at(end))

  next.tap.card == last.tap.card
    and next.rider == last.rider
    and next.boarding == last.boarding + 1
    and next.tap.route.line != last.tap.route.line
    and arrival <= next.tap.minute <= arrival + 30
    and not is_way_home
}

// A boarding's first rider goes on as the next boarding's first, the second as the second, and so
// on. So in this order, the only ride that can carry a journey on is the one right after it.
fn rider_order(ride: Ride) -> (Int, Int) { (ride.rider, ride.boarding) }

// `rides` are a Day's.
pub fn link(rides: [Ride]) -> List<Journey> {
  proved require rides.all_distinct(ride => rider_order(ride))

  // Every ride is in exactly one journey.
  claim is_permutation(result.flat_map(journey => journey.rides), rides)

  // Two rides in a row are joined if the second carries the journey on, and only then. So a journey
  // is never two people's, and never goes on past an exit that's unknown.
  claim every journey in result {
    every i in 1..journey.rides.size {
      carries_on(journey.rides[0], journey.rides[i - 1], journey.rides[i])
    }
  }

  claim every journey in result {
    every other in result {
      not carries_on(journey.rides[0], journey.last_ride(), other.rides[0])
    }
  }

  ordered = rides.sorted_by(ride => rider_order(ride))
  prove every i in 1..ordered.size { rider_order(ordered[i - 1]) < rider_order(ordered[i]) }
  var journeys = List<Journey>()
  for at, ride in ordered {
    invariant journeys.flat_map(journey => journey.rides) == ordered[..at]
    invariant every journey in journeys {
      rider_order(journey.rides[0]) <= rider_order(journey.last_ride())
        and rider_order(journey.last_ride()) <= rider_order(ordered[at - 1])
    }

    invariant every i in 0..journeys.size - 1 {
      rider_order(journeys[i].last_ride()) < rider_order(ordered[at - 1])
    }

    spec before = journeys
    if edit journeys.last() is some(journey) and journey.goes_on_with(ride) {
      journey.rides.push(ride)
    } else {
      journeys.push(Journey { rides: [ride] })
    }

    prove journeys.flat_map(journey => journey.rides)
        == before.flat_map(journey => journey.rides) + [ride] by {
      if journeys.size == before.size { longer_last_journey(before, journeys, ride) }
    }
  }

  journeys
}

// A card that boards something else between two rides, on any line, didn't just change buses.
pub proof fn no_transfer_spans_a_boarding(taps: [AnyTap], walk: Int) {
  claim if Day(taps, walk) returns day and link(day.rides) returns journeys {
    every journey in journeys {
      every i in 1..journey.rides.size {
        is_nothing_between(taps, journey.rides[i - 1], journey.rides[i])
      }
    }
  }

  day = Day(taps, walk)
  journeys = link(day.rides)
  prove every journey in journeys {
    every ride in journey.rides { day.rides.has(ride) }
  }
}

// A journey is selected, from end to end, if any of its taps is.
pub fn selected(journeys: [Journey], selection: Selection) -> List<Journey> {
  claim result
    == journeys.filter(journey => any ride in journey.rides { selection.picks(ride.tap) })

  journeys.filter(journey => journey.rides.any(ride => selection.includes(ride.tap)))
}
