// A day of taps, each with its inferred exit or the reason that it has none.
import ../city/stops { Stop, are_within, squared_meters }
import ./exits { Clue, Exit, guess_exit, is_believable }
import ./taps { Tap }

pub type Ride { pub readonly tap: Tap, pub readonly clue: Clue, pub readonly exit: Exit }
  claim if @exit is :inferred(position) { @tap.position < position < @tap.route.calls().size }

pub fn Ride.exit_position(self) -> Int? {
  if @exit is :inferred(position) { position } else { none }
}

pub fn Ride.exit_stop(self) -> Stop? { @tap.route.stop_at(try @exit_position()) }

pub fn Ride.arrival(self) -> Int? { @tap.arrival_at(try @exit_position()) }

// Only `Day.new` can make one of these, so every ride that the page shows keeps these rules.
pub type Day { pub readonly walk: Int, pub readonly rides: List<Ride> }
  // Each card's rides are together, in order of time.
  claim every i in 1..@rides.size { order_of(@rides[i - 1].tap) <= order_of(@rides[i].tap) }
  // A ride's clue is its card's next boarding, or else the card's first stop.
  claim every i, ride in @rides { is_clue_for(@rides.map(it => it.tap), i, ride.clue) }
  // Riders who board together on one card have the same exit.
  claim every ride in @rides {
    every other in @rides { other.tap != ride.tap or other.exit == ride.exit }
  }
  // An inferred exit is later on the same route, and within walking distance of that clue.
  claim every ride in @rides {
    if ride.exit is :inferred(exit) {
      ride.tap.position < exit < ride.tap.route.calls().size
        and ride.clue.stop() is some(target)
        and are_within(@walk, ride.tap.route.stop_at(exit), target)
    }
  }
  // Nobody has to go faster than a jog, of 150 m a minute, to make their next boarding.
  claim every ride in @rides {
    if ride.exit is :inferred(exit) and ride.clue is :next_boarding(stop, minute) {
      reach = 150 * (minute - ride.tap.arrival_at(exit))
      reach >= 0 and squared_meters(ride.tap.route.stop_at(exit), stop) <= reach * reach
    }
  }
  // Each exit is the best guess that its clue allows.
  claim every ride in @rides { ride.exit == guess_exit(ride.tap, ride.clue, @walk) }
  // A ride is unknown just when it has no believable exit.
  claim every ride in @rides {
    match ride.exit {
      :inferred(exit) => is_believable(ride.tap, ride.clue, @walk, exit)
      :unknown(_) => every exit in 0..ride.tap.route.calls().size {
        not is_believable(ride.tap, ride.clue, @walk, exit)
      }
    }
  }

fn order_of(tap: Tap) -> (Str, Int) { (tap.card, tap.minute) }

spec fn is_clue_for(taps: [Tap], i: Int, clue: Clue) -> Bool {
  card = taps[i].card
  if i + 1 < taps.size and taps[i + 1].card == card {
    clue == :next_boarding(taps[i + 1].stop(), taps[i + 1].minute)
  } else if i > 0 and taps[i - 1].card == card {
    any first in 0..i {
      taps[first].card == card
        and (every earlier in 0..first { taps[earlier].card != card })
        and clue == :first_stop(taps[first].stop())
    }
  } else {
    clue == :nothing
  }
}

pub fn Day.new(taps: [Tap], walk: Int) -> Day {
  // Every tap becomes one ride, and no ride is made up.
  claim is_permutation(result.rides.map(ride => ride.tap), taps)
  claim result.walk == walk

  ordered = taps.sorted_by(tap => order_of(tap))
  var rides = List<Ride>()
  for i, tap in ordered {
    invariant rides.map(ride => ride.tap) == ordered[..i]

    clue = clue_for(ordered, i)
    rides.push(Ride { tap, clue, exit: guess_exit(tap, clue, walk) })
  }

  Day { walk, rides }
}

fn clue_for(ordered: [Tap], i: Int) -> Clue {
  require 0 <= i < ordered.size
  proved require ordered.is_sorted_by(tap => order_of(tap))
  claim is_clue_for(ordered, i, result)

  card = ordered[i].card
  if ordered.get(i + 1) is some(next) and next.card == card {
    return :next_boarding(next.stop(), next.minute)
  }

  var first = i
  while first > 0 and ordered[first - 1].card == card { first -= 1 }
  if first == i { :nothing } else { :first_stop(ordered[first].stop()) }
}
