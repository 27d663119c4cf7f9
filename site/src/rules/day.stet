// A day of taps, each with its inferred exit or the reason that it has none.
import ../city/stops { Stop, are_within }
import ./exits { Clue, Exit, guess_exit, is_believable }
import ./taps { AnyTap, Tap }

// Equal taps are one boarding, by that many riders on a shared card.
pub type Ride {
  pub readonly tap: Tap,
  pub readonly boarding: Size,  // This is the tap's place among the day's boardings, on any line.
  pub readonly rider: Size,     // This counts the boarding's riders from 0.
  pub readonly clue: Clue,
  pub readonly exit: Exit,
}
  claim if @exit is :inferred(position) { @tap.position < position < @tap.route.calls().size }

pub fn Ride.exit_position(self) -> Int? {
  if @exit is :inferred(position) { position } else { none }
}

pub fn Ride.exit_stop(self) -> Stop? { @tap.route.stop_at(try @exit_position()) }

pub fn Ride.arrival(self) -> Int? { @tap.arrival_at(try @exit_position()) }

// Only `Day.new` can make one of these, so every ride that the page shows keeps these rules.
pub type Day { pub readonly walk: Int, boardings: List<AnyTap>, pub readonly rides: List<Ride> }
  // Each card's boardings are together, in order of time, and none is there twice.
  claim every i in 1..@boardings.size { order_of(@boardings[i - 1]) <= order_of(@boardings[i]) }
  claim every i, tap in @boardings {
    every earlier in 0..i { @boardings[earlier] != tap }
  }
  // The rides go through the riders of each boarding on the town's lines in turn, and skip none.
  claim every ride in @rides {
    @boardings.get(ride.boarding) == AnyTap.on_town_line(ride.tap)
  }
  claim every i, ride in @rides {
    if i == 0 { ride.rider == 0 } else { comes_next(@rides[i - 1], ride) }
  }
  claim @rides.all_distinct(ride => (ride.rider, ride.boarding))
  claim every i, tap in @boardings {
    tap is :on_other_line(_) or any ride in @rides { ride.boarding == i }
  }
  // A ride's clue is its card's next boarding on any line, or else the card's first.
  claim every ride in @rides { is_clue_for(@boardings, ride.boarding, ride.clue) }
  // Riders who board together on one card have the same exit.
  claim every ride in @rides {
    every other in @rides { other.tap != ride.tap or other.exit == ride.exit }
  }
  // An inferred exit is later on the same route, and within walking distance of that clue.
  claim every ride in @rides {
    if ride.exit is :inferred(exit) {
      ride.tap.position < exit < ride.tap.route.calls().size
        and ride.clue.stop() is some(target)
        and are_within(@walk, ride.tap.route.stop_at(exit), target)
    }
  }
  // Each exit is the best guess that its clue allows.
  claim every ride in @rides { ride.exit == guess_exit(ride.tap, ride.clue, @walk) }
  // A ride is unknown just when it has no believable exit. To be believed, an exit also has to
  // leave time to make the next boarding at a jog.
  claim every ride in @rides {
    match ride.exit {
      :inferred(exit) => is_believable(ride.tap, ride.clue, @walk, exit)
      :unknown(_) => every exit in 0..ride.tap.route.calls().size {
        not is_believable(ride.tap, ride.clue, @walk, exit)
      }
    }
  }

fn order_of(tap: AnyTap) -> (Str, Int) { (tap.card(), tap.minute()) }

spec fn comes_next(ride: Ride, next: Ride) -> Bool {
  (next.boarding == ride.boarding and next.rider == ride.rider + 1)
    or (next.boarding > ride.boarding and next.rider == 0)
}

spec fn is_clue_for(taps: [AnyTap], i: Int, clue: Clue) -> Bool {
  opaque

  card = taps[i].card()
  if i + 1 < taps.size and taps[i + 1].card() == card {
    clue == :next_boarding(taps[i + 1])
  } else if i > 0 and taps[i - 1].card() == card {
    any first in 0..i {
      taps[first].card() == card
        and (every earlier in 0..first { taps[earlier].card() != card })
        and clue == :first_boarding(taps[first])
    }
  } else {
    clue == :nothing
  }
}

pub fn Day.new(taps: [AnyTap], walk: Int) -> Day {
  // Every tap on the town's lines becomes one ride, and no ride is made up.
  claim is_permutation(
    result.rides.map(ride => AnyTap.on_town_line(ride.tap)),
    taps.filter(tap => tap is :on_town_line(_)),
  )

  // The boardings are just the taps, on whatever line.
  claim every tap in taps { result.boardings.has(tap) }
  claim every tap in result.boardings { taps.has(tap) }
  claim result.walk == walk

  // Nobody is still on a bus once their card has boarded something else, on any line.
  claim every ride in result.rides {
    every later in taps {
      if later.card() == ride.tap.card
          and later.minute() > ride.tap.minute
          and ride.exit is :inferred(exit) {
        ride.tap.arrival_at(exit) <= later.minute()
      }
    }
  }

  // A transfer goes from one boarding to the next, so it can't span any of the card's taps.
  claim every ride in result.rides {
    every next in result.rides {
      next.boarding != ride.boarding + 1
        or next.tap.card != ride.tap.card
        or is_nothing_between(taps, ride, next)
    }
  }

  ordered = taps.sorted_by(tap => order_of(tap))
  (boardings, riders) = boardings_in(ordered)
  var rides = List<Ride>()
  for boarding, any_tap in boardings {
    invariant are_rides_on(boardings, rides) and every ride in rides { ride.boarding < boarding }
    invariant every it: AnyTap {
      rides.map(ride => AnyTap.on_town_line(ride.tap)).count_of(it)
        == if it is :on_town_line(_) and boardings[..boarding].has(it) {
          ordered.count_of(it)
        } else {
          0
        }
    }

    :on_town_line(tap) = any_tap else continue
    clue = clue_for(boardings, boarding)
    exit = guess_exit(tap, clue, walk)
    spec before = rides
    for rider in 0..riders[boarding] {
      invariant are_rides_on(boardings, rides) and every ride in rides {
        ride.boarding < boarding
          or (ride.boarding == boarding and ride.exit == exit and ride.rider < rider)
      }

      invariant every it: AnyTap {
        rides.map(ride => AnyTap.on_town_line(ride.tap)).count_of(it)
          == before.map(ride => AnyTap.on_town_line(ride.tap)).count_of(it)
            + if it == any_tap { rider } else { 0 }
      }

      rides.push(Ride { tap, boarding, rider, clue, exit })
    }
  }

  Day { walk, boardings, rides }
}

pub spec fn is_nothing_between(taps: [AnyTap], ride: Ride, next: Ride) -> Bool {
  every tap in taps {
    tap.card() != ride.tap.card or not ride.tap.minute < tap.minute() < next.tap.minute
  }
}

spec fn are_rides_on(boardings: [AnyTap], rides: [Ride]) -> Bool {
  every ride in rides {
    boardings.get(ride.boarding) == AnyTap.on_town_line(ride.tap)
      and is_clue_for(boardings, ride.boarding, ride.clue)
      and every other in rides { other.tap != ride.tap or other.exit == ride.exit }
  }
}

spec fn are_boardings_of(taps: [AnyTap], boardings: [AnyTap], riders: [Int]) -> Bool {
  riders.size == boardings.size
    and (every tap in taps { boardings.has(tap) })
    and every i, tap in boardings {
      riders[i] > 0 and riders[i] == taps.count_of(tap) and every earlier in 0..i {
        boardings[earlier] != tap and order_of(boardings[earlier]) <= order_of(tap)
      }
    }
}

// The different taps, in the order of their first rows, and how many riders made each.
fn boardings_in(ordered: [AnyTap]) -> (List<AnyTap>, List<Int>) {
  proved require ordered.is_sorted_by(tap => order_of(tap))
  claim are_boardings_of(ordered, result.0, result.1)

  var boardings = List<AnyTap>(), riders = List<Int>(), places = Map<AnyTap, Int>()
  for row, tap in ordered {
    invariant are_boardings_of(ordered[..row], boardings, riders)
    invariant every it, at in places { boardings.get(at) == it }
    invariant every it in boardings { places.has(it) }

    if places.get(tap) is some(at) {
      riders[at] += 1
    } else {
      places[tap] = boardings.size
      boardings.push(tap)
      riders.push(1)
    }
  }

  (boardings, riders)
}

fn clue_for(ordered: [AnyTap], i: Int) -> Clue {
  require 0 <= i < ordered.size
  proved require ordered.is_sorted_by(tap => order_of(tap))
  claim is_clue_for(ordered, i, result)

  card = ordered[i].card()
  if ordered.get(i + 1) is some(next) and next.card() == card { return :next_boarding(next) }

  var first = i
  while first > 0 and ordered[first - 1].card() == card { first -= 1 }
  if first == i { :nothing } else { :first_boarding(ordered[first]) }
}
