// Counts rides by whether their exit is known, so that none can go missing from a total.
import ./day { Ride }
import ./taps { first_hour, last_hour }

pub type Tally { pub readonly taps: Int, pub readonly inferred: Int, pub readonly unknown: Int }
  claim @inferred + @unknown == @taps

pub fn Tally.new(rides: [Ride]) -> Tally {
  claim result.taps == rides.size
  claim result.inferred == rides.count(ride => ride.exit is :inferred(_))
  claim result.unknown == rides.count(ride => ride.exit is :unknown(_))

  var inferred = 0, unknown = 0
  for ride in rides {
    match ride.exit {
      :inferred(_) => inferred += 1
      :unknown(_) => unknown += 1
    }
  }

  Tally { taps: rides.size, inferred, unknown }
}

// How a ride's exit was inferred, or why it wasn't.
pub table Outcome | label: Str                 | is_inferred: Bool {
  next_boarding   | "By the next boarding"     | true
  ride_home       | "By the day's first stop"  | true
  only_tap        | "The card's only tap"      | false
  no_closer       | "The bus heads away"       | false
  too_far         | "Too far to walk"          | false
  too_soon        | "Tapped again too soon"    | false
  other_line      | "Other line, stop unknown" | false
}

pub fn outcome_of(ride: Ride) -> Outcome {
  match ride.exit {
    :inferred(_) => if ride.clue is :first_boarding(_) { :ride_home } else { :next_boarding }
    :unknown(:only_tap) => :only_tap
    :unknown(:no_closer) => :no_closer
    :unknown(:too_far) => :too_far
    :unknown(:too_soon) => :too_soon
    :unknown(:other_line) => :other_line
  }
}

pub fn count_of(outcome: Outcome, rides: [Ride]) -> Int {
  rides.count(ride => outcome_of(ride) == outcome)
}

// The page lists a count for each outcome, under the heading Inferred or Unknown.
pub proof fn outcomes_add_up(rides: [Ride]) {
  claim count_of(:next_boarding, rides) + count_of(:ride_home, rides)
    == rides.count(ride => ride.exit is :inferred(_))
  claim count_of(:only_tap, rides)
      + count_of(:no_closer, rides)
      + count_of(:too_far, rides)
      + count_of(:too_soon, rides)
      + count_of(:other_line, rides)
    == rides.count(ride => ride.exit is :unknown(_))

  if rides.size > 0 { outcomes_add_up(rides[..rides.size - 1]) }
}

pub data HourTally { key hour: Int, tally: Tally }

pub fn by_hour(rides: [Ride]) -> List<HourTally> {
  // Every tap is in one hour's tally, from 04:00 round to 04:00.
  claim result.size == 24 and every index, it in result { it.hour == 4 + index }
  claim every it in result {
    it.tally.inferred
        == rides.count(ride => ride.tap.minute / 60 == it.hour and ride.exit is :inferred(_))
      and it.tally.unknown
        == rides.count(ride => ride.tap.minute / 60 == it.hour and ride.exit is :unknown(_))
  }

  claim every ride in rides {
    any it in result { it.hour == ride.tap.minute / 60 }
  }

  List.filled_by(last_hour + 1 - first_hour, index => {
    hour = first_hour + index
    HourTally { hour, tally: Tally(rides.filter(ride => ride.tap.hour() == hour)) }
  })
}
