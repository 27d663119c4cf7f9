// Counts rides by whether their exit is known, so that none can go missing from a total.
import ./day { Ride }
import ./exits { Doubt }
import ./taps { first_hour, last_hour }

pub type Tally { pub readonly taps: Int, pub readonly inferred: Int, pub readonly unknown: Int }
  claim @inferred + @unknown == @taps

pub fn Tally.new(rides: [Ride]) -> Tally {
  claim result.taps == rides.size
  claim result.inferred == rides.count(ride => ride.exit is :inferred(_))
  claim result.unknown == rides.count(ride => ride.exit is :unknown(_))

  var inferred = 0, unknown = 0
  for ride in rides {
    match ride.exit {
      :inferred(_) => inferred += 1
      :unknown(_) => unknown += 1
    }
  }

  Tally { taps: rides.size, inferred, unknown }
}

pub fn count_doubted(rides: [Ride], doubt: Doubt) -> Int {
  rides.count(ride => ride.exit == :unknown(doubt))
}

// The page lists a count for each doubt, and together they are all of the unknown rides.
pub proof fn doubts_add_up(rides: [Ride]) {
  claim count_doubted(rides, :only_tap)
      + count_doubted(rides, :too_far)
      + count_doubted(rides, :no_closer)
      + count_doubted(rides, :too_soon)
    == rides.count(ride => ride.exit is :unknown(_))

  if rides.size > 0 { doubts_add_up(rides[..rides.size - 1]) }
}

pub data HourTally { key hour: Int, tally: Tally }

pub fn by_hour(rides: [Ride]) -> List<HourTally> {
  List.filled_by(last_hour + 1 - first_hour, index => {
    hour = first_hour + index
    HourTally { hour, tally: Tally(rides.filter(ride => ride.tap.hour() == hour)) }
  })
}
