import ./city/lines { Line }
import ./rules/day { Day }
import ./rules/helpers { tap }
import ./rules/tally { outcome_of }

// The first ride is from Westgate toward Larkhill, and the card is next tapped on line 7.
fn first_ride(time: Str, stop: Stop) -> Ride {
  taps = [
    tap("a", "08:00", Line.crosstown.outbound(), :westgate),
    tap("a", time, Line.eastside.outbound(), stop),
  ]
  Day(taps, 400).rides[0]
}

test "a ride's story gives the evidence, and what follows from it" {
  expect explain(first_ride("09:00", :arcade))
    == "The card next boards at Arcade, at 09:00. That's a walk of 362 m from Eastbank."
  expect explain(first_ride("09:00", :ropewalk))
    == "The card next boards at Ropewalk, at 09:00. This bus gets no nearer than Eastbank, 564 m away."
  expect explain(first_ride("08:05", :arcade))
    == "The card next boards at Arcade, at 08:05. Nobody on this bus could have got there by then."
}

test "a last ride is explained by the day's first stop" {
  taps = [
    tap("a", "08:00", Line.ferry.outbound(), :pinecrest),
    tap("a", "17:00", Line.ferry.outbound(), :central),
  ]
  rides = Day(taps, 400).rides
  expect rides.map(explain) == [
    "The card next boards at Central, at 17:00. This bus calls there.",
    "This is the day's last ride, and the day began at Pinecrest. This bus goes no nearer to it.",
  ]
  expect rides.map(outcome_of) == [:next_boarding, :no_closer]
}
