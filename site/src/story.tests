import ./city/lines { Line }
import ./city/stops { Stop }
import ./rules/day { Day }
import ./rules/helpers { day_of, other_tap, tap }
import ./rules/tally { outcome_of }
import ./rules/taps { Place }

// The first ride is from Westgate toward Larkhill, and the card is next tapped on line 7.
fn first_ride(time: Str, stop: Stop) -> Ride {
  taps = [
    tap("a", "08:00", Line.crosstown.outbound(), :westgate),
    tap("a", time, Line.eastside.outbound(), stop),
  ]
  day_of(taps, 400).rides[0]
}

test "a ride's story gives the evidence, and what follows from it" {
  expect explain(first_ride("09:00", :arcade))
    == "The card next boards at Arcade, at 09:00. That's a walk of 362 m from Eastbank."
  expect explain(first_ride("09:00", :ropewalk))
    == "The card next boards at Ropewalk, at 09:00. This bus gets no nearer than Eastbank, 564 m away."
  expect explain(first_ride("08:05", :arcade))
    == "The card next boards at Arcade, at 08:05. Nobody on this bus could have got there by then."
}

test "a last ride is explained by the day's first stop" {
  taps = [
    tap("a", "08:00", Line.ferry.outbound(), :pinecrest),
    tap("a", "17:00", Line.ferry.outbound(), :central),
  ]
  rides = day_of(taps, 400).rides
  expect rides.map(explain) == [
    "The card next boards at Central, at 17:00. This bus calls there.",
    "This is the day's last ride, and the day began at Pinecrest. This bus goes no nearer to it.",
  ]
  expect rides.map(outcome_of) == [:next_boarding, :no_closer]
}

// The ride is at 08:00 from Westgate toward Larkhill, and the card's other tap is on another line.
fn beside(other: AnyTap) -> Text {
  ride = tap("a", "08:00", Line.crosstown.outbound(), :westgate)
  explain(Day([:on_town_line(ride), other], 400).rides[0])
}

test "a clue on another line is named, whether or not it's at one of the town's stops" {
  expect beside(other_tap("a", "09:00", "S1", :town_stop(:arcade)))
    == "The card next boards on another line, “S1”, at Arcade, at 09:00. That's a walk of 362 m from Eastbank."
  expect beside(other_tap("a", "07:00", "S1", :town_stop(:central)))
    == "This is the day's last ride, and the day began on another line, “S1”, at Central. This bus calls there."
  expect beside(other_tap("a", "09:00", "S1", :elsewhere("far away")))
    == "The card next boards on another line, “S1”, at 09:00. That wasn't at one of the town's stops, so there's nothing to go on."
  expect beside(other_tap("a", "07:00", "S1", :elsewhere("")))
    == "This is the day's last ride, and the day began on another line, “S1”. That wasn't at one of the town's stops, so there's nothing to go on."
}

test "another line's name is cut short, as in a notice" {
  forty = "é".repeat(40)
  (time, place) = (each("07:00", "09:00"), each(Place.town_stop(:central), Place.elsewhere("")))
  expect beside(other_tap("a", time, forty, place)).contains("“{forty}”")
  expect beside(other_tap("a", time, forty + "x", place)).contains("“{forty}…”")
}
