import ../city/lines { Line }
import ./helpers { at, commuters, crowded_morning, day_of }
import ./taps { Tap }

fn to_dunes(time: Str) -> Bus { Bus { route: Line.market.outbound(), departure: at(time) } }

fn patterns_of(taps: [Tap]) -> Patterns { Patterns(day_of(taps, 400).rides) }

test "a pattern has the inferred rides from one stop, in one direction" {
  patterns = patterns_of(crowded_morning)
  expect patterns.at(to_dunes("07:00"), 0)
    == Pattern { rides: 6, past: [6, 6, 4, 4, 1, 1, 1, 1, 0] }

  // Nobody from Quarry Road was seen again, and Elm Cross is only boarded on the way home.
  expect patterns.at(to_dunes("07:00"), each(1, 2)) is none
}

test "five rides in an hour are a pattern, and with four it's the whole day's" {
  five = patterns_of(crowded_morning + commuters(5, "08:00", :dunes))
  expect five.at(to_dunes("08:45"), 0)?.rides == 5 and five.at(to_dunes("07:45"), 0)?.rides == 6
  expect five.at(to_dunes("09:00"), 0)?.rides == 11

  four = patterns_of(crowded_morning + commuters(4, "08:00", :dunes))
  expect four.at(to_dunes("08:00"), 0)?.rides == 10
}

test "a ride is in the hour that its bus leaves, and not the one that it tapped in" {
  patterns = patterns_of(crowded_morning + commuters(5, "07:58", :dunes))
  expect patterns.at(to_dunes("07:00"), 0)?.rides == 6
  expect patterns.at(to_dunes("08:00"), 0)?.rides == 5
}

test "a share is rounded to a whole rider, halves up" {
  sixth = Pattern { rides: 6, past: [1] }
  expect [0, 2, 3, 8, 9, 39].map(riders => sixth.riding_past(0, riders)) == [0, 0, 1, 1, 2, 7]
}
