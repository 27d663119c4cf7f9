import ../rules/helpers { day_of }
import ../rules/loads
import ../rules/tally { Tally }

test "a seed always makes the same day, and another seed a different one" {
  expect make_up(1).taps == make_up(1).taps
  expect make_up(1).taps != make_up(2).taps
}

test "every made-up tap is on a bus in the timetable, and its rider gets off further on" {
  sample = make_up(each(1, 2))
  for tap in sample.taps {
    expect loads.bus_of(tap).minute_at(tap.position) == tap.minute
    expect tap.route.position_of(sample.true_exits[tap]) is some(exit) and exit > tap.position
  }
}

test "most exits are inferred, and most of those are right, but not all" {
  sample = make_up(1)
  rides = day_of(sample.taps, 400).rides
  tally = Tally(rides)
  right = count_right(rides, sample.true_exits)
  expect 75 < 100 * tally.inferred / tally.taps < 95
  expect 85 < 100 * right / tally.inferred < 100
}
