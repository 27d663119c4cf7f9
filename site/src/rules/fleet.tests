import ../city/lines { Line }
import ./helpers { at, clerk, day_of, tap, visitor }

test "a bus moves between its stops, with the riders that are known to be aboard" {
  // This is the 08:00 from Pinecrest. It leaves the Museum at 08:09 and Central at 08:11.
  run = runs(day_of(clerk("a") + clerk("b") + visitor("c"), 400).rides)[0]
  expect run.at(479.9) is none and run.at(480.0)?.from == :pinecrest
  expect run.at(490.5)
    == Underway { bus: run.bus, from: :museum, to: :central, progress: 0.75, riders: 2 }
  expect run.at(491.0)?.riders == 0
  expect run.at(F64(run.bus.minute_at(8))) is none
}

test "two buses on one route each carry their own riders" {
  later = [
    tap("l", "08:21", Line.ferry.outbound(), :linden_park),
    tap("l", "17:10", Line.ferry.inbound(), :central),
  ]
  expect runs(day_of(clerk("a") + later, 400).rides).map(run => (run.bus.departure, run.aboard))
    == [
      (at("08:00"), [1, 1, 1, 1, 0, 0, 0, 0]),
      (at("17:00"), [0, 0, 0, 0, 2, 2, 1, 1]),
      (at("08:15"), [0, 0, 1, 1, 0, 0, 0, 0]),
    ]
}

test "the day is busy from its first bus or tap until its last rider may have got off" {
  // This tap is on the 07:56 from Central, which gets to the Lighthouse at 08:06.
  lone = [tap("a", "08:01", Line.ferry.outbound(), :central)]
  expect busy_hours(day_of(lone, 400).rides) == Hours { first: 7, last: 8 }

  // This rider gets off the 17:56 at the Courthouse at 17:59, before it goes on.
  home = [
    tap("a", "09:00", Line.ferry.inbound(), :courthouse),
    tap("a", "17:56", Line.ferry.outbound(), :central),
  ]
  expect busy_hours(day_of(home, 400).rides)?.last == 17
  expect busy_hours(day_of(home[1..], 400).rides) == Hours { first: 17, last: 18 }
}
