import ../city/lines { Line }
import ./day { Day }
import ./helpers { at, clerk, tap, visitor }

test "a bus moves between its stops, with the riders that are known to be aboard" {
  // This is the 08:00 from Pinecrest. It leaves the Museum at 08:09 and Central at 08:11.
  run = runs(Day(clerk("a") + clerk("b") + visitor("c"), 400).rides)[0]
  expect run.at(479.9) is none and run.at(480.0)?.from == :pinecrest
  expect run.at(490.5)
    == Underway { bus: run.bus, from: :museum, to: :central, progress: 0.75, riders: 2 }
  expect run.at(491.0)?.riders == 0
  expect run.at(F64(run.bus.minute_at(8))) is none
}

test "two buses on one route each carry their own riders" {
  later = [
    tap("l", "08:21", Line.ferry.outbound(), :linden_park),
    tap("l", "17:10", Line.ferry.inbound(), :central),
  ]
  expect runs(Day(clerk("a") + later, 400).rides).map(run => (run.bus.departure, run.aboard)) == [
    (at("08:00"), [1, 1, 1, 1, 0, 0, 0, 0]),
    (at("17:00"), [0, 0, 0, 0, 2, 2, 1, 1]),
    (at("08:15"), [0, 0, 1, 1, 0, 0, 0, 0]),
  ]
}
