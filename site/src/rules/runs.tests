import ../city/lines { Line }
import ./helpers { at, clerk, day_of, tap }

test "two buses on one route each carry their own riders" {
  later = [
    tap("l", "08:21", Line.ferry.outbound(), :linden_park),
    tap("l", "17:10", Line.ferry.inbound(), :central),
  ]
  runs = sure_runs(day_of(clerk("a") + later, 400).rides)
  expect runs.map(run => (run.bus.departure, run.loads.map(load => load.at_least))) == [
    (at("08:00"), [1, 1, 1, 1, 0, 0, 0, 0]),
    (at("17:00"), [0, 0, 0, 0, 2, 2, 1, 1]),
    (at("08:15"), [0, 0, 1, 1, 0, 0, 0, 0]),
  ]
}
