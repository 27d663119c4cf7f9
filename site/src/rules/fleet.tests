import ../city/lines { Line }
import ./helpers { clerk, day_of, tap, visitor }
import ./runs { sure_runs }

test "a bus moves between its stops, with the riders that are known to be aboard" {
  // This is the 08:00 from Pinecrest. It leaves the Museum at 08:09 and Central at 08:11.
  run = sure_runs(day_of(clerk("a") + clerk("b") + visitor("c"), 400).rides)[0]
  expect underway(run, 479.9) is none and underway(run, 480.0)?.from == :pinecrest
  expect underway(run, 490.5)
    == Underway { bus: run.bus, from: :museum, to: :central, progress: 0.75, riders: 2 }
  expect underway(run, 491.0)?.riders == 0
  expect underway(run, F64(run.bus.minute_at(8))) is none
}

test "the day is busy from its first bus or tap until its last rider may have got off" {
  // This tap is on the 07:56 from Central, which gets to the Lighthouse at 08:06.
  lone = [tap("a", "08:01", Line.ferry.outbound(), :central)]
  expect busy_hours(day_of(lone, 400).rides) == Hours { first: 7, last: 8 }

  // This rider gets off the 17:56 at the Courthouse at 17:59, before it goes on.
  home = [
    tap("a", "09:00", Line.ferry.inbound(), :courthouse),
    tap("a", "17:56", Line.ferry.outbound(), :central),
  ]
  expect busy_hours(day_of(home, 400).rides)?.last == 17
  expect busy_hours(day_of(home[1..], 400).rides) == Hours { first: 17, last: 18 }
}
