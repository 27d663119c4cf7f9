import ./day { Day }
import ./helpers { clerk, visitor }

test "a bus moves between its stops, with the riders that are known to be aboard" {
  // This is the 08:00 from Pinecrest. It leaves the Museum at 08:09 and Central at 08:11.
  run = runs(Day(clerk("a") + clerk("b") + visitor("c"), 400).rides)[0]
  expect run.at(479.9) is none and run.at(480.0)?.from == :pinecrest
  expect run.at(490.5)
    == Underway { bus: run.bus, from: :museum, to: :central, progress: 0.75, riders: 2 }
  expect run.at(491.0)?.riders == 0
  expect run.at(F64(run.bus.minute_at(8))) is none
}
