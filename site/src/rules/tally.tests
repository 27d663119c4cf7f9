import ../city/lines { Line }
import ./helpers { DrawnTap, day_of, tap, taps_from }

test "rides are counted in the hour of their tap" {
  day = day_of(
    [
      tap("a", "07:59", Line.ferry.outbound(), :pinecrest),
      tap("a", "00:10", Line.ferry.inbound(), :central),
      tap("b", "07:00", Line.ferry.outbound(), :museum),
    ],
    400,
  )
  busy = by_hour(day.rides).filter(it => it.tally.taps > 0)
  expect busy.map(it => (it.hour, it.tally.inferred, it.tally.unknown)) == [(7, 1, 1), (24, 1, 0)]
}

test "the hours and the outcomes add up to the taps" (drawn: List<DrawnTap>) {
  rides = day_of(taps_from(drawn), 400).rides
  expect by_hour(rides).sum(it => it.tally.taps) == drawn.size
  expect Outcome.all.sum(outcome => count_of(outcome, rides)) == drawn.size
}
