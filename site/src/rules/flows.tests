import ./helpers { clerk, day_of, nurse, tap, visitor }
import ./journeys { link }

const trips = link(day_of(nurse("a") + nurse("b") + clerk("c") + visitor("d"), 400).rides)

test "a destination is where the whole journey ends, and not where it changes buses" {
  found = destinations(trips)
  expect found.known.map(it => (it.stop, it.journeys))
    == [(:highfield, 2), (:hospital, 2), (:central, 1), (:pinecrest, 1)]
  expect found.unknown == 1
}

test "transfers are counted by their stop and their two lines" {
  expect transfers(trips) == [
    Transfer { change: Change { stop: :old_market, from: :crosstown, to: :market }, riders: 2 },
    Transfer { change: Change { stop: :old_market, from: :market, to: :crosstown }, riders: 2 },
  ]
}

expect destinations([]) == Destinations { known: [], unknown: 0 } and transfers([]).is_empty()

test "the busiest transfer comes first, and each change of a longer journey is counted" {
  student = [
    tap("s", "07:00", Line.market.outbound(), :highfield),
    tap("s", "07:20", Line.crosstown.outbound(), :old_market),
    tap("s", "07:40", Line.campus.outbound(), :central),
  ]
  found = transfers(link(day_of(student + nurse("a"), 400).rides))
  expect found.map(it => (it.change.from, it.change.to, it.change.stop, it.riders)) == [
    (:market, :crosstown, :old_market, 2),
    (:crosstown, :campus, :central, 1),
    (:crosstown, :market, :old_market, 1),
  ]
}
