import ./helpers { day_of, nurse }
import ./journeys { link }

test "traffic adds up both directions" {
  expect riders_along(:market, link(day_of(nurse("a"), 400).rides)) == [2, 2, 2, 2, 0, 0, 0, 0]
}
