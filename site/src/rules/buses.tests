import ../city/lines { Line }
import ./helpers { at, tap }

const southbound = Line.ferry.outbound()

test "a tap belongs to the nearest bus in the timetable" {
  expect bus_of(tap("a", each("07:59", "08:06", "08:13"), southbound, :linden_park)).departure
    == at("08:00")
  expect bus_of(tap("a", "08:14", southbound, :linden_park)).departure == at("08:15")
}
