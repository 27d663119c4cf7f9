// What the planner has picked. Each part that's set narrows the taps that the page describes.
import ../city/lines { Line }
import ../city/stops { Stop }
import ./day { Ride }
import ./taps { Tap }

pub data Selection { stop: Stop? = none, line: Line? = none, hour: Int? = none }

pub fn Selection.is_everything(self) -> Bool { self == Selection {} }

// Whether a tap was made at the picked stop, on the picked line and in the picked hour.
pub spec fn Selection.picks(self, tap: Tap) -> Bool {
  if @stop is some(stop) and tap.route.calls()[tap.position].stop != stop { return false }
  if @line is some(line) and tap.route.line != line { return false }
  if @hour is some(hour) { hour * 60 <= tap.minute < hour * 60 + 60 } else { true }
}

pub fn Selection.includes(self, tap: Tap) -> Bool {
  claim result == @picks(tap)

  (@line is none or @line == tap.route.line)
    and (@hour is none or @hour == tap.hour())
    and (@stop is none or @stop == tap.stop())
}

pub fn Selection.rides_among(self, rides: [Ride]) -> List<Ride> {
  claim result == rides.filter(ride => @picks(ride.tap))

  rides.filter(ride => @includes(ride.tap))
}

spec fn Selection.is_possible(self) -> Bool {
  if @stop is some(stop) and @line is some(line) { line.serves(stop) } else { true }
}

// Picking something a second time lets go of it. Nobody can board a line at a stop that it doesn't
// serve, so the newer of two such picks replaces the older.
pub fn Selection.toggle_stop(edit self, stop: Stop) {
  claim @is_possible()

  @stop = if @stop == stop { none } else { stop }
  if @stop is not none and @line is some(line) and not line.serves(stop) { @line = none }
}

pub fn Selection.toggle_line(edit self, line: Line) {
  claim @is_possible()

  @line = if @line == line { none } else { line }
  if @line is not none and @stop is some(stop) and not line.serves(stop) { @stop = none }
}

pub fn Selection.toggle_hour(edit self, hour: Int) {
  @hour = if @hour == hour { none } else { hour }
}
