// Writes each ride, with its exit, to a CSV file.
import csv
import ../day { Ride }
import ../taps { clock_time }
import ./tap_row { columns }

// Each row has a tap's own columns and then its exit, so the file can be opened here again.
pub fn write_rides(rides: [Ride]) -> Text {
  var writer = csv.Writer.for_people(',', [:words])
  writer.write_row(columns + ["exit_stop", "exit_time", "why_unknown"])
  for ride in rides {
    tap = ride.tap
    (exit_stop, exit_time, doubt) = match ride.exit {
      :inferred(exit) => (tap.route.stop_at(exit).label, clock_time(tap.arrival_at(exit)), "")
      :unknown(doubt) => ("", "", doubt.name)
    }

    writer.write_row([
      tap.card, clock_time(tap.minute), "{tap.route.line.number}", tap.route.terminus().label,
      tap.stop().label, exit_stop, exit_time, doubt,
    ])
  }

  writer.take_text()
}
