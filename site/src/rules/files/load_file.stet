// Writes each bus's run to a CSV file.
import csv
import ../runs { Run }
import ../taps { clock_time }

const columns: List<Text> = [
  "line", "toward", "departure", "stop", "time", "on", "likely_off", "at_least", "likely",
]

pub fn write_loads(runs: [Run]) -> Text {
  // Nobody rides a bus whose only taps are at its last stop.
  ridden = runs.filter(run => run.loads.any(load => load.on > 0))

  var writer = csv.Writer.for_people(',')
  writer.write_row(columns)
  for run in ridden.sorted_by(run => (run.bus.route.index(), run.bus.departure)) {
    route = run.bus.route
    for it in run.visits() {
      writer.write_row([
        "{route.line.number}", route.terminus().label, clock_time(run.bus.departure), it.stop.label,
        clock_time(it.minute), "{it.on}", "{it.likely_off}", "{it.at_least}", "{it.likely}",
      ])
    }
  }

  writer.take_text()
}
