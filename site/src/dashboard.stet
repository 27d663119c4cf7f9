// What the planner has chosen, and all that follows from that and the open taps.
import ./city/lines { Line }
import ./city/stops { Stop }
import ./rules/day { Day }
import ./rules/fleet
import ./rules/flows
import ./rules/journeys
import ./rules/likely
import ./rules/runs
import ./rules/selection { Selection }
import ./rules/tally { Tally }
import ./source

pub const longest_walk = 1000
const usual_walk = 400

pub table Topic | label: Str {
  riders        | "Riders"
  links         | "Missing links"
  cards         | "Follow a card"
  crowded       | "Crowded buses"
}

// Which of a bus's two loads the chart and the moving buses show.
pub table Measure | label: Str {
  at_least        | "At least"
  likely          | "Likely"
}

pub var topic = Topic.riders
pub var measure = Measure.at_least
pub var walk = usual_walk
pub var selection = Selection {}

pub live day = Day(source.taps, @walk)
pub live all_journeys = journeys.link(@day.rides)
pub live busy_hours = fleet.busy_hours(@day.rides) else panic("a day has at least one tap")
pub live sure_runs = runs.sure_runs(@day.rides)
pub live likely_runs = likely.likely_runs(@day.rides)

pub live selected_rides = @selection.rides_among(@day.rides)
pub live selected_journeys = journeys.selected(@all_journeys, @selection)
pub live selected_tally = Tally(@selected_rides)
pub live destinations = flows.destinations(@selected_journeys)
pub live transfers = flows.transfers(@selected_journeys)

pub fn show(next: Topic) { @topic = next }

pub fn set_measure(next: Measure) { @measure = next }

pub fn set_walk(meters: Int) { @walk = meters }

pub fn toggle_stop(stop: Stop) { @selection.toggle_stop(stop) }

pub fn toggle_line(line: Line) { @selection.toggle_line(line) }

pub fn toggle_hour(hour: Int) { @selection.toggle_hour(hour) }

pub fn set_hour(hour: Int?) { @selection.hour = hour }
