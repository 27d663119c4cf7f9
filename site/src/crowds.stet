// The list of crowded buses, how much of it is in view, and the bus that's chosen from it.
import ./dashboard
import ./rules/buses { Bus }
import ./rules/crowded

pub const usual_rows = 12

pub var shows_all = false
var picked: Bus? = none

pub live found = crowded.crowded_buses(dashboard.likely_runs, dashboard.selection)
pub live shown = @found.first_items(if @shows_all { @found.size } else { usual_rows }).list()

// A bus is chosen for as long as its row is shown.
pub live chosen = if @shown.any(row => row.bus == @picked) {
  dashboard.likely_runs.first_where(run => run.bus == @picked)
} else {
  none
}

pub fn toggle_bus(bus: Bus) {
  @picked = if @picked == bus { none } else { bus }
}

pub fn toggle_rest() { @shows_all = not @shows_all }
