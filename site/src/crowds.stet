// The list of crowded buses, and how much of it is in view.
import ./dashboard
import ./rules/crowded

pub const usual_rows = 12

pub var shows_all = false

pub live found = crowded.crowded_buses(dashboard.likely_runs, dashboard.selection)
pub live shown = @found.first_items(if @shows_all { @found.size } else { usual_rows }).list()

pub fn toggle_rest() { @shows_all = not @shows_all }
