// The ranking of the selected journeys that lack a direct bus, and the row of it that's in focus.
import ./dashboard
import ./rules/gaps { Ends }

var picked: Ends? = none

pub live gaps_found = gaps.ranking(dashboard.selected_journeys)

// If the picked row has dropped out of the ranking, the first one stands in for it.
pub live focused = @gaps_found.first_where(gap => gap.ends == @picked) else @gaps_found.first()

pub fn pick(ends: Ends) { @picked = ends }
