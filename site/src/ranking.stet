// The ranking of the selected journeys that lack a direct bus, and the row of it that's in focus.
import ./dashboard
import ./rules/gaps { Ends }

const most_rows = 12

var picked: Ends? = none

pub live gaps_found = gaps.ranking(dashboard.selected_journeys)
pub live top = @gaps_found.first_items(most_rows).list()

// If the picked row has dropped out of the top, the first one stands in for it.
pub live focused = @top.first_where(gap => gap.ends == @picked) else @top.first()

pub fn pick(ends: Ends) { @picked = ends }
