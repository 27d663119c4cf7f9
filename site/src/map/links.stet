// Draws the busiest missing links as arcs, over the way round that their riders take today.
import ../ranking
import ./destinations { arc }

const most_arcs = 6

pub view Links() {
  focused = ranking.focused else return

  for gap in ranking.gaps_found.first_items(most_arcs) key gap.ends {
    if gap.ends == focused.ends { continue }
    <path class="link" d={arc(gap.ends.first, gap.ends.second)}/>
  }
  for stop in [focused.ends.first, focused.ends.second] key stop {
    <circle class="end" cx={stop.x} cy={stop.y} r="20"/>
  }
  <path class="link focused" d={arc(focused.ends.first, focused.ends.second)}/>
}
