// A line's number, in its color, as it appears on the front of the bus.
import ./city/lines { Line }

pub view LineBadge(line: Line) {
  <span class="line-badge line-{line.name}">"{line.number}"</span>
}
