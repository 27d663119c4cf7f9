// The map, with a button for each line above it.
import extra/zoomable { Zoomable }
import ../badges { LineBadge }
import ../city/lines { Line }
import ../dashboard
import ./buses { Buses, TimeOfDay }
import ./layers { Key, Layers }
import ./scenery { Scenery }

pub view TownMap() {
  var zoom = zoomable.Zoom.new()

  <section class="map" aria-label="Map">
    <LineButtons/>
    <div class="frame">
      <Zoomable label="Map of Alder Bay" fills={true} most={4.0} zoom={edit @zoom}>
        <svg
          viewBox="0 0 {scenery.width} {scenery.height}"
          width={scenery.width}
          height={scenery.height}
          class.zoomed={@zoom.scale >= 2.0}
          role="group"
          aria-label="Stops"
        >
          <Scenery/>
          <Layers/>
          <Buses/>
        </svg>
      </Zoomable>
      <TimeOfDay/>
    </div>
    <Key/>
  </section>
}

view LineButtons() {
  <div class="lines" role="group" aria-label="Lines">
    for line in Line.all {
      <button
        class="line-{line.name}"
        aria-label="Line {line.number} {line.label}"
        aria-pressed={dashboard.selection.line == line}
        on.click={dashboard.toggle_line(line)}
      >
        <LineBadge line={line}/>
        {line.label}
      </button>
    }
  </div>
}
