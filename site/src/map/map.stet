// The map, with a button for each line above it.
import browser
import extra/zoomable { Zoom, Zoomable }
import ../badges { LineBadge }
import ../city/lines { Line }
import ../dashboard
import ./buses { Buses, TimeOfDay }
import ./layers { Key, Layers }
import ./scenery { Scenery }

pub view TownMap() {
  var zoom = Zoom()

  action follow_keyboard() {
    restart if running

    // A press gives a stop the focus too, and the map mustn't then move from under the pointer.
    stop = document.query_selector(".stop:focus-visible .reach") else return
    @zoom = showing(stop, @zoom)

    // If the page scrolls, the browser has taken it to where the stop was before.
    await next_draw()
    stop.scroll_into_view(block: :nearest)
  }

  <section class="map" aria-label="Map">
    <LineButtons/>
    <div class="frame" on.focusin={follow_keyboard()}>
      <Zoomable label="Map of Alder Bay" fills={true} most={4.0} zoom={edit @zoom}>
        <svg
          viewBox="0 0 {scenery.width} {scenery.height}"
          width={scenery.width}
          height={scenery.height}
          class.zoomed={@zoom.scale >= 2.0}
          role="group"
          aria-label="Stops"
        >
          <Scenery/>
          <Layers/>
          <Buses/>
        </svg>
      </Zoomable>
      <TimeOfDay/>
    </div>
    <Key/>
  </section>
}

// The map is centered on a stop, as far as its edges allow. It stays still for one in the middle
// two thirds of the frame, where its name has room and the buttons in the corner can't cover it.
fn showing(stop: Element, zoom: Zoom) -> Zoom {
  // The picture has the frame's shape and not the town's, so the stop's place on it is measured.
  picture = stop.closest(".zoomable-picture") else panic("the stops are on the map")
  (whole, mark) = (picture.get_bounding_client_rect(), stop.get_bounding_client_rect())
  x = (mark.x + mark.width / 2.0 - whole.x) / whole.width
  y = (mark.y + mark.height / 2.0 - whole.y) / whole.height
  if max((x - zoom.x).abs(), (y - zoom.y).abs()) * zoom.scale <= 1.0 / 3.0 { return zoom }

  half_frame = 0.5 / zoom.scale
  Zoom(
    scale: zoom.scale,
    x: x.clamp(half_frame, 1.0 - half_frame),
    y: y.clamp(half_frame, 1.0 - half_frame),
  )
}

view LineButtons() {
  <div class="lines" role="group" aria-label="Lines">
    for line in Line.all {
      <button
        class="line-{line.name}"
        aria-label="Line {line.number} {line.label}"
        aria-pressed={dashboard.selection.line == line}
        on.click={dashboard.toggle_line(line)}
      >
        <LineBadge line={line}/>
        {line.label}
      </button>
    }
  </div>
}
