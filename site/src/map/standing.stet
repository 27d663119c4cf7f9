// Draws the chosen bus's route, and marks the stretches where its riders likely stand.
import ../rules/capacity { crowding }
import ../rules/runs { Run }
import ./network { path_through }

pub view Standing(run: Run) {
  stops = run.bus.route.calls().map(call => call.stop)

  <g class="chosen-bus line-{run.bus.route.line.name}">
    <path class="route" d={path_through(stops)}/>

    // The edges go under all of the marks, so that two stretches in a row look like one band.
    for layer in ["edge", "mark"] {
      for position, load in run.loads key position {
        level = crowding(load.likely)
        if level == :seated { continue }
        <path
          class="crowding-{level.name}"
          class.edge={layer == "edge"}
          class.mark={layer == "mark"}
          data-stop={stops[position].name}
          d={path_through(stops[position..position + 2])}
        />
      }
    }
  </g>
}
