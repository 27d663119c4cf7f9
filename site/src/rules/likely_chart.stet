// The likely load along a line, which is its "at least" load and each of its buses' estimates.
import ../city/lines { Route }
import ./buses { Bus, bus_of, load_on }
import ./day { Ride }
import ./likely { are_likely_runs, is_likely_run, likely_load_is_possible, maybe_on }
import ./loads { LineLoad, Peak, Stretch, line_load, may_ride_on, rides_on }
import ./runs { Run }
import ./selection { Selection }

part proofs/likely_chart

pub fn with_estimates(sure: LineLoad, runs: [Run], selection: Selection) -> LineLoad {
  claim result.line == sure.line
  claim are_estimated(result.outbound, sure.outbound, sure.line.outbound(), runs, selection)
  claim are_estimated(result.inbound, sure.inbound, sure.line.inbound(), runs, selection)

  LineLoad {
    line: sure.line,
    outbound: route_with_estimates(sure.line.outbound(), sure.outbound, runs, selection),
    inbound: route_with_estimates(sure.line.inbound(), sure.inbound, runs, selection),
  }
}

fn route_with_estimates(
  route: Route,
  sure: [Stretch],
  runs: [Run],
  selection: Selection,
) -> List<Stretch> {
  require sure.size == route.calls().size - 1
  claim are_estimated(result, sure, route, runs, selection)

  List.filled_by(sure.size, position => {
    leaving = runs_leaving(route, position, selection.hour, runs)
    picked = if selection.stop is some(stop) { route.position_of(stop) } else { none }
    stretch_with_estimates(position, sure[position], leaving, picked)
  })
}

spec fn is_leaving(run: Run, route: Route, position: Int, hour: Int?) -> Bool {
  run.bus.route == route and if hour is some(it) { run.bus.leaves_in(it, position) } else { true }
}

fn runs_leaving(route: Route, position: Int, hour: Int?, runs: [Run]) -> List<Run> {
  require 0 <= position < route.calls().size - 1
  claim identical(result, runs.filter(run => is_leaving(run, route, position, hour)))

  runs.filter(run => run.bus.route == route and (hour is none or hour == run.bus.hour_at(position)))
}

spec fn are_estimated(
  stretches: [Stretch],
  sure: [Stretch],
  route: Route,
  runs: [Run],
  selection: Selection,
) -> Bool {
  stretches.size == sure.size == route.calls().size - 1 and every position, stretch in stretches {
    leaving = runs.filter(run => is_leaving(run, route, position, selection.hour))
    is_estimated(stretch, position, sure[position], leaving)
  }
}

// The buses' estimated riders are aboard and no longer maybe aboard, and the peak is the highest of
// those buses' likely loads.
spec fn is_estimated(stretch: Stretch, position: Int, sure: Stretch, leaving: [Run]) -> Bool {
  has_right_peak = match stretch.fullest {
    none => every run in leaving { run.loads[position].likely <= 0 }
    some(peak) => (every run in leaving { run.loads[position].likely <= peak.riders })
      and any run in leaving {
        run.loads[position].likely == peak.riders
          and run.bus.departure + run.bus.route.calls()[position].minutes == peak.minute
      }
  }

  has_right_peak
    and stretch.estimated == leaving.sum(run => run.loads[position].estimated.sum())
    and stretch.aboard == sure.aboard + stretch.estimated
    and stretch.maybe_aboard == sure.maybe_aboard - stretch.estimated
}

// `picked` is the selected stop's position, if the route calls there.
fn stretch_with_estimates(position: Int, sure: Stretch, leaving: [Run], picked: Int?) -> Stretch {
  claim is_estimated(result, position, sure, leaving)

  estimated = leaving.sum(run => run.loads[position].estimated.sum())
  from_picked = if picked is some(from) and from < position {
    leaving.sum(run => run.loads[position].estimated[from])
  } else {
    0
  }

  peaks = leaving.map(run => Peak {
    riders: run.loads[position].likely,
    minute: run.bus.minute_at(position),
  })

  Stretch {
    aboard: sure.aboard + estimated,
    from_selected_stop: sure.from_selected_stop + from_picked,
    estimated,
    estimated_from_selected_stop: from_picked,
    maybe_aboard: sure.maybe_aboard - estimated,
    fullest: peaks.filter(peak => peak.riders > 0).max_by(peak => (peak.riders, -peak.minute)),
  }
}

// The chart agrees with its buses' runs, and never estimates more riders than were maybe aboard.
pub proof fn chart_adds_up_its_buses(
  route: Route,
  position: Int,
  rides: [Ride],
  runs: [Run],
  selection: Selection,
) {
  require are_likely_runs(runs, rides) and 0 <= position < route.calls().size - 1

  spec leaving = runs.filter(run => is_leaving(run, route, position, selection.hour))
  claim if line_load(route.line, rides, selection) returns sure
      and with_estimates(sure, runs, selection) returns load {
    stretch = (if route.is_outbound { load.outbound } else { load.inbound })[position]
    stretch.aboard == leaving.sum(run => run.loads[position].likely)
      and stretch.estimated >= 0
      and stretch.maybe_aboard >= 0
  }

  hour = selection.hour
  buses_add_up(route, position, hour, runs, rides)
  leaving_runs_are_true(route, position, hour, runs, rides)
  estimates_add_up(position, leaving, rides)
  if line_load(route.line, rides, selection) returns sure
      and with_estimates(sure, runs, selection) returns load {
    before = (if route.is_outbound { sure.outbound } else { sure.inbound })[position]
    after = (if route.is_outbound { load.outbound } else { load.inbound })[position]
    prove before.aboard
      == rides.filter(ride => ride.tap.route == route).count(ride => rides_on(ride, position, hour))
    prove before.maybe_aboard == rides
      .filter(ride => ride.tap.route == route)
      .count(ride => may_ride_on(ride, position, hour))
    prove is_estimated(after, position, before, leaving)
  }
}
