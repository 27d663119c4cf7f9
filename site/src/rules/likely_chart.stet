// The likely load along a line, which is its "at least" load and each of its buses' estimates.
import ../city/lines { Route }
import ./likely { LikelyRun }
import ./loads { LineLoad, Peak, Stretch }
import ./selection { Selection }

pub fn with_estimates(sure: LineLoad, runs: [LikelyRun], selection: Selection) -> LineLoad {
  claim result.line == sure.line
  claim are_estimated(result.outbound, sure.outbound, sure.line.outbound(), runs, selection)
  claim are_estimated(result.inbound, sure.inbound, sure.line.inbound(), runs, selection)

  LineLoad {
    line: sure.line,
    outbound: along(sure.line.outbound(), sure.outbound, runs, selection),
    inbound: along(sure.line.inbound(), sure.inbound, runs, selection),
  }
}

fn along(route: Route, sure: [Stretch], runs: [LikelyRun], selection: Selection) -> List<Stretch> {
  claim are_estimated(result, sure, route, runs, selection)

  List.filled_by(sure.size, position => {
    leaving = runs.filter(run => leaves(run, route, position, selection.hour))
    picked = if selection.stop is some(stop) { route.position_of(stop) } else { none }
    stretch_at(position, sure[position], leaving, picked)
  })
}

fn leaves(run: LikelyRun, route: Route, position: Int, hour: Int?) -> Bool {
  run.bus.route == route and (hour is none or hour == run.bus.hour_at(position))
}

spec fn are_estimated(
  stretches: [Stretch],
  sure: [Stretch],
  route: Route,
  runs: [LikelyRun],
  selection: Selection,
) -> Bool {
  stretches.size == sure.size and every position, stretch in stretches {
    leaving = runs.filter(run => leaves(run, route, position, selection.hour))
    is_estimated(stretch, position, sure[position], leaving)
  }
}

// The buses' estimated riders are aboard and no longer maybe aboard, and the peak is the highest of
// those buses' likely loads.
spec fn is_estimated(stretch: Stretch, position: Int, sure: Stretch, leaving: [LikelyRun]) -> Bool {
  has_right_peak = match stretch.fullest {
    none => every run in leaving { run.loads[position].likely() <= 0 }
    some(peak) => (every run in leaving { run.loads[position].likely() <= peak.riders })
      and any run in leaving {
        run.loads[position].likely() == peak.riders and run.bus.minute_at(position) == peak.minute
      }
  }

  has_right_peak
    and stretch.estimated == leaving.sum(run => run.loads[position].estimated.sum())
    and stretch.aboard == sure.aboard + stretch.estimated
    and stretch.maybe_aboard == sure.maybe_aboard - stretch.estimated
}

// `picked` is the selected stop's position, if the route calls there.
fn stretch_at(position: Int, sure: Stretch, leaving: [LikelyRun], picked: Int?) -> Stretch {
  claim is_estimated(result, position, sure, leaving)

  estimated = leaving.sum(run => run.loads[position].estimated.sum())
  from_picked = if picked is some(from) and from < position {
    leaving.sum(run => run.loads[position].estimated[from])
  } else {
    0
  }

  peaks = leaving.map(run => Peak {
    riders: run.loads[position].likely(),
    minute: run.bus.minute_at(position),
  })

  Stretch {
    aboard: sure.aboard + estimated,
    from_selected_stop: sure.from_selected_stop + from_picked,
    estimated,
    estimated_from_selected_stop: from_picked,
    maybe_aboard: sure.maybe_aboard - estimated,
    fullest: peaks.filter(peak => peak.riders > 0).max_by(peak => (peak.riders, -peak.minute)),
  }
}
