// Lists the buses whose riders likely have to stand.
import ./buses { Bus }
import ./capacity { comfortable_load, seats }
import ./runs { Run }
import ./selection { Selection }

// A bus's figures, over the stretches that the selection keeps.
pub data CrowdedBus {
  bus: Bus,
  likely: Int,    // This is its highest likely load.
  position: Int,  // This is the first stop that it leaves with that load.
  at_least: Int,  // This is its highest "at least" load, which may be on another stretch.
  minutes: Int,   // These are the ones with riders likely standing.
}

// Whether the stretch from the stop at `position` is on the picked line, and leaves the picked stop
// in the picked hour.
spec fn is_kept(bus: Bus, position: Int, selection: Selection) -> Bool {
  if not 0 <= position < bus.route.calls().size - 1 { return false }
  if selection.line is some(line) and bus.route.line != line { return false }
  if selection.stop is some(stop) and bus.route.calls()[position].stop != stop { return false }
  if selection.hour is some(hour) { bus.leaves_in(hour, position) } else { true }
}

spec fn is_crowded_at(position: Int, run: Run, selection: Selection) -> Bool {
  is_kept(run.bus, position, selection) and run.loads[position].likely > 32
}

// The timetable's minutes on the crowded ones of a run's first `stretches`.
spec fn crowded_minutes(run: Run, stretches: Int, selection: Selection) -> Int {
  require 0 <= stretches <= run.loads.size

  calls = run.bus.route.calls()
  range_list(0, stretches).sum(it => if is_crowded_at(it, run, selection) {
    calls[it + 1].minutes - calls[it].minutes
  } else {
    0
  })
}

spec fn is_crowded(run: Run, selection: Selection) -> Bool {
  any position in 0..run.loads.size { is_crowded_at(position, run, selection) }
}

spec fn CrowdedBus.is_of(self, run: Run, selection: Selection) -> Bool {
  opaque

  @bus == run.bus
    and 0 <= @position < run.loads.size
    and is_crowded_at(@position, run, selection)
    and @likely == run.loads[@position].likely
    and (every position, load in run.loads {
      if is_kept(@bus, position, selection) {
        load.at_least <= @at_least
          and load.likely <= @likely
          and (position >= @position or load.likely < @likely)
      }
    })
    and (any position, load in run.loads {
      is_kept(@bus, position, selection) and load.at_least == @at_least
    })
    and @minutes == crowded_minutes(run, run.loads.size, selection)
}

spec fn may_come_before(a: CrowdedBus, b: CrowdedBus) -> Bool {
  if a.likely != b.likely { return a.likely > b.likely }
  if a.bus.departure != b.bus.departure { return a.bus.departure < b.bus.departure }
  if a.bus.route.line != b.bus.route.line {
    return a.bus.route.line.number < b.bus.route.line.number
  }

  a.bus.route.is_outbound or not b.bus.route.is_outbound
}

// There's a row for each crowded bus and no other, with that bus's own figures.
spec fn are_rows_of(rows: [CrowdedBus], runs: [Run], selection: Selection) -> Bool {
  rows.size == runs.count(run => is_crowded(run, selection))
    and (every row in rows {
      any run in runs { row.is_of(run, selection) }
    })
    and every run in runs {
      not is_crowded(run, selection) or any row in rows { row.is_of(run, selection) }
    }
}

pub fn crowded_buses(runs: [Run], selection: Selection) -> List<CrowdedBus> {
  claim are_rows_of(result, runs, selection)
  claim every i in 1..result.size { may_come_before(result[i - 1], result[i]) }

  var rows = List<CrowdedBus>()
  for at, run in runs {
    invariant are_rows_of(rows, runs[..at], selection)

    if row_for(run, selection) is some(row) { rows.push(row) }
  }

  rows.sorted_by(row => (-row.likely, row.bus.departure, row.bus.route.index()))
}

fn row_for(run: Run, selection: Selection) -> CrowdedBus? {
  claim (result is not none) == is_crowded(run, selection)
  claim if result is some(row) { row.is_of(run, selection) }

  (bus, loads) = (run.bus, run.loads)
  kept = List.filled_by(loads.size, it => it).filter(position => keeps(selection, bus, position))
  standing = kept.filter(position => loads[position].likely > seats)
  fullest = try standing.max_by(position => (loads[position].likely, -position))
  CrowdedBus {
    bus,
    likely: loads[fullest].likely,
    position: fullest,
    at_least: try kept.map(position => loads[position].at_least).max(),
    minutes: minutes_standing(run, selection),
  }
}

fn keeps(selection: Selection, bus: Bus, position: Int) -> Bool {
  require 0 <= position < bus.route.calls().size - 1
  claim result == is_kept(bus, position, selection)

  (selection.line is none or selection.line == bus.route.line)
    and (selection.stop is none or selection.stop == bus.route.stop_at(position))
    and (selection.hour is none or selection.hour == bus.hour_at(position))
}

fn minutes_standing(run: Run, selection: Selection) -> Int {
  claim result == crowded_minutes(run, run.loads.size, selection)

  var minutes = 0
  for position, load in run.loads {
    if load.likely > seats and keeps(selection, run.bus, position) {
      minutes += run.bus.route.minutes_between(position, position + 1)
    }
  }

  minutes
}

// A packed bus is one of the crowded ones too.
pub data Counts { crowded: Int, packed: Int }

pub fn count_over_limits(loads: [Int]) -> Counts {
  claim result.crowded == loads.count(it => it > 32) and result.packed == loads.count(it => it > 48)

  Counts {
    crowded: loads.count(it => it > seats),
    packed: loads.count(it => it > comfortable_load),
  }
}
