// Lists the buses whose riders likely have to stand.
import ./likely { LikelyRun }
import ./loads { Bus, comfortable_load, seats }
import ./selection { Selection }

// A bus's figures, over the stretches that the selection keeps.
pub data CrowdedBus {
  bus: Bus,
  likely: Int,    // This is its highest likely load.
  position: Int,  // This is the first stop that it leaves with that load.
  at_least: Int,  // This is its highest "at least" load, which may be on another stretch.
  minutes: Int,   // These are the ones with riders likely standing.
}

// Whether the stretch from the stop at `position` is on the picked line, and leaves the picked stop
// in the picked hour.
spec fn is_kept(bus: Bus, position: Int, selection: Selection) -> Bool {
  if selection.line is some(line) and bus.route.line != line { return false }
  if selection.stop is some(stop) and bus.route.calls()[position].stop != stop { return false }
  if selection.hour is some(hour) { bus.hour_at(position) == hour } else { true }
}

spec fn is_crowded_at(position: Int, run: LikelyRun, selection: Selection) -> Bool {
  is_kept(run.bus, position, selection) and run.loads[position].likely() > 32
}

spec fn is_crowded(run: LikelyRun, selection: Selection) -> Bool {
  any position in 0..run.loads.size { is_crowded_at(position, run, selection) }
}

spec fn CrowdedBus.is_of(self, run: LikelyRun, selection: Selection) -> Bool {
  @bus == run.bus
    and 0 <= @position < run.loads.size
    and is_crowded_at(@position, run, selection)
    and @likely == run.loads[@position].likely()
    and (every position, load in run.loads {
      if is_kept(@bus, position, selection) {
        load.at_least <= @at_least
          and load.likely() <= @likely
          and (position >= @position or load.likely() < @likely)
      }
    })
    and (any position, load in run.loads {
      is_kept(@bus, position, selection) and load.at_least == @at_least
    })
    and @minutes
      == range_list(0, run.loads.size)
        .filter(position => is_crowded_at(position, run, selection))
        .sum(position => @bus.route.minutes_between(position, position + 1))
}

spec fn may_come_before(a: CrowdedBus, b: CrowdedBus) -> Bool {
  if a.likely != b.likely { return a.likely > b.likely }
  if a.bus.departure != b.bus.departure { return a.bus.departure < b.bus.departure }
  if a.bus.route.line != b.bus.route.line {
    return a.bus.route.line.number < b.bus.route.line.number
  }

  a.bus.route.is_outbound or not b.bus.route.is_outbound
}

pub fn crowded_buses(runs: [LikelyRun], selection: Selection) -> List<CrowdedBus> {
  // There's a row for each crowded bus and no other, with that bus's own figures.
  claim result.size == runs.count(run => is_crowded(run, selection))
  claim every row in result {
    any run in runs { row.is_of(run, selection) }
  }

  claim every run in runs {
    if is_crowded(run, selection) {
      any row in result { row.is_of(run, selection) }
    }
  }

  claim every i in 1..result.size { may_come_before(result[i - 1], result[i]) }

  rows = runs.filter_map(run => row_for(run, selection))
  rows.sorted_by(row => (-row.likely, row.bus.departure, row.bus.route.index()))
}

fn row_for(run: LikelyRun, selection: Selection) -> CrowdedBus? {
  claim (result is not none) == is_crowded(run, selection)
  claim if result is some(row) { row.is_of(run, selection) }

  (bus, loads) = (run.bus, run.loads)
  kept = List
    .filled_by(loads.size, position => position)
    .filter(
      position => (selection.line is none or selection.line == bus.route.line)
        and (selection.stop is none or selection.stop == bus.route.stop_at(position))
        and (selection.hour is none or selection.hour == bus.hour_at(position))
    )
  standing = kept.filter(position => loads[position].likely() > seats)
  fullest = try standing.max_by(position => (loads[position].likely(), -position))
  CrowdedBus {
    bus,
    likely: loads[fullest].likely(),
    position: fullest,
    at_least: try kept.map(position => loads[position].at_least).max(),
    minutes: standing.sum(position => bus.route.minutes_between(position, position + 1)),
  }
}

// A packed bus is one of the crowded ones too.
pub data Counts { crowded: Int, packed: Int }

pub fn count_over_limits(loads: [Int]) -> Counts {
  claim result.crowded == loads.count(it => it > 32) and result.packed == loads.count(it => it > 48)

  Counts {
    crowded: loads.count(it => it > seats),
    packed: loads.count(it => it > comfortable_load),
  }
}
