import ../city/lines { Line, Route }
import ../city/stops { Stop }
import ./helpers { DrawnGroups, at, commuters, crowded_morning, day_of, one_way, tap, taps_of }
import ./likely { likely_runs }
import ./taps { Tap }

fn list_of(taps: [Tap], selection: Selection = Selection {}) -> List<CrowdedBus> {
  crowded_buses(likely_runs(day_of(taps, 400).rides), selection)
}

// The highest likely load, the stop that it's from, the highest "at least" load and the minutes.
fn figures(taps: [Tap], selection: Selection = Selection {}) -> List<(Int, Stop, Int, Int)> {
  list_of(taps, selection: selection)
    .map(it => (it.likely, it.bus.route.stop_at(it.position), it.at_least, it.minutes))
}

test "a row's two highest loads can be on different stretches" {
  expect figures(crowded_morning) == [(55, :quarry_road, 45, 6)]
}

test "a picked stop keeps the stretch that leaves it, and a picked line its buses" {
  expect figures(crowded_morning, selection: Selection { stop: :quarry_road })
    == [(55, :quarry_road, 16, 3)]
  expect figures(crowded_morning, selection: Selection { line: :market }).size == 1
  none_kept = each(
    Selection { stop: :elm_cross },
    Selection { line: :crosstown },
    Selection { stop: :quarry_road, hour: 8 },
  )
  expect figures(crowded_morning, selection: none_kept).is_empty()
}

test "a bus is crowded with 33 riders, and a picked hour keeps the stretches that leave in it" {
  full = commuters(33, "07:45", :dunes)
  expect figures(full) == [(33, :highfield, 33, 23), (33, :dunes, 33, 23)]
  expect figures(full, selection: Selection { hour: 8 }) == [(33, :brickfields, 33, 6)]
  expect figures(commuters(32, "07:45", :dunes)).is_empty()
}

test "the minutes leave out the stretches between two crowds" {
  expect figures(one_way(33, "07:00", :highfield) + one_way(33, "07:09", :library))
    == [(33, :highfield, 33, 5)]
}

fn crowd(count: Size, time: Str, route: Route) -> List<Tap> {
  List.filled(count, tap("{time} {route.index()}", time, route, route.stop_at(0)))
}

test "the highest load is first, then the earlier bus of the day, the lower line and the left side" {
  in_order = [
    (34, "23:00", Line.eastside.inbound()),
    (33, "07:00", Line.eastside.inbound()),
    (33, "08:00", Line.ferry.inbound()),
    (33, "08:00", Line.market.outbound()),
    (33, "08:00", Line.market.inbound()),
    (33, "00:30", Line.crosstown.outbound()),
  ]
  runs = likely_runs(day_of(in_order.flat_map(it => crowd(it.0, it.1, it.2)), 400).rides)
  expect crowded_buses(each(runs, runs.reversed()), Selection {}).map(it => it.bus)
    == in_order.map(it => Bus { route: it.2, departure: at(it.1) })
}

test "a bus counts as packed with 49 riders, and as crowded too" {
  expect count_over_limits([32, 33, 48, 49]) == Counts { crowded: 3, packed: 1 }
}

test "a row says what its bus's run does, over the stops that are kept" (groups: DrawnGroups) {
  runs = likely_runs(day_of(taps_of(groups), 400).rides)
  for stop in [none, Stop.quarry_road, Stop.library] {
    for hour in [none, 4, 8, 27] {
      rows = crowded_buses(runs, Selection { stop, hour })
      for run in runs {
        visits = run.visits()
        var likely = 0, at_least = 0, minutes = 0, position = 0
        for i, it in visits[..visits.size - 1] {
          if stop is not none and stop != it.stop { continue }
          if hour is not none and hour != (it.minute / 60).clamp(4, 27) { continue }
          if it.likely > likely { (likely, position) = (it.likely, i) }
          if it.likely > 32 { minutes += visits[i + 1].minute - it.minute }
          at_least = max(at_least, it.at_least)
        }

        row = CrowdedBus { bus: run.bus, likely, position, at_least, minutes }
        expect rows.filter(it => it.bus == run.bus) == [row].filter(it => it.likely > 32)
      }
    }
  }
}
