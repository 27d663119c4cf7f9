import ../city/lines { Line }
import ./helpers { DrawnGroups, at, commuters, crowded_morning, day_of, one_way, taps_of }
import ./likely { likely_runs }
import ./loads { line_load }
import ./taps { Tap }

fn chart(taps: [Tap], selection: Selection) -> LineLoad {
  rides = day_of(taps, 400).rides
  with_estimates(line_load(:market, rides, selection), likely_runs(rides), selection)
}

test "estimated riders move from maybe aboard to aboard, and count for the stop they came from" {
  stretches = chart(crowded_morning, Selection { stop: :highfield }).outbound
  expect stretches.map(it => it.aboard) == [45, 55, 30, 30, 8, 8, 8, 8]
  expect stretches.map(it => it.estimated) == [0, 39, 26, 26, 7, 7, 7, 7]
  expect stretches.map(it => it.maybe_aboard) == [0, 0, 23, 23, 42, 42, 42, 42]
  expect stretches.map(it => it.from_selected_stop) == [45, 45, 30, 30, 8, 8, 8, 8]

  // Those from Quarry Road have no pattern.
  later = chart(crowded_morning, Selection { stop: :quarry_road }).outbound
  expect later.map(it => it.from_selected_stop) == [0, 10, 0, 0, 0, 0, 0, 0]
}

test "an hour takes in the estimated riders on the buses that leave each stop during it" {
  // The 07:45 leaves Brickfields at 08:02.
  taps = commuters(1, "07:45", :dunes) + one_way(3, "07:45", :highfield)
  expect chart(taps, Selection { hour: 7 }).outbound.map(it => it.aboard)
    == [4, 4, 4, 4, 4, 4, 0, 0]
  expect chart(taps, Selection { hour: 8 }).outbound.map(it => it.aboard)
    == [0, 0, 0, 0, 0, 0, 4, 4]
}

test "of two buses that are likely as full, the earlier is named, and an empty one never is" {
  taps = commuters(1, "07:15", :library) + one_way(1, "07:00", :highfield)
  stretches = chart(taps, Selection {}).outbound
  expect stretches[1].fullest == Peak { riders: 1, minute: at("07:03") }
  expect stretches[3].fullest is none
}

test "the chart adds up its buses' likely loads, and its stops' shares add up to it" (
  groups: DrawnGroups,
) {
  rides = day_of(taps_of(groups), 400).rides
  runs = likely_runs(rides)
  route = Line.market.outbound()
  for hour in [none, 4, 7, 8, 27] {
    by_stop = route.calls().map(call => {
      selection = Selection { stop: call.stop, hour }
      with_estimates(line_load(:market, rides, selection), runs, selection).outbound
    })

    for position, stretch in by_stop[0] {
      leaving = runs
        .filter(
          run => run.bus.route == route and (hour is none or hour == run.bus.hour_at(position))
        )
        .map(run => run.visits()[position].likely)
      expect stretch.aboard == leaving.sum() and stretch.maybe_aboard >= 0
      expect (stretch.fullest?.riders else 0) == (leaving.max() else 0)
      expect by_stop.sum(it => it[position].from_selected_stop) == stretch.aboard
      expect by_stop.sum(it => it[position].estimated_from_selected_stop) == stretch.estimated
    }
  }
}
