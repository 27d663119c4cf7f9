import ./helpers { DrawnTap, at, clerk, day_of, tap, taps_from, visitor }

const southbound = Line.ferry.outbound()

// This rider takes the 07:45 from Pinecrest, which leaves Central at 07:56 and the Fish Market at
// 08:01.
const sailor = [
  tap("sailor", "07:51", southbound, :linden_park),
  tap("sailor", "18:02", Line.ferry.inbound(), :ferry_quay),
]

const rides = day_of(clerk("a") + clerk("b") + visitor("c") + sailor, 400).rides

test "riders are aboard from their tap to their exit, or for one stop if that's unknown" {
  stretches = along(southbound, rides, Selection { stop: :linden_park })
  expect stretches.map(it => it.aboard) == [3, 2, 3, 3, 1, 1, 1, 0]
  expect stretches.map(it => it.from_selected_stop) == [0, 0, 1, 1, 1, 1, 1, 0]
  expect stretches.map(it => it.maybe_aboard) == [0, 1, 1, 1, 1, 1, 1, 1]
}

test "the fullest bus counts only those who were on it together" {
  stretches = along(southbound, rides, Selection {})
  expect stretches[2].fullest == Peak { riders: 2, minute: at("08:06") }
  expect stretches[7].fullest is none
}

test "an hour takes in the buses that leave each stop during it" {
  expect along(southbound, rides, Selection { hour: 7 }).map(it => it.aboard)
    == [0, 0, 1, 1, 1, 1, 0, 0]
  expect along(southbound, rides, Selection { hour: 8 }).map(it => it.aboard)
    == [3, 2, 2, 2, 0, 0, 1, 0]
}

test "an hour narrows those who are maybe aboard, and those from the selected stop" {
  // The visitor's bus is on the road from 08:00 to 08:21.
  early = along(southbound, rides, Selection { stop: :linden_park, hour: 7 })
  expect early.map(it => it.maybe_aboard) == [0, 0, 0, 0, 0, 0, 0, 0]
  expect early.map(it => it.from_selected_stop) == [0, 0, 1, 1, 1, 1, 0, 0]
  expect early[2].fullest == Peak { riders: 1, minute: at("07:51") }
  expect along(southbound, rides, Selection { hour: 8 }).map(it => it.maybe_aboard)
    == [0, 1, 1, 1, 1, 1, 1, 1]
}

test "an unknown ride is aboard from its own stop to the next, and maybe aboard only after that" {
  lone = day_of([tap("a", "07:56", southbound, :central)], 400).rides
  expect along(southbound, lone, Selection {}).map(it => it.aboard) == [0, 0, 0, 0, 1, 0, 0, 0]
  expect along(southbound, lone, Selection {}).map(it => it.maybe_aboard)
    == [0, 0, 0, 0, 0, 1, 1, 1]
  expect along(southbound, lone, Selection { hour: 8 }).map(it => it.maybe_aboard)
    == [0, 0, 0, 0, 0, 0, 1, 1]
}

test "a tap at a route's last stop loads nothing" {
  lone = day_of([tap("a", "08:21", southbound, :lighthouse)], 400).rides
  load = line_load(:ferry, lone, Selection {})
  expect (load.outbound + load.inbound).all(it => it.aboard == 0 and it.maybe_aboard == 0)
  expect load.fullest() is none
}

test "of two buses that are as full, the earlier is named" {
  expect along(southbound, day_of(clerk("a") + sailor, 400).rides, Selection {})[2].fullest
    == Peak { riders: 1, minute: at("07:51") }
}

test "a line's fullest bus can be going either way" {
  // The clerks go out together, and this rider joins them for the way back.
  joiner = [
    tap("j", "12:09", southbound, :museum),
    tap("j", "17:10", Line.ferry.inbound(), :central),
  ]
  expect line_load(:ferry, day_of(clerk("a") + clerk("b") + joiner, 400).rides, Selection {})
      .fullest()
    == Fullest {
      route: Line.ferry.inbound(),
      position: 4,
      peak: Peak { riders: 3, minute: at("17:10") },
    }

  expect line_load(:ferry, rides, Selection { hour: 8 }).fullest()
    == Fullest { route: southbound, position: 0, peak: Peak { riders: 3, minute: at("08:00") } }
  expect line_load(:ferry, rides, Selection { hour: 12 }).fullest() is none
}

test "the load is everyone who got on, less everyone who got off" (drawn: List<DrawnTap>) {
  day = day_of(taps_from(drawn), 1000)
  for route in lines.routes {
    on_route = day.rides.filter(ride => ride.tap.route == route)
    var aboard = 0, maybe_aboard = 0
    for position, stretch in along(route, day.rides, Selection {}) {
      lost = on_route.count(ride => ride.tap.position == position - 1 and ride.exit is :unknown(_))
      aboard += on_route.count(ride => ride.tap.position == position)
      aboard -= on_route.count(ride => ride.exit == :inferred(position)) + lost
      maybe_aboard += lost
      expect (stretch.aboard, stretch.maybe_aboard) == (aboard, maybe_aboard)
    }
  }
}
