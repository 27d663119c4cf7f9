import ../city/lines { Line }
import ./helpers {
  DrawnGroups, DrawnTap, at, commuters, crowded_morning, day_of, one_way, taps_from, taps_of,
}
import ./taps { Tap }

fn runs_of(taps: [Tap], walk: Int = 400) -> List<Run> { likely_runs(day_of(taps, walk).rides) }

fn visits_to_dunes(time: Str, runs: [Run]) -> List<Visit> {
  bus = Bus { route: Line.market.outbound(), departure: at(time) }
  (runs.first_where(run => run.bus == bus) else panic("nobody boarded that bus")).visits()
}

test "riders with unknown exits get off as their pattern does, or after one stop if there's none" {
  runs = runs_of(crowded_morning)
  visits = visits_to_dunes("07:00", runs)
  expect visits.map(it => it.on) == [45, 10, 0, 0, 0, 0, 0, 0, 0]
  expect visits.map(it => it.likely_off) == [0, 0, 25, 0, 22, 0, 0, 0, 8]
  expect visits.map(it => it.at_least) == [45, 16, 4, 4, 1, 1, 1, 1, 0]
  expect visits.map(it => it.likely) == [45, 55, 30, 30, 8, 8, 8, 8, 0]
  expect without_pattern(runs) == 10
}

test "a bus follows its own hour's pattern, unless that has fewer than five rides" {
  (count, likely) = each((5, 9), (4, 6))
  runs =
    runs_of(crowded_morning + commuters(count, "08:00", :dunes) + one_way(4, "07:58", :highfield))
  old_market = visits_to_dunes("08:00", runs)[4]
  expect (old_market.at_least, old_market.likely) == (count, likely)
  expect visits_to_dunes("07:00", runs) == visits_to_dunes("07:00", runs_of(crowded_morning))
}

test "a tap at a route's last stop isn't on, off, aboard or without a pattern" {
  runs = runs_of(crowded_morning + one_way(3, "07:23", :dunes))
  expect visits_to_dunes("07:00", runs) == visits_to_dunes("07:00", runs_of(crowded_morning))
  expect without_pattern(runs) == 10
}

// The slow model, from the rules in README.md.
fn model_pattern(bus: Bus, from: Int, rides: [Ride]) -> List<Ride> {
  all_day = rides.filter(
    it => it.tap.route == bus.route and it.tap.position == from and it.exit_position() is not none
  )
  in_hour = all_day.filter(it => bus_of(it.tap).hour_at(from) == bus.hour_at(from))
  if in_hour.size < 5 { all_day } else { in_hour }
}

fn model_likely(bus: Bus, position: Int, rides: [Ride]) -> Int {
  var load = 0
  for from in 0..=position {
    boarded = rides.filter(it => it.tap.position == from and bus_of(it.tap) == bus)
    unknown = boarded.count(it => it.exit_position() is none)
    load += boarded.count(it => it.exit_position() is some(exit) and exit > position)
    pattern = model_pattern(bus, from, rides)
    if from == position {
      load += unknown
    } else if not pattern.is_empty() {
      shares = unknown * pattern.count(it => it.exit_position() is some(exit) and exit > position)
      load += shares / pattern.size + Int(2 * (shares % pattern.size) >= pattern.size)
    }
  }

  load
}

fn expect_model_agrees(rides: [Ride]) {
  runs = likely_runs(rides)
  for run in runs {
    visits = run.visits()
    on_bus = rides.filter(it => bus_of(it.tap) == run.bus and it.tap.position < visits.size - 1)
    for position, it in visits[..visits.size - 1] {
      expect it.likely == model_likely(run.bus, position, rides)
      maybe = on_bus.count(ride => ride.tap.position < position and ride.exit is :unknown(_))
      expect it.at_least <= it.likely <= it.at_least + maybe
    }

    expect visits.all(it => it.likely_off >= 0)
    expect visits.sum(it => it.likely_off) == on_bus.size and visits.sum(it => it.on) == on_bus.size
  }

  expect without_pattern(runs) == rides.count(
    it => it.exit is :unknown(_)
      and it.tap.stop() != it.tap.route.terminus()
      and model_pattern(bus_of(it.tap), it.tap.position, rides).is_empty()
  )
}

test "a slow model agrees on crowds that share buses and hours" (groups: DrawnGroups) {
  expect_model_agrees(day_of(taps_of(groups), 400).rides)
}

test "a slow model agrees on taps all over town" (drawn: List<DrawnTap>) {
  expect_model_agrees(day_of(taps_from(drawn), 1000).rides)
}
