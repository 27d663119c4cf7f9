// The steps toward proving that the chart adds up its buses.
part of likely_chart

proof fn leaving_runs_are_true(
  route: Route,
  position: Int,
  hour: Int?,
  runs: [Run],
  rides: [Ride],
) {
  require 0 <= position < route.calls().size - 1 and every run in runs { is_likely_run(run, rides) }
  claim every run in runs.filter(run => is_leaving(run, route, position, hour)) {
    is_likely_run(run, rides) and position < run.loads.size
  }

  if runs.size > 0 {
    leaving_runs_are_true(route, position, hour, runs[..runs.size - 1], rides)
  }
}

proof fn estimates_add_up(position: Int, runs: [Run], rides: [Ride]) {
  require every run in runs { is_likely_run(run, rides) and 0 <= position < run.loads.size }

  spec estimated = runs.sum(run => run.loads[position].estimated.sum())
  claim 0 <= estimated <= runs.sum(run => maybe_on(run.bus, position, rides))
  claim runs.sum(run => run.loads[position].likely)
    == runs.sum(run => load_on(run.bus, position, rides)) + estimated

  if runs.size > 0 {
    estimates_add_up(position, runs[..runs.size - 1], rides)
    likely_load_is_possible(runs[runs.size - 1], position, rides)
  }
}

proof fn buses_add_up(route: Route, position: Int, hour: Int?, runs: [Run], rides: [Ride]) {
  require 0 <= position < route.calls().size - 1 and runs.all_distinct(run => run.bus)
  require every ride in rides {
    any run in runs { run.bus == bus_of(ride.tap) }
  }

  spec leaving = runs.filter(run => is_leaving(run, route, position, hour))
  spec on_route = rides.filter(ride => ride.tap.route == route)
  claim leaving.sum(run => load_on(run.bus, position, rides))
    == on_route.count(ride => rides_on(ride, position, hour))
  claim leaving.sum(run => maybe_on(run.bus, position, rides))
    == on_route.count(ride => may_ride_on(ride, position, hour))

  if rides.size > 0 {
    (others, ride) = (rides[..rides.size - 1], rides[rides.size - 1])
    buses_add_up(route, position, hour, runs, others)
    prove rides == others + [ride]
    one_more_ride(position, leaving, others, ride)
    one_run_has(bus_of(ride.tap), route, position, hour, runs)
    bus = bus_of(ride.tap)
    prove any run in runs { run.bus == bus }
    is_in = bus.route == route and if hour is some(it) { bus.leaves_in(it, position) } else { true }
    prove leaving.count(run => run.bus == bus) == Int(is_in)
    one_ride(ride, route, position, hour)
    one_more_on_route(route, position, hour, rides)
    prove leaving.sum(run => load_on(run.bus, position, rides))
      == leaving.sum(run => load_on(run.bus, position, others + [ride]))
    prove leaving.sum(run => maybe_on(run.bus, position, rides))
      == leaving.sum(run => maybe_on(run.bus, position, others + [ride]))
  }
}

proof fn one_more_on_route(route: Route, position: Int, hour: Int?, rides: [Ride]) {
  require rides.size > 0 and 0 <= position < route.calls().size - 1

  spec ride = rides[rides.size - 1]
  spec before = rides[..rides.size - 1].filter(it => it.tap.route == route)
  spec after = rides.filter(it => it.tap.route == route)
  claim after.count(it => rides_on(it, position, hour))
    == before.count(it => rides_on(it, position, hour))
      + Int(ride.tap.route == route and rides_on(ride, position, hour))
  claim after.count(it => may_ride_on(it, position, hour))
    == before.count(it => may_ride_on(it, position, hour))
      + Int(ride.tap.route == route and may_ride_on(ride, position, hour))

  prove rides == rides[..rides.size - 1] + [ride]
  prove after == if ride.tap.route == route { before + [ride] } else { before }
}

proof fn one_ride(ride: Ride, route: Route, position: Int, hour: Int?) {
  require 0 <= position < route.calls().size - 1

  spec bus = bus_of(ride.tap)
  spec is_in = bus.route == route
    and if hour is some(it) { bus.leaves_in(it, position) } else { true }
  claim (ride.tap.route == route and rides_on(ride, position, hour))
    == (is_in and load_on(bus, position, [ride]) == 1)
  claim (ride.tap.route == route and may_ride_on(ride, position, hour))
    == (is_in and maybe_on(bus, position, [ride]) == 1)
}

proof fn one_more_ride(position: Int, runs: [Run], others: [Ride], ride: Ride) {
  spec own = runs.count(run => run.bus == bus_of(ride.tap))
  claim runs.sum(run => load_on(run.bus, position, others + [ride]))
    == runs.sum(run => load_on(run.bus, position, others))
      + if load_on(bus_of(ride.tap), position, [ride]) == 1 { own } else { 0 }
  claim runs.sum(run => maybe_on(run.bus, position, others + [ride]))
    == runs.sum(run => maybe_on(run.bus, position, others))
      + if maybe_on(bus_of(ride.tap), position, [ride]) == 1 { own } else { 0 }

  if runs.size > 0 { one_more_ride(position, runs[..runs.size - 1], others, ride) }
}

proof fn one_run_has(bus: Bus, route: Route, position: Int, hour: Int?, runs: [Run]) {
  require 0 <= position < route.calls().size - 1 and runs.all_distinct(run => run.bus)
  claim runs.filter(run => is_leaving(run, route, position, hour)).count(run => run.bus == bus)
    == Int(any run in runs { run.bus == bus and is_leaving(run, route, position, hour) })

  if runs.size > 0 {
    one_run_has(bus, route, position, hour, runs[..runs.size - 1])
  }
}
