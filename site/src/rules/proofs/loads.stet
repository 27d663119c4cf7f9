// The step toward proving that no bus is fuller than the one that the chart names.
part of loads

// A stretch tells its buses apart by the minute that they leave it.
proof fn one_bus_leaves_at_a_time(bus: Bus, position: Int, rides: [Ride], hour: Int?) {
  require 0 <= position < bus.route.calls().size - 1
  require hour is none or hour == bus.hour_at(position)
  claim load_on(bus, position, rides)
    == riders_at(bus.minute_at(position), position, rides_of(bus.route, rides), hour)

  if rides.size > 0 {
    one_bus_leaves_at_a_time(bus, position, rides[..rides.size - 1], hour)
    ride = rides[rides.size - 1]
    prove rides == rides[..rides.size - 1] + [ride]
    prove (bus_of(ride.tap) == bus)
      == (ride.tap.route == bus.route
        and bus_of(ride.tap).minute_at(position) == bus.minute_at(position))
  }
}
