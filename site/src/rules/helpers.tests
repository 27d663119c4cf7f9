// Shorthand for the tests of the rules.
import ../city/lines { Route }
import ../city/stops { Stop }
import ./taps { Tap, Minute, parse_time }

pub fn at(time: Str) -> Minute { parse_time(time) else panic("that isn't a time") }

pub fn tap(card: Str, time: Str, route: Route, stop: Stop) -> Tap {
  position = route.position_of(stop) else panic("the route doesn't call there")
  Tap { card, minute: at(time), route, position }
}
