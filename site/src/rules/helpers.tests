// Shorthand for the tests of the rules.
import ../city/lines { Route }
import ../city/stops { Stop }
import ./taps { Tap, Minute, parse_time }

pub fn at(time: Str) -> Minute { parse_time(time) else panic("that isn't a time") }

pub fn tap(card: Str, time: Str, route: Route, stop: Stop) -> Tap {
  position = route.position_of(stop) else panic("the route doesn't call there")
  Tap { card, minute: at(time), route, position }
}

pub type Card = ann | bo | cy

// A tap for a test to generate. There are few cards, so that most have several taps.
pub data Boarding { card: Card, minute: Minute, route: Route, position: u8 }

pub fn taps_from(boardings: [Boarding]) -> List<Tap> {
  boardings.map(it => Tap {
    card: it.card.name,
    minute: it.minute,
    route: it.route,
    position: Int(it.position) % it.route.calls().size,
  })
}
