// Shorthand for making taps, and files of them. The tests that open the page use it too.
import ../city/lines { Line, Route }
import ../city/stops { Stop }
import ./day { Day }
import ./files/tap_file { TapFile, read_taps }
import ./taps { AnyTap, Minute, OtherTap, Place, Tap, clock_time, on_town_lines, parse_time }

pub fn at(time: Str) -> Minute { parse_time(time) else panic("that isn't a time") }

pub fn tap(card: Str, time: Str, route: Route, stop: Stop) -> Tap {
  position = route.position_of(stop) else panic("the route doesn't call there")
  Tap { card, minute: at(time), route, position }
}

pub fn other_tap(card: Str, time: Str, line: Str, place: Place) -> AnyTap {
  :on_other_line(OtherTap { card, minute: at(time), line, toward: "", place })
}

// A day with no taps on other lines.
pub fn day_of(taps: [Tap], walk: Int) -> Day { Day(on_town_lines(taps), walk) }

pub const header = "card,time,line,toward,stop\n"

// The taps as a file has them, below its header.
pub fn as_rows(taps: [Tap]) -> List<Text> {
  taps.map(it => {
    (line, toward) = (it.route.line.number, it.route.terminus().label)
    "{it.card},{clock_time(it.minute)},{line},{toward},{it.stop().label}\n"
  })
}

pub fn town_taps(file: TapFile) -> List<Tap> {
  file.taps.filter_map(it => if it is :on_town_line(tap) { some(tap) } else { none })
}

pub fn taps_in(text: Str) -> List<Tap> { town_taps(read_taps(text)) }

pub fn refusal(text: Str) -> Text {
  _ = read_taps(text) catch e { return e.reason }
  "accepted"
}

pub type Card = ann | bo | cy

// A tap for a test to generate. There are few cards, so that most have several taps.
pub data DrawnTap { card: Card, minute: Minute, route: Route, position: u8 }

pub fn taps_from(drawn: [DrawnTap]) -> List<Tap> {
  drawn.map(it => Tap {
    card: it.card.name,
    minute: it.minute,
    route: it.route,
    position: Int(it.position) % it.route.calls().size,
  })
}

// Highfield to the Hospital in the morning, changing at Old Market, and back the same way.
pub fn nurse(card: Str) -> List<Tap> {
  [
    tap(card, "07:00", Line.market.outbound(), :highfield),
    tap(card, "07:19", Line.crosstown.outbound(), :old_market),
    tap(card, "17:03", Line.crosstown.inbound(), :hospital),
    tap(card, "17:27", Line.market.inbound(), :old_market),
  ]
}

// Pinecrest to Central and back, on one bus each way.
pub fn clerk(card: Str) -> List<Tap> {
  [
    tap(card, "08:00", Line.ferry.outbound(), :pinecrest),
    tap(card, "17:10", Line.ferry.inbound(), :central),
  ]
}

// One ride from Pinecrest, to nobody knows where.
pub fn visitor(card: Str) -> List<Tap> { [tap(card, "08:00", Line.ferry.outbound(), :pinecrest)] }

// Cards that ride line 3 from Highfield to `stop` at `time`, and come home from there at 17:00.
pub fn commuters(count: Size, time: Str, stop: Stop) -> List<Tap> {
  List.filled_by(count, i => "{stop.name} {time} {i}").flat_map(card => [
    tap(card, time, Line.market.outbound(), :highfield),
    tap(card, "17:00", Line.market.inbound(), stop),
  ])
}

// Cards that tap once, on line 3 toward Dunes.
pub fn one_way(count: Size, time: Str, stop: Stop) -> List<Tap> {
  List.filled_by(count, i => tap("once {stop.name} {time} {i}", time, Line.market.outbound(), stop))
}

// The 07:00 to Dunes has six commuters, and 49 riders who are never seen again.
pub const crowded_morning = commuters(2, "07:00", :elm_cross)
  + commuters(3, "07:00", :old_market)
  + commuters(1, "07:00", :dunes)
  + one_way(39, "07:00", :highfield)
  + one_way(10, "07:03", :quarry_road)

// Cards for a test to generate, which board line 3 together and may be seen going back. They have
// few stops and times, so that they share patterns and buses. The times are round 08:00, and at
// both ends of the day.
pub data DrawnGroup { cards: u8, time: u8, is_outbound: Bool, from: u8, back_from: u8? }
pub type DrawnGroups = List<DrawnGroup> where it.size <= 10

pub fn taps_of(groups: [DrawnGroup]) -> List<Tap> {
  times = ["07:50", "07:58", "08:05", "08:20", "04:00", "03:59"]
  var taps = List<Tap>()
  for i, it in groups {
    route = Route { line: :market, is_outbound: it.is_outbound }
    back = Route { line: :market, is_outbound: not it.is_outbound }
    for number in 0..=Int(it.cards) % 40 {
      (card, minute) = ("{i} {number}", at(times[Int(it.time) % times.size]))
      taps.push(Tap { card, minute, route, position: [0, 1, 5, 8][Int(it.from) % 4] })
      if it.back_from is some(stop) {
        taps.push(Tap { card, minute: at("17:00"), route: back, position: Int(stop) % 9 })
      }
    }
  }

  taps
}
