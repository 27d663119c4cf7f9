// What a card reader records: who boarded which route, where and when. It never sees an exit.
import ../city/lines { Route }
import ../city/stops { Stop }

// A service day runs from 04:00 to 04:00, so a ride home after midnight belongs to the evening
// before. Times count from the first midnight, which makes 00:30 the minute 1470.
pub const first_hour = 4
pub const last_hour = 27

pub type Minute = Int where first_hour * 60 <= it < (last_hour + 1) * 60

pub data Tap { card: Text, minute: Minute, route: Route, position: Size }
  where position < route.calls().size

pub fn Tap.stop(self) -> Stop { @route.stop_at(@position) }

pub fn Tap.hour(self) -> Int { @minute / 60 }

// When the bus that was boarded reaches another position on its route.
pub fn Tap.arrival_at(self, position: Int) -> Int {
  claim result - @minute == @route.calls()[position].minutes - @route.calls()[@position].minutes

  @minute + @route.minutes_between(@position, position)
}

// Nobody gets off before they got on.
pub proof fn later_stop_is_reached_later(tap: Tap, position: Int) {
  require tap.position < position < tap.route.calls().size
  claim tap.arrival_at(position) > tap.minute
}

// A tap on a service that isn't one of the town's lines, such as the train. It's a clue to the
// card's other rides, and never a ride itself.
pub data OtherTap { card: Text, minute: Minute, line: Text, toward: Text, place: Place }

// The name of a place that isn't a stop only tells one boarding from another, as `toward` does.
pub type Place = town_stop(Stop) | elsewhere(name: Text)

pub type AnyTap = on_town_line(Tap) | on_other_line(OtherTap)

pub fn AnyTap.card(self) -> Str {
  match self {
    :on_town_line(tap) => tap.card
    :on_other_line(tap) => tap.card
  }
}

pub fn AnyTap.minute(self) -> Minute {
  match self {
    :on_town_line(tap) => tap.minute
    :on_other_line(tap) => tap.minute
  }
}

// This is none if the tap wasn't at one of the town's stops.
pub fn AnyTap.stop(self) -> Stop? {
  match self {
    :on_town_line(tap) => tap.stop()
    :on_other_line(tap) => if tap.place is :town_stop(stop) { stop } else { none }
  }
}

pub fn on_town_lines(taps: [Tap]) -> List<AnyTap> { taps.map(tap => AnyTap.on_town_line(tap)) }

pub fn clock_time(minute: Int) -> Text {
  "{(minute / 60 % 24).zero_pad(2)}:{(minute % 60).zero_pad(2)}"
}

// Reads a time such as "07:45". Half past midnight can be "00:30" or, as timetables have it,
// "24:30". Any seconds, as in "07:45:59", are checked and dropped.
pub fn parse_time(text: Str) -> Minute? {
  (hour_text, some(rest)) = text.cut(':') else return none
  (minute_text, second_text) = rest.cut(':')
  if not 1 <= hour_text.size <= 2 { return none }
  hour = try hour_text.parse_digits(10)
  minute = try parse_sixtieths(minute_text)
  if second_text is some(seconds) and parse_sixtieths(seconds) is none { return none }
  Minute.of((if hour < first_hour { hour + 24 } else { hour }) * 60 + minute)
}

// Minutes and seconds both have two digits, from 00 to 59.
fn parse_sixtieths(text: Str) -> Int? {
  if text.size != 2 { return none }
  number = try text.parse_digits(10)
  if number < 60 { number } else { none }
}

expect parse_time("7:45") == 465 and parse_time("04:00") == 240
expect parse_time("00:30") == 1470 and parse_time("24:30") == 1470 and clock_time(1470) == "00:30"

test "what isn't a time is refused" {
  expect parse_time(each("", "7", "7:5", "07:60", "28:00", "-7:45", "7:45pm", "007:45")) is none
}

test "a time reads back as it was written" (minute: Minute) {
  expect parse_time(clock_time(minute)) == minute
}

test "seconds are dropped, and never rounded" {
  for minute in 240..1680 {
    for second in 0..60 {
      expect parse_time("{clock_time(minute)}:{second.zero_pad(2)}") == Minute.of(minute)
    }
  }

  expect parse_time("7:45:30") == 465 and parse_time("27:59:59") == 1679
}

test "seconds are two digits from 00 to 59, after a time that's good without them" {
  expect parse_time("07:00:" + each("60", "5", "", "00.5", "000", "+5", "-0", " 5", "00:00"))
    is none
  expect parse_time(each("", ":00", "7:", "7:5", "07:60", "28:00", "007:45") + ":00") is none
}
