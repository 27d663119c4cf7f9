// Turns one row of a file into a tap, or says what's wrong with it.
import csv
import ../../city/lines { Line }
import ../../city/stops { Stop }
import ../quoting { quoted }
import ../spaces { trim_spaces }
import ../taps { AnyTap, OtherTap, Place, Tap, parse_time }

pub const columns: List<Text> = ["card", "time", "line", "toward", "stop"]

// What's wrong with a file, as a sentence for the person who opened it.
pub data Unreadable { reason: Text }

// The reader is at the row, and has all of the columns.
pub fn tap_from_row(reader: csv.Reader) -> AnyTap {
  // A spreadsheet's mark can hide more spaces.
  card = trim_spaces(csv.unescape_formula(cell(reader, "card")))
  if card.is_empty() { fail Unreadable { reason: "the card is blank." } }

  time = cell(reader, "time")
  minute = parse_time(time)
    else fail Unreadable { reason: "{quoted(time)} isn't a time such as 07:45." }

  name = cell(reader, "line")
  if name.is_empty() { fail Unreadable { reason: "the line is blank." } }
  line = Line.all.first_where(it => name.to_int() == it.number) else {
    (toward, place) = (cell(reader, "toward").lower_ascii(), place_named(cell(reader, "stop")))
    return :on_other_line(OtherTap { card, minute, line: name, toward, place })
  }

  (toward, stop) = (stop_named(cell(reader, "toward")), stop_named(cell(reader, "stop")))
  both_ways = [line.outbound(), line.inbound()]
  route = both_ways.first_where(it => it.terminus() == toward)
    else fail Unreadable { reason: "line {line.number} doesn't end at {toward.label}." }
  position = route.position_of(stop)
    else fail Unreadable { reason: "line {line.number} doesn't call at {stop.label}." }

  :on_town_line(Tap { card, minute, route, position })
}

fn cell(reader: csv.Reader, column: Str) -> Str {
  reader.get(column) else panic("the header was checked")
}

fn place_named(name: Str) -> Place {
  stop = Stop.all.first_where(it => it.label.equals_no_case_ascii(name))
    else return :elsewhere(name.lower_ascii())
  :town_stop(stop)
}

fn stop_named(name: Str) -> Stop {
  :town_stop(stop) = place_named(name)
    else fail Unreadable { reason: "there's no stop called {quoted(name)}." }
  stop
}
