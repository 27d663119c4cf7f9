// Reads taps from a CSV file, and writes rides to one.
import csv
import ../city/lines { Line }
import ../city/stops { Stop }
import ./day { Ride }
import ./taps { Tap, clock_time, parse_time }

pub const columns: List<Text> = ["card", "time", "line", "toward", "stop"]

// What's wrong with a file, as a sentence for the person who opened it.
pub data Unreadable { reason: Text }

const most_quoted_characters = 40

// A cell can be as long as the file, and a notice has to fit on the screen.
fn quoted(cell_text: Str) -> Text {
  start = cell_text.first_chars(most_quoted_characters)
  if start == cell_text { "“{start}”" } else { "“{start}…”" }
}

// One bad row refuses the whole file. Skipping it would leave the totals short of the file's taps.
pub fn read_taps(text: Str) -> List<Tap> {
  taps = read_rows(text) catch e {
    match e {
      Unreadable(problem) => fail problem
      csv.ParseError(problem) => fail Unreadable { reason: "It isn't valid CSV ({problem})." }
    }
  }

  if taps.is_empty() { fail Unreadable { reason: "It has no taps." } }
  taps
}

fn read_rows(text: Str) -> List<Tap> {
  var taps = List<Tap>()
  if text.is_blank() { return taps }

  var reader = csv.named_reader(text, csv.guess_separator(text))
  reader.rename_columns(name => name.trim().lower_ascii())
  if columns.first_where(name => not reader.names.has(name)) is some(missing) {
    fail Unreadable { reason: "It has no column called “{missing}”." }
  }

  var dates = Map<DayPart, Text>()
  while reader.next() {
    {
      tap = read_tap(reader)
      if reader.get("date") is some(date) { check_date(date.trim(), tap, edit dates) }
      taps.push(tap)
    } catch e {
      fail Unreadable { reason: "Row {reader.row_number}: {e.reason}" }
    }
  }

  taps
}

// Some files date a tap after midnight by the calendar, and some by the day that it belongs to.
table DayPart | label: Str {
  daytime     | "from 04:00 to 23:59"
  small_hours | "after midnight"
}

// `dates` has the first date that each part of the day was given.
fn check_date(date: Str, tap: Tap, edit dates: Map<DayPart, Text>) {
  part: DayPart = if tap.hour() < 24 { :daytime } else { :small_hours }
  first = dates.get_or_insert(part, date)
  if date != first {
    fail Unreadable {
      reason: "its date is {quoted(date)}, but earlier rows {part.label} have {quoted(first)}. "
        + "A file can hold only one day.",
    }
  }
}

fn cell(reader: csv.Reader, column: Str) -> Str {
  (reader.get(column) else panic("the header was checked")).trim()
}

fn read_tap(reader: csv.Reader) -> Tap {
  // A spreadsheet's mark can hide more spaces.
  card = csv.unescape_formula(cell(reader, "card")).trim()
  if card.is_empty() { fail Unreadable { reason: "the card is blank." } }

  (time, number) = (cell(reader, "time"), cell(reader, "line"))
  minute = parse_time(time)
    else fail Unreadable { reason: "{quoted(time)} isn't a time such as 07:45." }
  line = Line.all.first_where(it => number.to_int() == it.number)
    else fail Unreadable { reason: "there's no line {quoted(number)}." }

  (toward, stop) = (stop_named(cell(reader, "toward")), stop_named(cell(reader, "stop")))
  both_ways = [line.outbound(), line.inbound()]
  route = both_ways.first_where(it => it.terminus() == toward)
    else fail Unreadable { reason: "line {line.number} doesn't end at {toward.label}." }
  position = route.position_of(stop)
    else fail Unreadable { reason: "line {line.number} doesn't call at {stop.label}." }

  Tap { card, minute, route, position }
}

fn stop_named(name: Str) -> Stop {
  Stop.all.first_where(stop => stop.label.equals_no_case_ascii(name))
    else fail Unreadable { reason: "there's no stop called {quoted(name)}." }
}

// Each row has a tap's own columns and then its exit, so the file can be opened here again.
pub fn write_rides(rides: [Ride]) -> Text {
  var writer = csv.Writer.for_people(',', [:words])
  writer.write_row(columns + ["exit_stop", "exit_time", "why_unknown"])
  for ride in rides {
    tap = ride.tap
    (exit_stop, exit_time, doubt) = match ride.exit {
      :inferred(exit) => (tap.route.stop_at(exit).label, clock_time(tap.arrival_at(exit)), "")
      :unknown(doubt) => ("", "", doubt.name)
    }

    writer.write_row([
      tap.card, clock_time(tap.minute), "{tap.route.line.number}", tap.route.terminus().label,
      tap.stop().label, exit_stop, exit_time, doubt,
    ])
  }

  writer.take_text()
}
