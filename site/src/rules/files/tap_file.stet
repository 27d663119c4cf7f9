// Reads taps from a CSV file, and writes rides to one.
import csv
import ../../city/lines { Line }
import ../../city/stops { Stop }
import ../day { Ride }
import ../spaces { trim_spaces }
import ../taps { AnyTap, Minute, OtherTap, Place, Tap, clock_time, parse_time }
import ./left_out { LeftOut, count_left_out }

pub const columns: List<Text> = ["card", "time", "line", "toward", "stop"]

const separators: List<csv.Separator> = [',', ';', '|', '\t']

// What's wrong with a file, as a sentence for the person who opened it.
pub data Unreadable { reason: Text }

const most_quoted_characters = 40

// A cell can be as long as the file, and a notice has to fit on the screen.
pub fn cut_short(cell_text: Str) -> Text {
  start = cell_text.first_chars(most_quoted_characters)
  if start == cell_text { start } else { "{start}…" }
}

pub fn quoted(cell_text: Str) -> Text { "“{cut_short(cell_text)}”" }

// All of a file's taps, and a count of those on other lines, which the figures leave out.
pub data TapFile { taps: List<AnyTap>, left_out: LeftOut }

// One bad row refuses the whole file. Skipping it would leave the totals short of the file's taps.
pub fn read_taps(text: Str) -> TapFile {
  rows = read_rows(text) catch e {
    match e {
      Unreadable(problem) => fail problem
      csv.ParseError(problem) => fail Unreadable { reason: "It isn't valid CSV ({problem})." }
    }
  }

  if rows.is_empty() { fail Unreadable { reason: "It has no taps." } }
  sort_out(rows)
}

fn sort_out(take rows: List<AnyTap>) -> TapFile {
  // No row is dropped unseen.
  claim if succeeds {
    result.taps.count(tap => tap is :on_town_line(_)) + result.left_out.taps == rows.size
  }

  // Every row is kept, in the file's order, and one has to be on the town's lines.
  claim if succeeds { result.taps == rows }
  claim fails == every row in rows { row is :on_other_line(_) }
  claim if succeeds {
    every it in result.left_out.commonest {
      it.taps == rows.count(row => row is :on_other_line(tap) and tap.line == it.name)
    }
  }

  var other_lines = List<Text>()
  for at, row in rows {
    invariant every name: Text {
      other_lines.count_of(name)
        == rows[..at].count(it => it is :on_other_line(tap) and tap.line == name)
    }

    if row is :on_other_line(tap) { other_lines.push(tap.line) }
  }

  if other_lines.size == rows.size {
    fail Unreadable { reason: "It has no taps on the town's lines." }
  }

  TapFile { taps: rows, left_out: count_left_out(other_lines) }
}

fn read_rows(text: Str) -> List<AnyTap> {
  if text.is_blank() { return [] }

  separator = separator_of(text)
  unpadded = without_padding(text, separator)
  refuse_line_breaks(unpadded, separator)
  read_table(unpadded, separator)
}

fn read_table(text: Str, separator: csv.Separator) -> List<AnyTap> {
  var reader = csv.named_reader(text, separator)
  reader.rename_columns(name => name.lower_ascii())
  if columns.first_where(name => not reader.names.has(name)) is some(missing) {
    fail Unreadable { reason: "It has no column called “{missing}”." }
  }

  read_below_header(edit reader)
}

// Tabs that pad the cells can mislead a guess, so the headings decide if they can.
fn separator_of(text: Str) -> csv.Separator {
  header = text.trim().cut('\n').0.trim().replace("\"", "").lower_ascii()
  separators.first_where(separator => {
    names = header.split(separator).list().map(heading => trim_spaces(heading))
    columns.all(name => names.has(name))
  }) else csv.guess_separator(text)
}

// Trims every cell and heading. That can't wait for the CSV reader, which refuses spaces outside a
// cell's quotes, and takes a heading of spaces for a name.
fn without_padding(text: Str, separator: csv.Separator) -> Text {
  var unpadded = "", copied = 0, start = 0, is_quoted = false
  for at, byte in text.bytes {
    if byte == '"' { is_quoted = not is_quoted }
    if is_quoted or (byte != separator and byte is not '\r' | '\n') { continue }
    trimmed = trim_cell(text[start..at])
    if trimmed.size < at - start {
      unpadded.add(text[copied..start] + trimmed)
      copied = at
    }

    start = at + 1
  }

  unpadded + text[copied..start] + trim_cell(text[start..])
}

fn trim_cell(written: Str) -> Text {
  outer = trim_spaces(written)
  inner = outer.strip_prefix("\"")?.strip_suffix("\"") else return outer
  "\"{trim_spaces(inner)}\""
}

// CSV lets a cell in quotes run over several lines, so two stray quotes would hide the rows
// between.
fn refuse_line_breaks(text: Str, separator: csv.Separator) {
  before = up_to_broken_quote(text) else return

  // Any fault that comes before the quote is named first.
  _ = read_table(before, separator) catch csv.ParseError(problem) {
    if problem.kind != :unclosed_quote { fail problem }
  }

  row = before.lines().size
  fail Unreadable { reason: "Row {row}: a cell has a line break in it. A quote may be unclosed." }
}

// The text as far as the first quote that's still open at a line break.
fn up_to_broken_quote(text: Str) -> Str? {
  var start = 0, is_quoted = false
  for part in text.split('"') {
    if is_quoted and (part.has('\n') or part.has('\r')) { return text[..start] }
    start += part.size + 1
    is_quoted = not is_quoted
  }

  none
}

fn read_below_header(edit reader: csv.Reader) -> List<AnyTap> {
  // It reads until there are no more rows, and keeps each one that it finds.
  claim if succeeds { last csv.Reader.next returned false }
  claim if succeeds { csv.Reader.next.calls.size == result.size + 1 }

  var rows = List<AnyTap>(), dates = Map<DayPart, Text>()
  while reader.next() {
    invariant csv.Reader.next.calls.size == rows.size

    {
      row = read_row(reader)
      if reader.get("date") is some(date) { check_date(date, row.minute(), edit dates) }
      rows.push(row)
    } catch e {
      fail Unreadable { reason: "Row {reader.row_number}: {e.reason}" }
    }
  }

  rows
}

// Some files date a tap after midnight by the calendar, and some by the day that it belongs to.
table DayPart | label: Str {
  daytime     | "from 04:00 to 23:59"
  small_hours | "after midnight"
}

// `dates` has the first date that each part of the day was given.
fn check_date(date: Str, minute: Minute, edit dates: Map<DayPart, Text>) {
  part: DayPart = if minute < 24 * 60 { :daytime } else { :small_hours }
  first = dates.get_or_insert(part, date)
  if date != first {
    fail Unreadable {
      reason: "its date is {quoted(date)}, but earlier rows {part.label} have {quoted(first)}. "
        + "A file can hold only one day.",
    }
  }
}

fn cell(reader: csv.Reader, column: Str) -> Str {
  reader.get(column) else panic("the header was checked")
}

fn read_row(reader: csv.Reader) -> AnyTap {
  // A spreadsheet's mark can hide more spaces.
  card = trim_spaces(csv.unescape_formula(cell(reader, "card")))
  if card.is_empty() { fail Unreadable { reason: "the card is blank." } }

  time = cell(reader, "time")
  minute = parse_time(time)
    else fail Unreadable { reason: "{quoted(time)} isn't a time such as 07:45." }

  name = cell(reader, "line")
  if name.is_empty() { fail Unreadable { reason: "the line is blank." } }
  line = Line.all.first_where(it => name.to_int() == it.number) else {
    (toward, place) = (cell(reader, "toward").lower_ascii(), place_named(cell(reader, "stop")))
    return :on_other_line(OtherTap { card, minute, line: name, toward, place })
  }

  (toward, stop) = (stop_named(cell(reader, "toward")), stop_named(cell(reader, "stop")))
  both_ways = [line.outbound(), line.inbound()]
  route = both_ways.first_where(it => it.terminus() == toward)
    else fail Unreadable { reason: "line {line.number} doesn't end at {toward.label}." }
  position = route.position_of(stop)
    else fail Unreadable { reason: "line {line.number} doesn't call at {stop.label}." }

  :on_town_line(Tap { card, minute, route, position })
}

fn place_named(name: Str) -> Place {
  stop = Stop.all.first_where(it => it.label.equals_no_case_ascii(name))
    else return :elsewhere(name.lower_ascii())
  :town_stop(stop)
}

fn stop_named(name: Str) -> Stop {
  :town_stop(stop) = place_named(name)
    else fail Unreadable { reason: "there's no stop called {quoted(name)}." }
  stop
}

// Each row has a tap's own columns and then its exit, so the file can be opened here again.
pub fn write_rides(rides: [Ride]) -> Text {
  var writer = csv.Writer.for_people(',', [:words])
  writer.write_row(columns + ["exit_stop", "exit_time", "why_unknown"])
  for ride in rides {
    tap = ride.tap
    (exit_stop, exit_time, doubt) = match ride.exit {
      :inferred(exit) => (tap.route.stop_at(exit).label, clock_time(tap.arrival_at(exit)), "")
      :unknown(doubt) => ("", "", doubt.name)
    }

    writer.write_row([
      tap.card, clock_time(tap.minute), "{tap.route.line.number}", tap.route.terminus().label,
      tap.stop().label, exit_stop, exit_time, doubt,
    ])
  }

  writer.take_text()
}
