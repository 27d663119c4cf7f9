// Reads a CSV file of taps, or refuses it with the reason.
import csv
import ../taps { AnyTap }
import ./dates { DayPart, check_date }
import ./left_out { LeftOut, count_left_out }
import ./raw_csv
import ./tap_row { Unreadable, columns, tap_from_row }

// All of a file's taps, and a count of those on other lines, which the figures leave out.
pub data TapFile { taps: List<AnyTap>, left_out: LeftOut }

// One bad row refuses the whole file. Skipping it would leave the totals short of the file's taps.
pub fn read_taps(text: Str) -> TapFile {
  rows = mend_and_parse(text) catch e {
    match e {
      Unreadable(problem) => fail problem
      csv.ParseError(problem) => fail Unreadable { reason: "It isn't valid CSV ({problem})." }
    }
  }

  if rows.is_empty() { fail Unreadable { reason: "It has no taps." } }
  with_left_out_counted(rows)
}

fn mend_and_parse(text: Str) -> List<AnyTap> {
  if text.is_blank() { return [] }

  separator = raw_csv.separator_of(text, columns)
  match raw_csv.mend(text, separator) {
    :whole(mended) => parse_by_headings(mended, separator)
    :up_to_open_quote(before) => {
      // Any fault that comes before the quote is named first.
      _ = parse_by_headings(before, separator) catch csv.ParseError(problem) {
        if problem.kind != :unclosed_quote { fail problem }
      }

      row = before.lines().size
      fail Unreadable {
        reason: "Row {row}: a cell has a line break in it. A quote may be unclosed.",
      }
    }
  }
}

fn parse_by_headings(text: Str, separator: csv.Separator) -> List<AnyTap> {
  var reader = csv.named_reader(text, separator)
  reader.rename_columns(name => name.lower_ascii())
  if columns.first_where(name => not reader.names.has(name)) is some(missing) {
    fail Unreadable { reason: "It has no column called “{missing}”." }
  }

  collect_every_row(edit reader)
}

fn collect_every_row(edit reader: csv.Reader) -> List<AnyTap> {
  // It reads until there are no more rows, and keeps each one that it finds.
  claim if succeeds { last csv.Reader.next returned false }
  claim if succeeds { csv.Reader.next.calls.size == result.size + 1 }

  var rows = List<AnyTap>(), dates = Map<DayPart, Text>()
  while reader.next() {
    invariant csv.Reader.next.calls.size == rows.size

    {
      row = tap_from_row(reader)
      if reader.get("date") is some(date) { check_date(date, row.minute(), edit dates) }
      rows.push(row)
    } catch e {
      fail Unreadable { reason: "Row {reader.row_number}: {e.reason}" }
    }
  }

  rows
}

fn with_left_out_counted(take rows: List<AnyTap>) -> TapFile {
  // No row is dropped unseen.
  claim if succeeds {
    result.taps.count(tap => tap is :on_town_line(_)) + result.left_out.taps == rows.size
  }

  // Every row is kept, in the file's order, and one has to be on the town's lines.
  claim if succeeds { result.taps == rows }
  claim fails == every row in rows { row is :on_other_line(_) }
  claim if succeeds {
    every it in result.left_out.commonest {
      it.taps == rows.count(row => row is :on_other_line(tap) and tap.line == it.name)
    }
  }

  var other_lines = List<Text>()
  for at, row in rows {
    invariant every name: Text {
      other_lines.count_of(name)
        == rows[..at].count(it => it is :on_other_line(tap) and tap.line == name)
    }

    if row is :on_other_line(tap) { other_lines.push(tap.line) }
  }

  if other_lines.size == rows.size {
    fail Unreadable { reason: "It has no taps on the town's lines." }
  }

  TapFile { taps: rows, left_out: count_left_out(other_lines) }
}
