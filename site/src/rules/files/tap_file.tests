import test_tabs { open_tab }
import ../../city/lines { Line }
import ../../page_helpers { exits_of, ledger_of, open_file, school_day }
import ../helpers { DrawnTap, clerk, day_of, header, tap, taps_from, visitor }
import ../taps { Tap, clock_time }
import ./ride_file { write_rides }

fn town_taps(file: TapFile) -> List<Tap> {
  file.taps.filter_map(it => if it is :on_town_line(tap) { some(tap) } else { none })
}

fn taps_in(text: Str) -> List<Tap> { town_taps(read_taps(text)) }

fn refusal(text: Str) -> Text {
  _ = read_taps(text) catch e { return e.reason }
  "accepted"
}

test "columns are found by name, whatever their case, order or separator" {
  expect taps_in("Stop; Line ;fare;Toward;Time;Card\n central ;2;1.50;PINECREST;7:05;x1\n")
    == [tap("x1", "07:05", Line.ferry.inbound(), :central)]
}

test "a file opens as a spreadsheet saves it, and a blank line counts as a row" with test_tabs {
  rows = [header, school_day()[0], "   \n"] + school_day()[1..]
  text = "\u{feff}" + rows.join("").replace(",", ";").replace("\n", "\r\n")
  tab = open_tab("/")
  open_file(tab, "saved.csv", text)
  expect ledger_of(tab) == ["2", "2", "0"]
  expect exits_of(tab) == ["Library 07:09", "Highfield 17:23"]

  open_file(tab, "bad.csv", text.replace("Highfield;Dunes", "Highfield;Mars"))
  expect tab.is_visible("bad.csv wasn't opened. Row 5: there's no stop called “Mars”.")
}

test "a file is refused with the reason, and the row that it's in" {
  good = header + "a,08:00,2,Lighthouse,Central\n"
  expect refusal(good) == "accepted"
  expect refusal(each("", header)) == "It has no taps."
  expect refusal("card,time,line,stop\n") == "It has no column called “toward”."
  expect refusal(good + " ,08:00,2,Lighthouse,Central") == "Row 3: the card is blank."
  expect refusal(good + "a,8am,2,Lighthouse,Central") == "Row 3: “8am” isn't a time such as 07:45."
  expect refusal(good + "a,08:00, ,Lighthouse,Central") == "Row 3: the line is blank."
  expect refusal(good + "a,08:00,2,Central,Museum") == "Row 3: line 2 doesn't end at Central."
  expect refusal(good + "a,08:00,2,Lighthouse,Dunes") == "Row 3: line 2 doesn't call at Dunes."
  expect refusal(good + "a,08:00,2,Lighthouse,Mars") == "Row 3: there's no stop called “Mars”."
  expect refusal(good + "a,08:00,2").starts_with("It isn't valid CSV")
}

test "seconds don't decide the order of a card's boardings in one minute" {
  rows = "a,08:00:59,2,Lighthouse,Central\na,08:00:01,3,Dunes,Library\n"
  expect day_of(taps_in(header + rows), 400).rides.map(ride => ride.tap.stop())
    == [:central, :library]
}

test "rides are written with their exits, or why they have none" {
  expect write_rides(day_of(clerk("a") + visitor("b"), 400).rides).lines() == [
    "card,time,line,toward,stop,exit_stop,exit_time,why_unknown",
    "a,08:00,2,Lighthouse,Pinecrest,Central,08:11,",
    "a,17:10,2,Pinecrest,Central,Pinecrest,17:21,",
    "b,08:00,2,Lighthouse,Pinecrest,,,only_tap",
  ]
}

test "written rides read back as the same taps" (drawn: List<DrawnTap>) {
  taps = taps_from(drawn) + visitor(each("007", "1E5", "=1+1", "'a", "a,b"))
  rides = day_of(taps, 400).rides
  expect taps_in(write_rides(rides)) == rides.map(ride => ride.tap)
}

test "a bad row refuses the file wherever it is" (drawn: List<DrawnTap>, place: u8) {
  var rows = write_rides(day_of(taps_from(drawn), 400).rides).lines().map(row => "{row}")
  index = 1 + Int(place) % rows.size
  rows.insert(index, "a,08:00,2,Lighthouse,Mars,,,")
  expect refusal(rows.join("\n")) == "Row {index + 1}: there's no stop called “Mars”."
}

// The times are at each end of the two parts of a day. The first two dates differ only in spaces.
table When     | time: Str | part: Str {
  first_thing  | "04:00"   | "from 04:00 to 23:59"
  last_thing   | "23:59"   | "from 04:00 to 23:59"
  midnight     | "00:00"   | "after midnight"
  as_timetable | "24:30"   | "after midnight"
  before_dawn  | "03:59"   | "after midnight"
}

table Written | cell: Str      | date: Str {
  monday      | "2027-01-04"   | "2027-01-04"
  padded      | " 2027-01-04 " | "2027-01-04"
  respelled   | "2027-1-4"     | "2027-1-4"
  blank       | ""             | ""
}

test "a file opens just when each part of its day has one date" (rows: List<(When, Written)>) {
  var text = "card,time,line,toward,stop, Date\n"
  for i, (when, written) in rows {
    text.add("c{i},{when.time},2,Lighthouse,Central,{written.cell}\n")
    other = rows[..i].first_where(it => it.0.part == when.part and it.1.date != written.date)
    if other is some((_, earlier)) {
      // A later row that differs too isn't the one that's named.
      expect refusal(text + each("", "z,{when.time},2,Lighthouse,Central,later"))
        == "Row {i + 2}: its date is “{written.date}”, but earlier rows {when.part} have "
          + "“{earlier.date}”. A file can hold only one day."
      return
    }

    expect taps_in(text).size == i + 1
  }
}

test "no refusal quotes more than 40 characters of a cell, whichever cell it is" {
  letter = each("x", "é", "🚌")
  for length in [39, 40, 41, 5000] {
    long = letter.repeat(length)
    quote = if length <= 40 { "“{long}”" } else { "“{letter.repeat(40)}…”" }
    for column in 0..6 {
      for row in 0..2 {
        var rows = List.filled(2, "a,08:00,2,Lighthouse,Central,Monday".split_text(","))
        rows[row][column] = long
        reason = refusal(
          "card,time,line,toward,stop,date\n"
            + rows.map(cells => cells.map(it => "{it}").join(",")).join("\n")
        )

        // Any name will do for a card, or for another line.
        expect if column is 0 | 2 { reason == "accepted" } else { reason.contains(quote) }
        expect reason.char_count() < 200
      }
    }

    // Nor is a cell quoted at length when it's in the header, or breaks the rules of CSV.
    for text in [
      "{long},{long}\n",
      "{long}\n",
      header + "\"{long}",
      header + "{long}\"a",
      header + long,
    ] {
      expect refusal(text) != "accepted" and not refusal(text).contains(letter.repeat(41))
    }
  }
}

test "any card that a file can name survives a download" (name: Text) {
  escaped = name.replace("\"", "\"\"")
  taps = taps_in(header + "\"{escaped}\",08:00,2,Lighthouse,Central") catch e {
    if name.has('\n') or name.has('\r') {
      expect e.reason == "Row 2: a cell has a line break in it. A quote may be unclosed."
    } else {
      expect name.is_blank() and e.reason == "Row 2: the card is blank."
    }

    return
  }

  expect taps_in(write_rides(day_of(taps, 400).rides)) == taps
}

test "a card's name loses the spaces behind a spreadsheet's mark, as it does any others" {
  taps = taps_in(header + "' 0a,08:00,2,Lighthouse,Central")
  expect taps[0].card == "0a" and taps_in(write_rides(day_of(taps, 400).rides)) == taps
}

test "a name of marks, spaces, signs and numbers, in any order, survives a download" {
  pieces = ["", "'", " ", "\u{a0}", "\t", "=", "-", ";", "0a", "007"]
  for a in pieces {
    for b in pieces {
      for c in pieces {
        taps = taps_in(header + "\"{a}{b}{c}1E5\",08:00,2,Lighthouse,Central")
        expect taps_in(write_rides(day_of(taps, 400).rides)) == taps
      }
    }
  }
}

test "a line is the town's by its number, and any other name is counted as trimmed text" {
  lines = [
    "3",
    "03",
    "+3",
    " 3\u{a0}",
    "3A",
    "rail",
    "Rail",
    " Rail ",
    "Rail\u{a0}",
    "3.0",
    "Market",
  ]
  file = read_taps(header + lines.map(line => "a,08:00,{line},Dunes,Library\n").join(""))
  expect town_taps(file) == List.filled(4, tap("a", "08:00", Line.market.outbound(), :library))
  expect file.left_out.commonest.map(it => "{it.name} {it.taps}") == ["Rail 3", "3A 1", "rail 1"]
  expect file.left_out.taps == 7 and file.left_out.more_lines == 2
  expect refusal(header + "a,08:00,{each("", "\t", "\u{a0}")},,") == "Row 2: the line is blank."
}

test "a row on another line can be the first to give a date, by its own time" {
  dated = "card,time,line,toward,stop,date\nr,23:59:59,Rail,,,Monday\nr,00:00:00,Rail,,,Tuesday\n"
  expect refusal(dated + "a,08:00,3,Dunes,Library,Monday") == "accepted"
  expect refusal(dated + "a,08:00,3,Dunes,Library,Tuesday").starts_with("Row 4: its date is")
  expect refusal(dated + "a,03:59,3,Dunes,Library,Monday").starts_with("Row 4: its date is")
}

// What a fare system adds to a tap: its seconds, and perhaps the same card's ride on another line.
data Exported { tap: DrawnTap, second: u8, other_line: u8? }

test "seconds and other lines change no town tap, and every row is counted" (rows: List<Exported>) {
  taps = taps_from(rows.map(row => row.tap))
  var text: Text = header
  for i, it in taps {
    time = "{clock_time(it.minute)}:{(rows[i].second % 60).zero_pad(2)}"
    stops = "{it.route.terminus().label},{it.stop().label}"
    if rows[i].other_line is some(number) {
      text.add("{it.card},{time},{Int(number) + 8},{stops}\n")
    }

    text.add("{it.card},{time},{it.route.line.number},{stops}\n")
  }

  file = read_taps(text) catch e {
    expect rows.is_empty() and e.reason == "It has no taps."
    return
  }

  expect town_taps(file) == taps and taps.size + file.left_out.taps == text.lines().size - 1
}

// Whatever Stet counts as blank, apart from the two characters that end a row.
const all_spaces: List<Text> = List
  .filled_by(0x10000, code => if Char.of(code) is some(it) { "{it}" } else { "x" })
  .filter(it => it.is_blank() and it != "\n" and it != "\r")

expect all_spaces.has("\u{a0}") and all_spaces.has("\u{3000}") and all_spaces.has("\u{200b}")

// Every kind of heading and cell. The last two columns have no names, as a spreadsheet leaves them.
const good_rows: List<Text> = [
  "card,time,line,toward,stop,date,,",
  "a,07:00,3,Dunes,Highfield,Monday,,",
  "a,07:15,S1,Academy,Library,Monday,,",
  "'007,07:15,Rail,,Far Away,Monday,,",
]

// A file has one of these as its last row. Only the first is good.
const last_rows: List<Text> = [
  "a,17:00,3,Highfield,Dunes,Monday,,",
  ",17:00,3,Highfield,Dunes,Monday,,",
  "a,17:00,,Highfield,Dunes,Monday,,",
  "a,17:00,3,Highfield,Mars,Monday,,",
  "a,17:00,3,Highfield,Dunes,Friday,,",
]

table Padding | format: Str {
  plain       | "<cell>"
  in_quotes   | "\"<cell>\""
  of_quotes   | "<\"cell\">"
}

data Padded { before: Str, after: Str, padding: Padding }

fn answer_to(text: Str) -> (TapFile?, Text) {
  (some(read_taps(text) catch e { return (none, e.reason) }), "")
}

// The cells take the paddings in turn.
fn expect_no_change(last_row: Str, separator: Str, pads: [Padded]) {
  rows = good_rows + [Text(last_row)]
  var text = "", turn = 0
  for row in rows {
    var cells = List<Text>()
    for it in row.split(',') {
      pad = pads[turn % pads.size]
      cells.push(
        pad.padding.format.replace("<", pad.before).replace(">", pad.after).replace("cell", it)
      )
      turn += 1
    }

    text.add(cells.join(separator) + "\r\n")
  }

  answer = answer_to(rows.join("\n"))
  expect (answer.0 is not none) == (last_row == last_rows[0])
  expect answer_to(text) == answer
}

test "no kind of space changes an answer, at either end of every cell and heading" {
  padding = each(Padding.plain, Padding.in_quotes, Padding.of_quotes)
  for space in all_spaces {
    for separator in [",", ";", "|", "\t"] {
      if separator == space { continue }
      for last_row in last_rows {
        for (before, after) in [(space[..], ""), ("", space[..]), (space[..], space[..])] {
          expect_no_change(last_row, separator, [Padded { before, after, padding }])
        }
      }
    }
  }
}

test "nor does any mix of them" (picks: List<(List<u8>, List<u8>, Padding)>, last_row: u8) {
  if picks.is_empty() { return }
  runs = picks.map(
    it => [it.0, it.1].map(run => run.map(pick => all_spaces[Int(pick) % all_spaces.size]).join(""))
  )
  pads = List.filled_by(picks.size, i => Padded {
    before: runs[i][0],
    after: runs[i][1],
    padding: picks[i].2,
  })

  expect_no_change(last_rows[Int(last_row) % last_rows.size], ",", pads)
}

// Any cell here but a time can be anything, so rows that run together are hard to notice.
const loose_rows: List<Text> = [
  "card,time,line,toward,stop,note",
  "r,07:10,Rail,North,Gate 1,late",
  "",
  "a,07:00,3,Dunes,Highfield,full",
  "r,18:05,Rail,South,Gate 2,early",
  "a,17:00,3,Highfield,Dunes,empty",
]

// Each quote is given by its row, its column, and whether it goes before the cell or after it.
fn with_quotes(quotes: [(Int, Int, Bool)], line_end: Str) -> Text {
  var rows = loose_rows.map(row => row.split(',').list().map(it => "{it}"))
  for (row, column, is_before) in quotes {
    if edit rows[row].get(column) is some(it) {
      it = if is_before { "\"{it}" } else { "{it}\"" }
    }
  }

  rows.map(cells => cells.join(",") + line_end).join("")
}

test "wherever its quotes are, a file that opens has a tap for each line" (
  quotes: List<(u8, u8, Bool)>,
) {
  // With many quotes, hardly any file would open.
  for few in quotes.chunks(each(2, 4)) {
    text = with_quotes(few.map(it => (Int(it.0) % 6, Int(it.1) % 6, it.2)), "\n")
    if answer_to(text).0 is some(file) { expect town_taps(file).size + file.left_out.taps == 4 }
  }
}

test "a quote that's open at its line's end refuses the file by that row, whatever follows" {
  (row, line_end) = (each(0, 1, 3, 4), each("\n", "\r\n", "\r\r\n"))
  reason = "Row {row + 1}: a cell has a line break in it. A quote may be unclosed."
  for column in 0..6 {
    for later in (row + 1) * 6..36 {
      for is_before in [false, true] {
        quotes = [(row, column, true), (later / 6, later % 6, is_before)]
        expect refusal(with_quotes(quotes, line_end)) == reason
      }
    }

    expect refusal(with_quotes([(row, column, true)], line_end)) == reason
  }
}

test "a line break refuses a file anywhere in a cell, unless an earlier row is bad" {
  stop = each("\nGate", "Ga\rte", "Gate\r\n", "\n", " \r ")
  row = "r,07:10,Rail,,\"{stop}\"\n"
  expect refusal(header + row) == "Row 2: a cell has a line break in it. A quote may be unclosed."
  expect refusal(header + ",07:00,3,Dunes,Library\n" + row) == "Row 2: the card is blank."
}

test "a quote that doesn't begin its cell opens nothing, and is refused as it's written" {
  expect refusal(header + "r,07:10,Rail,,Gate 2\"\na,07:00,3,Dunes,Library\n")
    .starts_with("It isn't valid CSV (an unquoted cell contains a quote, on line 2")
}
