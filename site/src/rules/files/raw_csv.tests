import test_tabs { css, open_tab }
import ../../page_helpers {
  exits_of, ledger_of, note_of, open_file, open_rows, open_small_day, school_day,
}
import ../helpers { header, refusal, town_taps }
import ./tap_file { TapFile, read_taps }

test "a no-break space at either end of a cell counts as a plain one" with test_tabs {
  tab = open_rows(["a,07:00,3,Dunes,Highfield\n", "a\u{a0},17:00,3,Highfield,Old Market\n"])
  expect exits_of(tab) == ["Old Market 07:11", "Highfield 17:11"]

  rows = "a,07:00,3,Dunes,Highfield\u{a0}\na\u{a0},\u{a0}17:00,3,Highfield,Old Market\n"
  open_file(tab, "copied.csv", header + rows)
  expect tab.texts(css(".source")) == ["copied.csv"] and ledger_of(tab) == ["2", "2", "0"]
  expect exits_of(tab) == ["Old Market 07:11", "Highfield 17:11"]

  open_file(tab, "school.csv", header + school_day(stop: "library\u{a0}")[..2].join(""))
  expect ledger_of(tab) == ["1", "1", "0"] and exits_of(tab) == ["Library 07:09"]
}

test "a card that's only a no-break space is blank" with test_tabs {
  tab = open_rows(["\u{a0},07:00,3,Dunes,Highfield\n"])
  expect tab.is_visible("rows.csv wasn't opened. Row 2: the card is blank.")
}

test "a no-break space hides neither the date's column nor a date" with test_tabs {
  start = "card,time,line,toward,stop,date\u{a0}\na,07:00,3,Dunes,Highfield,2027-01-04\n"
    + "a,17:00,3,Highfield,Old Market,"
  tab = open_tab("/")
  open_file(tab, "week.csv", start + "2027-01-08")
  expect tab.has_text(css("body"), "week.csv wasn't opened. Row 3: its date is “2027-01-08”")
  open_file(tab, "day.csv", start + "2027-01-04\u{a0}")
  expect ledger_of(tab) == ["2", "2", "0"]
}

// Whatever Stet counts as blank, apart from the two characters that end a row.
const all_spaces: List<Text> = List
  .filled_by(0x10000, code => if Char.of(code) is some(it) { "{it}" } else { "x" })
  .filter(it => it.is_blank() and it != "\n" and it != "\r")

expect all_spaces.has("\u{a0}") and all_spaces.has("\u{3000}") and all_spaces.has("\u{200b}")

// Every kind of heading and cell. The last two columns have no names, as a spreadsheet leaves them.
const good_rows: List<Text> = [
  "card,time,line,toward,stop,date,,",
  "a,07:00,3,Dunes,Highfield,Monday,,",
  "a,07:15,S1,Academy,Library,Monday,,",
  "'007,07:15,Rail,,Far Away,Monday,,",
]

// A file has one of these as its last row. Only the first is good.
const last_rows: List<Text> = [
  "a,17:00,3,Highfield,Dunes,Monday,,",
  ",17:00,3,Highfield,Dunes,Monday,,",
  "a,17:00,,Highfield,Dunes,Monday,,",
  "a,17:00,3,Highfield,Mars,Monday,,",
  "a,17:00,3,Highfield,Dunes,Friday,,",
]

table Padding | format: Str {
  plain       | "<cell>"
  in_quotes   | "\"<cell>\""
  of_quotes   | "<\"cell\">"
}

data Padded { before: Str, after: Str, padding: Padding }

fn answer_to(text: Str) -> (TapFile?, Text) {
  (some(read_taps(text) catch e { return (none, e.reason) }), "")
}

// The cells take the paddings in turn.
fn expect_no_change(last_row: Str, separator: Str, pads: [Padded]) {
  rows = good_rows + [Text(last_row)]
  var text = "", turn = 0
  for row in rows {
    var cells = List<Text>()
    for it in row.split(',') {
      pad = pads[turn % pads.size]
      cells.push(
        pad.padding.format.replace("<", pad.before).replace(">", pad.after).replace("cell", it)
      )
      turn += 1
    }

    text.add(cells.join(separator) + "\r\n")
  }

  answer = answer_to(rows.join("\n"))
  expect (answer.0 is not none) == (last_row == last_rows[0])
  expect answer_to(text) == answer
}

test "no kind of space changes an answer, at either end of every cell and heading" {
  padding = each(Padding.plain, Padding.in_quotes, Padding.of_quotes)
  for space in all_spaces {
    for separator in [",", ";", "|", "\t"] {
      if separator == space { continue }
      for last_row in last_rows {
        for (before, after) in [(space[..], ""), ("", space[..]), (space[..], space[..])] {
          expect_no_change(last_row, separator, [Padded { before, after, padding }])
        }
      }
    }
  }
}

test "nor does any mix of them" (picks: List<(List<u8>, List<u8>, Padding)>, last_row: u8) {
  if picks.is_empty() { return }
  runs = picks.map(
    it => [it.0, it.1].map(run => run.map(pick => all_spaces[Int(pick) % all_spaces.size]).join(""))
  )
  pads = List.filled_by(picks.size, i => Padded {
    before: runs[i][0],
    after: runs[i][1],
    padding: picks[i].2,
  })

  expect_no_change(last_rows[Int(last_row) % last_rows.size], ",", pads)
}

const unclosed = "a cell has a line break in it. A quote may be unclosed."

const stray_quotes: List<Text> = [
  "a,07:00,3,Dunes,Highfield\n",
  "r,07:10,Rail,,\"Alder Bay\n",
  "b,07:00,3,Dunes,Highfield\n",
  "a,17:00,3,Highfield,Old Market\n",
  "r,18:05,Rail,,Gate 2\"\n",
]

test "two stray quotes refuse a file, but a quoted comma doesn't" with test_tabs {
  tab = open_small_day()
  text = header + stray_quotes.join("")
  open_file(tab, "q.csv", text)
  expect ledger_of(tab) == ["14", "12", "2"] and tab.texts(css(".source")) == ["small.csv"]
  expect tab.is_visible("q.csv wasn't opened. Row 3: {unclosed}")

  open_file(tab, "mended.csv", text.replace("2\"", "2").replace("Bay", "Bay, Gate 2\""))
  expect ledger_of(tab) == ["3", "2", "1"]
  expect note_of(tab) == ["2 taps on other lines were left out: Rail 2."]
}

test "a line break refuses a file even in a column that isn't read" with test_tabs {
  notes = ["\"two\nlines\"", "", ""]
  rows = List.filled_by(3, i => "{school_day()[i].trim()},{notes[i]}\n")
  tab = open_tab("/")
  open_file(tab, "noted.csv", "{header.trim()},note\n" + rows.join(""))
  expect tab.is_visible("noted.csv wasn't opened. Row 2: {unclosed}")
}

// Any cell here but a time can be anything, so rows that run together are hard to notice.
const loose_rows: List<Text> = [
  "card,time,line,toward,stop,note",
  "r,07:10,Rail,North,Gate 1,late",
  "",
  "a,07:00,3,Dunes,Highfield,full",
  "r,18:05,Rail,South,Gate 2,early",
  "a,17:00,3,Highfield,Dunes,empty",
]

// Each quote is given by its row, its column, and whether it goes before the cell or after it.
fn with_quotes(quotes: [(Int, Int, Bool)], line_end: Str) -> Text {
  var rows = loose_rows.map(row => row.split(',').list().map(it => "{it}"))
  for (row, column, is_before) in quotes {
    if edit rows[row].get(column) is some(it) {
      it = if is_before { "\"{it}" } else { "{it}\"" }
    }
  }

  rows.map(cells => cells.join(",") + line_end).join("")
}

test "wherever its quotes are, a file that opens has a tap for each line" (
  quotes: List<(u8, u8, Bool)>,
) {
  // With many quotes, hardly any file would open.
  for few in quotes.chunks(each(2, 4)) {
    text = with_quotes(few.map(it => (Int(it.0) % 6, Int(it.1) % 6, it.2)), "\n")
    if answer_to(text).0 is some(file) { expect town_taps(file).size + file.left_out.taps == 4 }
  }
}

test "a quote that's open at its line's end refuses the file by that row, whatever follows" {
  (row, line_end) = (each(0, 1, 3, 4), each("\n", "\r\n", "\r\r\n"))
  reason = "Row {row + 1}: {unclosed}"
  for column in 0..6 {
    for later in (row + 1) * 6..36 {
      for is_before in [false, true] {
        quotes = [(row, column, true), (later / 6, later % 6, is_before)]
        expect refusal(with_quotes(quotes, line_end)) == reason
      }
    }

    expect refusal(with_quotes([(row, column, true)], line_end)) == reason
  }
}

test "a line break refuses a file anywhere in a cell, unless an earlier row is bad" {
  stop = each("\nGate", "Ga\rte", "Gate\r\n", "\n", " \r ")
  row = "r,07:10,Rail,,\"{stop}\"\n"
  expect refusal(header + row) == "Row 2: {unclosed}"
  expect refusal(header + ",07:00,3,Dunes,Library\n" + row) == "Row 2: the card is blank."
}

test "a quote that doesn't begin its cell opens nothing, and is refused as it's written" {
  expect refusal(header + "r,07:10,Rail,,Gate 2\"\na,07:00,3,Dunes,Library\n")
    .starts_with("It isn't valid CSV (an unquoted cell contains a quote, on line 2")
}
