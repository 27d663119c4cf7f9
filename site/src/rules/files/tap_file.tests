import test_tabs { css, open_tab }
import ../../city/lines { Line }
import ../../page_helpers {
  exits_of, exported, exported_note, ledger_of, note_of, open_file, open_rows, school_day,
}
import ../helpers { DrawnTap, day_of, header, refusal, tap, taps_from, taps_in, town_taps }
import ../taps { clock_time }
import ./ride_file { write_rides }

test "columns are found by name, whatever their case, order or separator" {
  expect taps_in("Stop; Line ;fare;Toward;Time;Card\n central ;2;1.50;PINECREST;7:05;x1\n")
    == [tap("x1", "07:05", Line.ferry.inbound(), :central)]
}

test "a file opens as a spreadsheet saves it, and a blank line counts as a row" with test_tabs {
  rows = [header, school_day()[0], "   \n"] + school_day()[1..]
  text = "\u{feff}" + rows.join("").replace(",", ";").replace("\n", "\r\n")
  tab = open_tab("/")
  open_file(tab, "saved.csv", text)
  expect ledger_of(tab) == ["2", "2", "0"]
  expect exits_of(tab) == ["Library 07:09", "Highfield 17:23"]

  open_file(tab, "bad.csv", text.replace("Highfield;Dunes", "Highfield;Mars"))
  expect tab.is_visible("bad.csv wasn't opened. Row 5: there's no stop called “Mars”.")
}

test "a file is refused with the reason, and the row that it's in" {
  good = header + "a,08:00,2,Lighthouse,Central\n"
  expect refusal(good) == "accepted"
  expect refusal(each("", header)) == "It has no taps."
  expect refusal("card,time,line,stop\n") == "It has no column called “toward”."
  expect refusal(good + " ,08:00,2,Lighthouse,Central") == "Row 3: the card is blank."
  expect refusal(good + "a,8am,2,Lighthouse,Central") == "Row 3: “8am” isn't a time such as 07:45."
  expect refusal(good + "a,08:00, ,Lighthouse,Central") == "Row 3: the line is blank."
  expect refusal(good + "a,08:00,2,Central,Museum") == "Row 3: line 2 doesn't end at Central."
  expect refusal(good + "a,08:00,2,Lighthouse,Dunes") == "Row 3: line 2 doesn't call at Dunes."
  expect refusal(good + "a,08:00,2,Lighthouse,Mars") == "Row 3: there's no stop called “Mars”."
  expect refusal(good + "a,08:00,2").starts_with("It isn't valid CSV")
}

test "a bad row refuses the file wherever it is" (drawn: List<DrawnTap>, place: u8) {
  var rows = write_rides(day_of(taps_from(drawn), 400).rides).lines().map(row => "{row}")
  index = 1 + Int(place) % rows.size
  rows.insert(index, "a,08:00,2,Lighthouse,Mars,,,")
  expect refusal(rows.join("\n")) == "Row {index + 1}: there's no stop called “Mars”."
}

// What a fare system adds to a tap: its seconds, and perhaps the same card's ride on another line.
data Exported { tap: DrawnTap, second: u8, other_line: u8? }

test "seconds and other lines change no town tap, and every row is counted" (rows: List<Exported>) {
  taps = taps_from(rows.map(row => row.tap))
  var text: Text = header
  for i, it in taps {
    time = "{clock_time(it.minute)}:{(rows[i].second % 60).zero_pad(2)}"
    stops = "{it.route.terminus().label},{it.stop().label}"
    if rows[i].other_line is some(number) {
      text.add("{it.card},{time},{Int(number) + 8},{stops}\n")
    }

    text.add("{it.card},{time},{it.route.line.number},{stops}\n")
  }

  file = read_taps(text) catch e {
    expect rows.is_empty() and e.reason == "It has no taps."
    return
  }

  expect town_taps(file) == taps and taps.size + file.left_out.taps == text.lines().size - 1
}

test "any other bad row refuses an export, and the open taps keep their note" with test_tabs {
  tab = open_rows(exported)
  for i, (row, reason) in [
    ("t,08:00,,Dunes,Highfield", "the line is blank."),
    ("t,08:00,3,Dunes,Alder Bay Station", "there's no stop called “Alder Bay Station”."),
    ("t,noon,Rail,,", "“noon” isn't a time such as 07:45."),
    (",08:00,Rail,,", "the card is blank."),
  ] {
    open_file(tab, "{i}.csv", header + exported.join("") + row)
    expect tab.is_visible("{i}.csv wasn't opened. Row 7: {reason}")
    expect tab.texts(css(".source")) == ["rows.csv"]
    expect ledger_of(tab) == ["2", "2", "0"] and note_of(tab) == [exported_note]
  }
}

test "a file with only other lines is refused" with test_tabs {
  tab = open_rows(exported.filter(row => not row.starts_with("a,")))
  expect tab.is_visible("rows.csv wasn't opened. It has no taps on the town's lines.")
  expect tab.texts(css(".source")) == ["Made-up day 1"] and note_of(tab) == []
}
