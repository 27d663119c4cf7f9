import test_tabs
import ../../page_helpers {
  download_rows, exits_of, exported, ledger_of, note_of, open_file, open_rows, open_small_day,
  school_day,
}
import ../helpers { DrawnTap, clerk, day_of, header, taps_from, taps_in, visitor }

test "rides are written with their exits, or why they have none" {
  expect write_rides(day_of(clerk("a") + visitor("b"), 400).rides).lines() == [
    "card,time,line,toward,stop,exit_stop,exit_time,why_unknown",
    "a,08:00,2,Lighthouse,Pinecrest,Central,08:11,",
    "a,17:10,2,Pinecrest,Central,Pinecrest,17:21,",
    "b,08:00,2,Lighthouse,Pinecrest,,,only_tap",
  ]
}

test "written rides read back as the same taps" (drawn: List<DrawnTap>) {
  taps = taps_from(drawn) + visitor(each("007", "1E5", "=1+1", "'a", "a,b"))
  rides = day_of(taps, 400).rides
  expect taps_in(write_rides(rides)) == rides.map(ride => ride.tap)
}

test "any card that a file can name survives a download" (name: Text) {
  escaped = name.replace("\"", "\"\"")
  taps = taps_in(header + "\"{escaped}\",08:00,2,Lighthouse,Central") catch e {
    if name.has('\n') or name.has('\r') {
      expect e.reason == "Row 2: a cell has a line break in it. A quote may be unclosed."
    } else {
      expect name.is_blank() and e.reason == "Row 2: the card is blank."
    }

    return
  }

  expect taps_in(write_rides(day_of(taps, 400).rides)) == taps
}

test "a card's name loses the spaces behind a spreadsheet's mark, as it does any others" {
  taps = taps_in(header + "' 0a,08:00,2,Lighthouse,Central")
  expect taps[0].card == "0a" and taps_in(write_rides(day_of(taps, 400).rides)) == taps
}

test "a name of marks, spaces, signs and numbers, in any order, survives a download" {
  pieces = ["", "'", " ", "\u{a0}", "\t", "=", "-", ";", "0a", "007"]
  for a in pieces {
    for b in pieces {
      for c in pieces {
        taps = taps_in(header + "\"{a}{b}{c}1E5\",08:00,2,Lighthouse,Central")
        expect taps_in(write_rides(day_of(taps, 400).rides)) == taps
      }
    }
  }
}

test "the download has a row for every tap, whatever is selected" with test_tabs {
  tab = open_small_day()
  tab.click("Central")
  tab.click("Download")
  rows = tab.downloads()[0].text().lines()
  expect rows.size == 15
  expect rows[1] == "ann,07:00,3,Dunes,Highfield,Old Market,07:11,"
  expect rows[14] == "ed,08:45,7,East Pier,Arcade,,,too_far"
}

test "the download has the exits for the walk that's in use" with test_tabs {
  tab = open_small_day()
  tab.click("Download")
  tab.type("Longest walk", "350")
  tab.click("Download")

  // ed's first exit leaves a walk of 362 m.
  files = tab.downloads().map(file => file.text())
  expect files[0].lines()[13] == "ed,08:00,1,Larkhill,Westgate,Eastbank,08:21,"
  expect files[1].lines()[13] == "ed,08:00,1,Larkhill,Westgate,,,too_far"
}

test "each download has its name, and the rides open again without their other lines"
    with test_tabs {
  tab = open_rows(school_day())
  expect exits_of(tab)[0] == "Library 07:09"
  for name in ["Crowded buses", "Download loads"] { tab.click(name) }
  expect tab.downloads().map(file => file.name) == ["rides.csv", "loads.csv"]

  open_file(tab, "rides.csv", tab.downloads()[0].text())
  expect ledger_of(tab) == ["2", "2", "0"] and note_of(tab) == []
  expect exits_of(tab)[0] == "Dunes 07:23"
}

test "an export's downloads have neither its seconds nor its other lines" with test_tabs {
  tab = open_rows(exported)
  expect download_rows(tab, "Download") == [
    "card,time,line,toward,stop,exit_stop,exit_time,why_unknown",
    "a,07:00,3,Dunes,Highfield,Old Market,07:11,",
    "a,17:00,3,Highfield,Old Market,Highfield,17:11,",
  ]

  tab.click("Crowded buses")
  buses = download_rows(tab, "Download loads")[1..].map(row => row.split(',').list()[..3].join(" "))
  expect buses == List<Text>.filled(9, "3 Dunes 07:00") + List<Text>.filled(9, "3 Highfield 16:45")
}
