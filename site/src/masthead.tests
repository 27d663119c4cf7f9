import test_tabs { css, open_tab }
import ./page_helpers {
  download_rows, exits_of, ledger_of, note_of, open_file, open_rows, open_small_day, school_day,
  small_day,
}
import ./rules/helpers { header }

with test_tabs

test "the page starts with a made-up day, and can make up another or open a file" {
  tab = open_tab("/")
  expect tab.texts(css(".source")) == ["Made-up day 1"]
  tab.click("New day")
  expect tab.texts(css(".source")) == ["Made-up day 2"]
  tab.add_file("small.csv", "text/csv", small_day.bytes)
  tab.type(css("input[type=file]"), "small.csv")
  expect tab.texts(css(".source")) == ["small.csv"]
  tab.click("New day")
  expect tab.texts(css(".source")) == ["Made-up day 1"]
}

test "a bad file is refused with the reason, and the open taps stay" {
  tab = open_small_day()
  open_file(tab, "bad.csv", small_day + "\nfay,09:00,,Dunes,Highfield")
  expect tab.is_visible("bad.csv wasn't opened. Row 16: the line is blank.")
  tab.add_file("photo.png", "image/png", [0x89, 0xff, 0xfe])
  tab.drop_files(css(".app"), ["photo.png"])
  expect tab.is_visible("photo.png wasn't opened. It isn't UTF-8 text.")
  open_file(tab, "huge.csv", "x".repeat(10_000_001))
  expect tab.is_visible("huge.csv wasn't opened. It's over 10 MB.")
  expect tab.texts(css(".source")) == ["small.csv"]
}

test "a huge bad cell is quoted only as far as its 40th character" {
  tab = open_small_day()
  forty = "x".repeat(40)
  open_file(tab, "huge.csv", small_day + "\nfay,09:00,3,Dunes," + "x".repeat(30_000))
  expect tab.is_visible("huge.csv wasn't opened. Row 16: there's no stop called “{forty}…”.")
  open_file(tab, "long.csv", small_day + "\nfay,09:00,3,Dunes," + forty)
  expect tab.is_visible("long.csv wasn't opened. Row 16: there's no stop called “{forty}”.")
}

test "a notice that quotes the widest letters stays on a phone's screen" {
  tab = open_tab("/")
  tab.resize(360, 700)
  open_file(tab, "wide.csv", small_day + "\nfay,09:00,3,Dunes," + "W".repeat(30_000))
  notice = tab.bounding_box(css(".toast"))
  expect notice.x >= 0.0 and notice.x + notice.width <= 360.0 and notice.y >= 0.0
  expect not tab.overflows_horizontally(css(".toast"))
}

test "a file of several days is refused, but one that runs past midnight is opened" {
  columns = "date," + header
  tab = open_small_day()
  open_file(
    tab,
    "week.csv",
    columns + "2027-01-04,a,07:00,3,Dunes,Highfield\n2027-01-08,a,17:27,3,Highfield,Old Market",
  )
  expect ledger_of(tab) == ["14", "12", "2"] and tab.texts(css(".source")) == ["small.csv"]
  expect tab.is_visible(
    "week.csv wasn't opened. Row 3: its date is “2027-01-08”, but earlier rows from 04:00 to 23:59 have “2027-01-04”. A file can hold only one day."
  )

  open_file(
    tab,
    "night.csv",
    columns + "2027-01-04,a,22:00,3,Dunes,Highfield\n2027-01-05,a,00:27,3,Highfield,Old Market",
  )
  expect ledger_of(tab) == ["2", "2", "0"]
}

test "of two files that are dropped together, the first is opened, and the page says so" {
  tab = open_tab("/")
  for name in ["morning.csv", "evening.csv"] { tab.add_file(name, "text/csv", small_day.bytes) }
  tab.drop_files(css(".app"), ["morning.csv", "evening.csv"])
  expect tab.texts(css(".source")) == ["morning.csv"]
  expect tab.is_visible("Of those 2 files, only morning.csv is read. One can be open at a time.")
}

test "a drop passes without a notice only when all of its taps are counted" {
  set_time_limit(120s)
  files = each(1, 2, 3)
  bad_one = each(none, 0, 1)
  tab = open_tab("/")
  names = List.filled_by(files, i => "part{i}.csv")
  for i, name in names {
    tab.add_file(name, "text/csv", (if bad_one == i { "no taps" } else { small_day }).bytes)
  }

  tab.drop_files(css(".app"), names)
  expect (tab.count(css("[data-kind]")) == 0) == (ledger_of(tab)[0] == "{14 * files}")
}

test "a file of exactly 10 MB is opened" {
  set_time_limit(120s)
  tab = open_tab("/")
  open_file(tab, "padded.csv", small_day.pad_end(10_000_000))
  expect ledger_of(tab) == ["14", "12", "2"]
}

test "the download has a row for every tap, whatever is selected" {
  tab = open_small_day()
  tab.click("Central")
  tab.click("Download")
  rows = tab.downloads()[0].text().lines()
  expect rows.size == 15
  expect rows[1] == "ann,07:00,3,Dunes,Highfield,Old Market,07:11,"
  expect rows[14] == "ed,08:45,7,East Pier,Arcade,,,too_far"
}

test "the download has the exits for the walk that's in use" {
  tab = open_small_day()
  tab.click("Download")
  tab.type("Longest walk", "350")
  tab.click("Download")

  // ed's first exit leaves a walk of 362 m.
  files = tab.downloads().map(file => file.text())
  expect files[0].lines()[13] == "ed,08:00,1,Larkhill,Westgate,Eastbank,08:21,"
  expect files[1].lines()[13] == "ed,08:00,1,Larkhill,Westgate,,,too_far"
}

test "each download has its name, and the rides open again without their other lines" {
  tab = open_rows(school_day())
  expect exits_of(tab)[0] == "Library 07:09"
  for name in ["Crowded buses", "Download loads"] { tab.click(name) }
  expect tab.downloads().map(file => file.name) == ["rides.csv", "loads.csv"]

  open_file(tab, "rides.csv", tab.downloads()[0].text())
  expect ledger_of(tab) == ["2", "2", "0"] and note_of(tab) == []
  expect exits_of(tab)[0] == "Dunes 07:23"
}

// A fare system's own export, with seconds and with taps on other lines.
const exported: List<Text> = [
  "a,07:00:59,3,Dunes,Highfield\n",
  "r,07:10:00,Rail,,Alder Bay Station\n",
  "s,07:40,S1,Academy,Library\n",
  "a,17:00:01,3,Highfield,Old Market\n",
  "r,18:05:30, Rail ,,\n",
]

const exported_note = "3 taps on other lines were left out: Rail 2 and S1 1."

test "an export opens, and its note stays whatever is picked" {
  tab = open_rows(exported)
  expect ledger_of(tab) == ["2", "2", "0"] and note_of(tab) == [exported_note]
  expect tab.attribute("07:00–07:59", "aria-description") == "1 inferred, 0 unknown"
  tab.click("Line 1 Crosstown")
  expect ledger_of(tab) == ["0", "0", "0"] and note_of(tab) == [exported_note]
  tab.click("Line 1 Crosstown")
  tab.click("Highfield")
  expect ledger_of(tab) == ["1", "1", "0"] and note_of(tab) == [exported_note]
  tab.click("18:00–18:59")
  expect ledger_of(tab) == ["0", "0", "0"] and note_of(tab) == [exported_note]
}

test "New day takes the note away, and so does a file with no other lines" {
  tab = open_rows(exported)
  tab.click("New day")
  expect note_of(tab) == []
  open_file(tab, "again.csv", header + exported.join(""))
  expect note_of(tab) == [exported_note]
  open_file(tab, "small.csv", small_day)
  expect note_of(tab) == []
}

test "an export's downloads have neither its seconds nor its other lines" {
  tab = open_rows(exported)
  expect download_rows(tab, "Download") == [
    "card,time,line,toward,stop,exit_stop,exit_time,why_unknown",
    "a,07:00,3,Dunes,Highfield,Old Market,07:11,",
    "a,17:00,3,Highfield,Old Market,Highfield,17:11,",
  ]

  tab.click("Crowded buses")
  buses = download_rows(tab, "Download loads")[1..].map(row => row.split(',').list()[..3].join(" "))
  expect buses == List<Text>.filled(9, "3 Dunes 07:00") + List<Text>.filled(9, "3 Highfield 16:45")
}

test "taps that differ only in their seconds are one boarding" {
  tab = open_rows(exported + ["a,07:00:05,3,Dunes,Highfield\n"])
  expect ledger_of(tab) == ["3", "3", "0"]
  expect download_rows(tab, "Download")[1..3]
    == List.filled(2, "a,07:00,3,Dunes,Highfield,Old Market,07:11,")
}

test "03:59:59 is the day's last minute, and bad seconds refuse a file" {
  text = header + exported.join("")
  tab = open_tab("/")
  open_file(tab, "late.csv", text.replace("17:00:01", "03:59:59"))
  expect download_rows(tab, "Download")[2] == "a,03:59,3,Highfield,Old Market,Highfield,04:10,"
  for i, time in ["07:00:60", "07:00:5", "07:00:", "07:00:00.5"] {
    open_file(tab, "{i}.csv", text.replace("07:00:59", time))
    expect tab.is_visible("{i}.csv wasn't opened. Row 2: “{time}” isn't a time such as 07:45.")
  }
}

test "the note names an export's three commonest other lines, and counts the rest" {
  lines = ["9", "Ferry", "Ferry", "8", "9", "Ferry"]
  tab = open_rows(exported + List.filled_by(6, i => "c{i},09:00,{lines[i]},,\n"))
  expect ledger_of(tab) == ["2", "2", "0"]
  expect note_of(tab)
    == ["9 taps on other lines were left out: Ferry 3, Rail 2 and 9 2, and 2 more lines."]
}

test "any other bad row refuses an export, and the open taps keep their note" {
  tab = open_rows(exported)
  for i, (row, reason) in [
    ("t,08:00,,Dunes,Highfield", "the line is blank."),
    ("t,08:00,3,Dunes,Alder Bay Station", "there's no stop called “Alder Bay Station”."),
    ("t,noon,Rail,,", "“noon” isn't a time such as 07:45."),
    (",08:00,Rail,,", "the card is blank."),
  ] {
    open_file(tab, "{i}.csv", header + exported.join("") + row)
    expect tab.is_visible("{i}.csv wasn't opened. Row 7: {reason}")
    expect tab.texts(css(".source")) == ["rows.csv"]
    expect ledger_of(tab) == ["2", "2", "0"] and note_of(tab) == [exported_note]
  }
}

test "a file with only other lines is refused" {
  tab = open_rows(exported.filter(row => not row.starts_with("a,")))
  expect tab.is_visible("rows.csv wasn't opened. It has no taps on the town's lines.")
  expect tab.texts(css(".source")) == ["Made-up day 1"] and note_of(tab) == []
}

test "a row on another line has its date checked" {
  text = "date," + header + exported.map(row => "2027-01-04,{row}").join("")
  tab = open_tab("/")
  open_file(tab, "two.csv", text.replace("2027-01-04,s,", "2027-01-05,s,"))
  expect tab.has_text(css(".toast"), "two.csv wasn't opened. Row 4: its date is “2027-01-05”")
  open_file(tab, "one.csv", text)
  expect ledger_of(tab) == ["2", "2", "0"] and note_of(tab) == [exported_note]
}

test "a no-break space at either end of a cell counts as a plain one" {
  tab = open_rows(["a,07:00,3,Dunes,Highfield\n", "a\u{a0},17:00,3,Highfield,Old Market\n"])
  expect exits_of(tab) == ["Old Market 07:11", "Highfield 17:11"]

  rows = "a,07:00,3,Dunes,Highfield\u{a0}\na\u{a0},\u{a0}17:00,3,Highfield,Old Market\n"
  open_file(tab, "copied.csv", header + rows)
  expect tab.texts(css(".source")) == ["copied.csv"] and ledger_of(tab) == ["2", "2", "0"]
  expect exits_of(tab) == ["Old Market 07:11", "Highfield 17:11"]

  open_file(tab, "school.csv", header + school_day(stop: "library\u{a0}")[..2].join(""))
  expect ledger_of(tab) == ["1", "1", "0"] and exits_of(tab) == ["Library 07:09"]
}

test "a card that's only a no-break space is blank" {
  tab = open_rows(["\u{a0},07:00,3,Dunes,Highfield\n"])
  expect tab.is_visible("rows.csv wasn't opened. Row 2: the card is blank.")
}

test "a no-break space hides neither the date's column nor a date" {
  start = "card,time,line,toward,stop,date\u{a0}\na,07:00,3,Dunes,Highfield,2027-01-04\n"
    + "a,17:00,3,Highfield,Old Market,"
  tab = open_tab("/")
  open_file(tab, "week.csv", start + "2027-01-08")
  expect tab.has_text(css("body"), "week.csv wasn't opened. Row 3: its date is “2027-01-08”")
  open_file(tab, "day.csv", start + "2027-01-04\u{a0}")
  expect ledger_of(tab) == ["2", "2", "0"]
}

const stray_quotes: List<Text> = [
  "a,07:00,3,Dunes,Highfield\n",
  "r,07:10,Rail,,\"Alder Bay\n",
  "b,07:00,3,Dunes,Highfield\n",
  "a,17:00,3,Highfield,Old Market\n",
  "r,18:05,Rail,,Gate 2\"\n",
]

const unclosed = "a cell has a line break in it. A quote may be unclosed."

test "two stray quotes refuse a file, but a quoted comma doesn't" {
  tab = open_small_day()
  text = header + stray_quotes.join("")
  open_file(tab, "q.csv", text)
  expect ledger_of(tab) == ["14", "12", "2"] and tab.texts(css(".source")) == ["small.csv"]
  expect tab.is_visible("q.csv wasn't opened. Row 3: {unclosed}")

  open_file(tab, "mended.csv", text.replace("2\"", "2").replace("Bay", "Bay, Gate 2\""))
  expect ledger_of(tab) == ["3", "2", "1"]
  expect note_of(tab) == ["2 taps on other lines were left out: Rail 2."]
}

test "a line break refuses a file even in a column that isn't read" {
  notes = ["\"two\nlines\"", "", ""]
  rows = List.filled_by(3, i => "{school_day()[i].trim()},{notes[i]}\n")
  tab = open_tab("/")
  open_file(tab, "noted.csv", "{header.trim()},note\n" + rows.join(""))
  expect tab.is_visible("noted.csv wasn't opened. Row 2: {unclosed}")
}
