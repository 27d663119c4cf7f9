import test_tabs { css, open_tab }
import ./helpers { ledger_of, open_file, open_small_day, small_day }

with test_tabs

test "the page starts with a made-up day, and can make up another or open a file" {
  tab = open_tab("/")
  expect tab.texts(css(".source")) == ["Made-up day 1"]
  tab.click("New day")
  expect tab.texts(css(".source")) == ["Made-up day 2"]
  tab.add_file("small.csv", "text/csv", small_day.bytes)
  tab.type(css("input[type=file]"), "small.csv")
  expect tab.texts(css(".source")) == ["small.csv"]
  tab.click("New day")
  expect tab.texts(css(".source")) == ["Made-up day 1"]
}

test "a bad file is refused with the reason, and the open taps stay" {
  tab = open_small_day()
  open_file(tab, "bad.csv", small_day + "\nfay,09:00,,Dunes,Highfield")
  expect tab.is_visible("bad.csv wasn't opened. Row 16: the line is blank.")
  tab.add_file("photo.png", "image/png", [0x89, 0xff, 0xfe])
  tab.drop_files(css(".app"), ["photo.png"])
  expect tab.is_visible("photo.png wasn't opened. It isn't UTF-8 text.")
  open_file(tab, "huge.csv", "x".repeat(10_000_001))
  expect tab.is_visible("huge.csv wasn't opened. It's over 10 MB.")
  expect tab.texts(css(".source")) == ["small.csv"]
}

test "a huge bad cell is quoted only as far as its 40th character" {
  tab = open_small_day()
  forty = "x".repeat(40)
  open_file(tab, "huge.csv", small_day + "\nfay,09:00,3,Dunes," + "x".repeat(30_000))
  expect tab.is_visible("huge.csv wasn't opened. Row 16: there's no stop called “{forty}…”.")
  open_file(tab, "long.csv", small_day + "\nfay,09:00,3,Dunes," + forty)
  expect tab.is_visible("long.csv wasn't opened. Row 16: there's no stop called “{forty}”.")
}

test "a notice that quotes the widest letters stays on a phone's screen" {
  tab = open_tab("/")
  tab.resize(360, 700)
  open_file(tab, "wide.csv", small_day + "\nfay,09:00,3,Dunes," + "W".repeat(30_000))
  notice = tab.bounding_box(css(".toast"))
  expect notice.x >= 0.0 and notice.x + notice.width <= 360.0 and notice.y >= 0.0
  expect not tab.overflows_horizontally(css(".toast"))
}

test "a file of several days is refused, but one that runs past midnight is opened" {
  columns = "date,card,time,line,toward,stop\n"
  tab = open_small_day()
  open_file(
    tab,
    "week.csv",
    columns + "2027-01-04,a,07:00,3,Dunes,Highfield\n2027-01-08,a,17:27,3,Highfield,Old Market",
  )
  expect ledger_of(tab) == ["14", "12", "2"] and tab.texts(css(".source")) == ["small.csv"]
  expect tab.is_visible(
    "week.csv wasn't opened. Row 3: its date is “2027-01-08”, but earlier rows from 04:00 to 23:59 have “2027-01-04”. A file can hold only one day."
  )

  open_file(
    tab,
    "night.csv",
    columns + "2027-01-04,a,22:00,3,Dunes,Highfield\n2027-01-05,a,00:27,3,Highfield,Old Market",
  )
  expect ledger_of(tab) == ["2", "2", "0"]
}

test "of two files that are dropped together, the first is opened, and the page says so" {
  tab = open_tab("/")
  for name in ["morning.csv", "evening.csv"] { tab.add_file(name, "text/csv", small_day.bytes) }
  tab.drop_files(css(".app"), ["morning.csv", "evening.csv"])
  expect tab.texts(css(".source")) == ["morning.csv"]
  expect tab.is_visible("Of those 2 files, only morning.csv is read. One can be open at a time.")
}

test "a drop passes without a notice only when all of its taps are counted" {
  set_time_limit(120s)
  files = each(1, 2, 3)
  bad_one = each(none, 0, 1)
  tab = open_tab("/")
  names = List.filled_by(files, i => "part{i}.csv")
  for i, name in names {
    tab.add_file(name, "text/csv", (if bad_one == i { "no taps" } else { small_day }).bytes)
  }

  tab.drop_files(css(".app"), names)
  expect (tab.count(css("[data-kind]")) == 0) == (ledger_of(tab)[0] == "{14 * files}")
}

test "a file of exactly 10 MB is opened" {
  tab = open_tab("/")
  open_file(tab, "padded.csv", small_day.pad_end(10_000_000))
  expect ledger_of(tab) == ["14", "12", "2"]
}

test "the download has a row for every tap, whatever is selected" {
  tab = open_small_day()
  tab.click("Central")
  tab.click("Download")
  rows = tab.downloads()[0].text().lines()
  expect rows.size == 15
  expect rows[1] == "ann,07:00,3,Dunes,Highfield,Old Market,07:11,"
  expect rows[14] == "ed,08:45,7,East Pier,Arcade,,,too_far"
}

test "the download has the exits for the walk that's in use" {
  tab = open_small_day()
  tab.click("Download")
  tab.type("Longest walk", "350")
  tab.click("Download")

  // ed's first exit leaves a walk of 362 m.
  files = tab.downloads().map(file => file.text())
  expect files[0].lines()[13] == "ed,08:00,1,Larkhill,Westgate,Eastbank,08:21,"
  expect files[1].lines()[13] == "ed,08:00,1,Larkhill,Westgate,,,too_far"
}
