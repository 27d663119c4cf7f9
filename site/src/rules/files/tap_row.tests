import test_tabs { open_tab }
import ../../page_helpers { download_rows, exported, ledger_of, open_file, open_rows }
import ../helpers { day_of, header, refusal, tap, taps_in, town_taps }
import ./tap_file { read_taps }

test "seconds don't decide the order of a card's boardings in one minute" {
  rows = "a,08:00:59,2,Lighthouse,Central\na,08:00:01,3,Dunes,Library\n"
  expect day_of(taps_in(header + rows), 400).rides.map(ride => ride.tap.stop())
    == [:central, :library]
}

test "taps that differ only in their seconds are one boarding" with test_tabs {
  tab = open_rows(exported + ["a,07:00:05,3,Dunes,Highfield\n"])
  expect ledger_of(tab) == ["3", "3", "0"]
  expect download_rows(tab, "Download")[1..3]
    == List.filled(2, "a,07:00,3,Dunes,Highfield,Old Market,07:11,")
}

test "03:59:59 is the day's last minute, and bad seconds refuse a file" with test_tabs {
  text = header + exported.join("")
  tab = open_tab("/")
  open_file(tab, "late.csv", text.replace("17:00:01", "03:59:59"))
  expect download_rows(tab, "Download")[2] == "a,03:59,3,Highfield,Old Market,Highfield,04:10,"
  for i, time in ["07:00:60", "07:00:5", "07:00:", "07:00:00.5"] {
    open_file(tab, "{i}.csv", text.replace("07:00:59", time))
    expect tab.is_visible("{i}.csv wasn't opened. Row 2: “{time}” isn't a time such as 07:45.")
  }
}

test "a line is the town's by its number, and any other name is counted as trimmed text" {
  lines = [
    "3",
    "03",
    "+3",
    " 3\u{a0}",
    "3A",
    "rail",
    "Rail",
    " Rail ",
    "Rail\u{a0}",
    "3.0",
    "Market",
  ]
  file = read_taps(header + lines.map(line => "a,08:00,{line},Dunes,Library\n").join(""))
  expect town_taps(file) == List.filled(4, tap("a", "08:00", Line.market.outbound(), :library))
  expect file.left_out.commonest.map(it => "{it.name} {it.taps}") == ["Rail 3", "3A 1", "rail 1"]
  expect file.left_out.taps == 7 and file.left_out.more_lines == 2
  expect refusal(header + "a,08:00,{each("", "\t", "\u{a0}")},,") == "Row 2: the line is blank."
}
